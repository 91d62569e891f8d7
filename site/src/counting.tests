import test_tabs { BrowserTab, css, open_tab, role }
import ./habits { Habit }
import ./levels { Level }
import ./reader { Picture, bracketed, expect_lit, read_picture, read_stamp, twin }
import ./student { go_on, opened_on }

with test_tabs

fn counting() -> BrowserTab {
  tab = open_tab("/")
  tab.click("Fill in clocks")
  tab
}

fn counting_from(habit: Habit) -> BrowserTab {
  tab = opened_on(habit)
  tab.click("Fill in clocks")
  tab
}

fn asked(tab: BrowserTab) -> Text { tab.texts(css("h2 .name"))[0] }

fn answer_clock(tab: BrowserTab, clock: [Int]) {
  for process, counter in clock { tab.type(["A", "B", "C", "D"][process], "{counter}") }

  tab.click("Check")
}

// How many events of each process are drawn no further right than this one.
fn by_position(picture: Picture, name: Str) -> List<Int> {
  List.filled_by(
    3,
    lane => picture.dots.count(dot => dot.name[0] - 'A' == lane and dot.x <= picture.x(name)),
  )
}

// In the report, both pictures of each twin light the chains that its clock counts.
fn expect_twins(tab: BrowserTab, questions: [(Picture, Text)]) {
  for at in 0..6 {
    (picture, name) = questions[3 + at / 2 * 3]
    within = twin(at)
    expect tab.texts(css("{within} .event.asked")) == [name]
    past = picture.dots.filter(dot => picture.leads_to(dot.name, name))
    pairs = past.map(dot => (copy dot.name, copy name))
    expect_lit(tab, read_picture(tab, within: within), ".past", pairs, within: within)
  }
}

test "ten right clocks are each borne out by chains" {
  set_time_limit(2m)
  tab = counting()
  var solutions = List<Text>(), questions = List<(Picture, Text)>()
  for _ in 0..10 {
    (picture, name) = (read_picture(tab), asked(tab))
    expect tab.count(css(".stamp, .stroke, .counted")) == 0 and tab.value("A") == ""
    expect tab.texts(css(".event.asked")) == [name]
    clock = picture.clock(name)
    solutions.push("Both times, {name}’s clock is {bracketed(clock)}.")
    questions.push((picture, name))
    answer_clock(tab, clock)
    expect tab.is_visible("Right.") and tab.is_visible("{name}’s clock is {bracketed(clock)}.")
    for dot in picture.dots { expect read_stamp(tab, dot.name) == picture.clock(dot.name) }

    past = picture.dots.filter(dot => picture.leads_to(dot.name, name))
    expect_lit(tab, picture, ".past", past.map(dot => (copy dot.name, copy name)))
    for lane, letter in ["A", "B", "C"] {
      route = tab.texts(css(".reason:nth-of-type({lane + 1}) .name"))
      if clock[lane] == 0 or name.starts_with(letter) {
        expect route.is_empty()
        expect tab.is_visible("No chain leads from {letter} to {name}.") == (clock[lane] == 0)
        continue
      }

      expect route.first() == "{letter}{clock[lane]}" and route.last() == name
      for at in 1..route.size { expect picture.is_step(route[at - 1], route[at]) }
    }

    go_on(tab)
  }

  expect tab.texts(css(".score")) == ["10 of 10"]
  expect tab.texts(css(".twins > p")) == [solutions[3], solutions[6], solutions[9]]
  expect_twins(tab, questions)
}

test "each event that's left out of a clock is explained by the diagram's own lines" {
  set_time_limit(2m)
  tab = counting()
  var step_count = 0
  for _ in 0..10 {
    (picture, name) = (read_picture(tab), asked(tab))
    answer_clock(tab, [0, 0, 0])
    var expected = List<Text>()
    for lane, counter in picture.clock(name) {
      if counter == 0 { continue }
      last = "{["A", "B", "C"][lane]}{counter}"
      if picture.is_step(last, name) { step_count += 1 }
      reason = if last == name {
        "An event’s own clock always counts it."
      } else if picture.is_step(last, name) {
        "A single step joins {last} and {name}."
      } else {
        "No one arrow joins {last} and {name}, but other events pass the news along."
      }

      expected.push("You left out {last}. {reason}")
    }

    expect tab.texts(css(".lesson.bad > p")) == expected
    go_on(tab)
  }

  expect step_count > 0
}

// A perfect drill mostly redraws questions that were built round concurrent events.
test "the report lights a whole past for a clock that was built round a chain" {
  set_time_limit(2m)
  tab = counting_from(:indirect)
  questions = List.filled_by(10, at => {
    (picture, name) = (read_picture(tab), asked(tab))
    answer_clock(tab, if at == 0 { [0, 0, 0] } else { picture.clock(name) })
    go_on(tab)
    (picture, name)
  })

  expect tab.texts(css(".twins .link")).has("Question 1")
  expect_twins(tab, questions)
}

test "counting a later event of the same process is a slip, and no habit" {
  set_time_limit(2m)
  tab = counting()
  for _ in 0..10 {
    (picture, name) = (read_picture(tab), asked(tab))
    var clock = picture.clock(name)
    lane = Int(name[0] - 'A')
    later = "{name[..1]}{clock[lane] + 1}"
    has_later = picture.dots.any(dot => dot.name == later)
    if has_later { clock[lane] += 1 }
    answer_clock(tab, clock)
    if has_later {
      expect tab.is_visible("A slip, but not a habit")
      expect tab.is_visible("You counted {later}. No chain leads from {later} to {name}.")
      return
    }

    go_on(tab)
  }

  panic("every question was about a process's last event")
}

test "counting all that's to the left is spotted, and the wrong counters are marked" {
  tab = counting_from(:position)
  (picture, name) = (read_picture(tab), asked(tab))
  (given, right) = (by_position(picture, name), picture.clock(name))
  answer_clock(tab, given)
  wrong = [0, 1, 2].filter(lane => given[lane] != right[lane])
  expect tab.is_visible("You said {bracketed(given)}.")
  expect tab.texts(css(".missed .count"))
    == wrong.map(lane => "{["A", "B", "C"][lane]}: {right[lane]}, not {given[lane]}")
  expect tab.screen().contains("Looks like reading by position")
  expect tab.screen().contains("You counted {["A", "B", "C"][wrong[0]]}{given[wrong[0]]}.")
}

test "where the page says that the picture told the truth, the picture gives the right clock" {
  set_time_limit(2m)
  tab = counting()
  for _ in 1..=9 {
    (picture, name) = (read_picture(tab), asked(tab))
    answer_clock(tab, picture.clock(name))
    if tab.is_visible("No trap this time") {
      expect by_position(picture, name) == picture.clock(name)
      return
    }

    tab.click("Next")
  }

  panic("no diagram was honest")
}

test "a clock of zeros is told that an event counts itself" {
  tab = counting()
  name = asked(tab)
  answer_clock(tab, [0, 0, 0])
  expect tab.is_visible("You left out {name}. An event’s own clock always counts it.")
}

test "a clock that's unfinished or impossible isn't marked" {
  tab = counting()
  tab.type("A", "1")
  expect tab.texts(role(:alert)).all(text => text.is_empty())
  tab.click("Check")
  expect tab.is_visible("Give every process a counter, even if it’s 0.")
  answer_clock(tab, [1, 9, 0])
  size = read_picture(tab).dots.count(dot => dot.name.starts_with("B"))
  expect tab.is_visible("B’s counter has to be a number from 0 to {size}.")
  expect tab.is_visible("Question 1, waiting")
}

test "pressing events fills in the clock, which is kept while the student is on another tab" {
  tab = counting()
  tab.click("A2")
  tab.type("C", "1")
  expect tab.texts(css(".counted")) == ["A1", "A2", "C1"]
  tab.click("Relate events")
  expect tab.count(css(".counted")) == 0
  tab.click("Concurrent")
  tab.click("Fill in clocks")
  expect [tab.value("A"), tab.value("B"), tab.value("C")] == ["2", "", "1"]
  tab.click("A2")
  expect tab.value("A") == "1"
}

test "a first clock that's half filled in outlasts a change of size on another tab" {
  tab = counting()
  tab.type("A", "2")
  tab.click("Explore")
  tab.click("Large")
  tab.click("Fill in clocks")
  expect tab.value("A") == "2" and tab.count(css(".event")) == 9
}

type Detour = resize(Level) | help | relate | new_history | look_back
type Detours = List<Detour> where it.size <= 4

fn take_detour(tab: BrowserTab, detour: Detour) {
  labels: List<Str> = match detour {
    :resize(level) => [level.title]
    :help => ["How it works", "Got it"]
    :relate => ["Relate events", "Concurrent", "Next"]
    :new_history => ["Explore", "New history"]
    :look_back => if tab.is_visible("Question 1, wrong") {
      ["Question 1, wrong", "Next"]
    } else {
      []
    }
  }

  for label in labels { tab.click(label) }

  tab.click("Fill in clocks")
}

test "no detour loses a half-filled clock or its diagram" (is_first: Bool, detours: Detours) {
  set_time_limit(2m)
  tab = counting()
  if not is_first {
    answer_clock(tab, [0, 0, 0])
    tab.click("Next")
  }

  tab.type("B", "1")
  (name, events) = (asked(tab), tab.texts(css(".event")))
  for detour in detours {
    take_detour(tab, detour)
    expect tab.value("B") == "1" and asked(tab) == name and tab.texts(css(".event")) == events
  }
}

test "an Enter key that's held down doesn't skip the feedback" {
  tab = counting()
  for name in ["A1", "B1", "C1"] { tab.click(name) }

  tab.focus("C")
  tab.key_down("enter")
  tab.key_repeat("enter")
  tab.key_up("enter")
  expect tab.is_visible("You said [1, 1, 1].")
  tab.press("enter")
  expect tab.is_visible("Question 2 of 10")
}
