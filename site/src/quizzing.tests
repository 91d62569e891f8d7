import test_tabs { BrowserTab, css, open_tab }
import ./reader { expect_relation, read_picture, twin, twin_numbers }
import ./samples { long_chain, small_history, tangle, textbook }
import ./student { Asked, apologies, choose, draw, go_on, opened_with, pass, read_question }

with test_tabs

fn quizzed_on(text: Str) -> BrowserTab {
  tab = opened_with(text)
  tab.click("Quiz me")
  tab
}

test "a quiz is marked and explained as its arrows say, and only its traps are called anything" {
  set_time_limit(2m)
  tab = quizzed_on(textbook)
  var all = List<Asked>(), praised = 0
  for number in 1..=8 {
    expect tab.is_visible("Question {number} of 8")
      and tab.count(css(".stroke, .stamp, polygon")) == 0
    expect not tab.screen().contains("redrawn")
    asked = read_question(tab)
    expect asked.picture.is_lawful() and all.all(other => other.picture != asked.picture)
    expect asked.picture.arrows.sorted().map(it => it.0 + it.1).join(" ")
      == "A1B2 B1A2 B4C3 B5A4 C2B7"
    choose(tab, asked.truth())
    expect tab.is_visible("Right.") and apologies(tab).is_empty()
    expect_relation(tab, asked.picture, asked.first, asked.second)
    expect not tab.screen().contains("No trap") and not tab.screen().contains("tells the truth")
    expect tab.screen().contains("redrawn") == (number > 6)
    if tab.is_visible("You saw through it") { praised += 1 }
    all.push(asked)
    go_on(tab)
  }

  expect praised == 3
    and tab.texts(css(".score")) == ["8 of 8"]
    and tab.count(css(".untempted")) == 0
}

test "a quiz only points to gold if something leads to the event" {
  set_time_limit(2m)
  tab = opened_with("A: 2, B: 3")
  tab.click("Quiz me")
  var pairs = Set<Text>()
  for _ in 0..8 {
    asked = read_question(tab)
    pair = [asked.first, asked.second].sorted().join(" ")
    pairs.add(pair)
    choose(tab, "concurrent")
    if pair == "A1 B1" {
      expect tab.is_visible("Nothing leads to A1, so B1 can’t have happened before it.")
        or tab.is_visible("Nothing leads to B1, so A1 can’t have happened before it.")
      expect not tab.screen().lower_ascii().contains("gold")
    }

    if pair == "A2 B2" {
      expect tab.has_text(css(".notes"), "Gold marks what leads to")
    }

    go_on(tab)
  }

  expect pairs.has("A1 B1") and pairs.has("A2 B2")
}

test "the report shows the two missed questions beside their redraws" {
  set_time_limit(2m)
  tab = quizzed_on(textbook)
  all = List.filled_by(8, at => {
    asked = read_question(tab)
    choose(tab, if at == 1 or at == 4 { asked.slip() } else { asked.truth() })
    go_on(tab)
    asked
  })

  expect tab.texts(css(".score")) == ["6 of 8"] and tab.is_visible("Two questions came up twice")
  numbers = twin_numbers(tab)
  expect numbers == [2, 7, 5, 8] or numbers == [5, 7, 2, 8]
  for at, number in numbers {
    expect read_picture(tab, within: twin(at)) == all[number - 1].picture
  }

  tab.click("Question 5")
  expect read_question(tab) == all[4] and tab.is_visible("Not quite.")
}

test "going by the picture is spotted, and leaves the habits, a drill and Explore as they were" {
  set_time_limit(2m)
  tab = opened_with(textbook)
  tab.press_in("C1", "right")
  picture = read_picture(tab)
  tab.click("Relate events")
  pass(tab, 2)
  (waiting, record) = (read_question(tab), tab.stored(:local, "record"))
  for label in ["Explore", "Quiz me"] { tab.click(label) }

  var is_told = false
  for _ in 0..8 {
    tab.press("{(["before", "after", "concurrent"].find(read_question(tab).looks()) else 0) + 1}")
    if tab.texts(css(".lesson h3")).has("Looks like reading by position") { is_told = true }
    tab.press("enter")
  }

  expect is_told and tab.is_visible("Watch for reading by position")
  tab.click("Leave quiz")
  expect read_picture(tab) == picture and tab.is_focused("Quiz me")
  tab.click("Relate events")
  expect tab.is_visible("Question 3, waiting") and read_question(tab) == waiting
  expect tab.stored_keys(:local) == ["record"] and tab.stored(:local, "record") == record
}

test "a quiz on a generated history waits on another tab, and outlasts a change of size" {
  tab = open_tab("/")
  for label in ["Large", "Explore"] { tab.click(label) }

  picture = read_picture(tab)
  tab.click("Quiz me")
  pass(tab, 1)
  asked = read_question(tab)
  expect asked.picture.arrows == picture.arrows
  for label in ["Small", "Relate events"] { tab.click(label) }

  tab.press("1")
  tab.click("Explore")
  expect tab.is_visible("Question 2, waiting") and read_question(tab) == asked
  tab.click("Leave quiz")
  tab.press("1")
  expect read_picture(tab) == picture
  tab.click("Quiz me")
  expect tab.is_visible("Question 1, waiting")
}

test "a number key answers a quiz's waiting question only while that's on the screen" {
  set_time_limit(2m)
  tab = quizzed_on(textbook)
  pass(tab, 2)
  (waiting, marks) = (read_question(tab), tab.texts(css(".progress .right")))
  tab.click("Question 1, right")
  said = tab.texts(css("#outcome"))
  tab.press("2")
  expect tab.texts(css("#outcome")) == said and tab.texts(css(".progress .right")) == marks
  expect marks == ["1", "2"] and tab.is_visible("Question 3, waiting")
  tab.click("Next")
  expect read_question(tab) == waiting and tab.is_visible("Question 3, waiting")
  tab.press("2")
  expect tab.is_visible("You said {waiting.first} after {waiting.second}.")
}

test "a half-filled clock doesn't show in a quiz, and outlasts it" {
  set_time_limit(2m)
  tab = open_tab("/")
  tab.click("Fill in clocks")
  tab.type("A", "1")
  picture = read_picture(tab)
  tab.click("Explore")
  draw(tab, textbook)
  tab.click("Quiz me")
  for _ in 0..8 {
    expect tab.count(css(".counted")) == 0
    choose(tab, read_question(tab).truth())
    expect tab.count(css(".counted")) == 0
    go_on(tab)
  }

  expect tab.texts(css(".score")) == ["8 of 8"] and tab.count(css(".counted")) == 0
  tab.click("Fill in clocks")
  expect read_picture(tab) == picture and tab.texts(css(".counted")) == ["A1"]
  expect [tab.value("A"), tab.value("B"), tab.value("C")] == ["1", "", ""]
  expect tab.stored_keys(:local).is_empty() and tab.stored_keys(:session).is_empty()
}

test "answers that go against the picture, with no arrow to follow, fit no habit" {
  set_time_limit(2m)
  tab = quizzed_on("A: 2, B: 3")
  for _ in 0..8 {
    choose(tab, if read_question(tab).looks() == "before" { "after" } else { "before" })
    expect tab.texts(css(".lesson.bad h3")) == ["A slip, but not a habit"]
    go_on(tab)
  }

  expect tab.texts(css(".score")) == ["0 of 8"] and tab.is_visible("No one habit stands out")
}

test "a quiz's redraw has no lesson but its own, and stretches to its original and back" {
  set_time_limit(2m)
  tab = quizzed_on(textbook)
  all = List.filled_by(7, at => {
    asked = read_question(tab)
    choose(tab, asked.truth())
    if at < 6 { go_on(tab) }
    asked
  })

  expect tab.texts(css(".lesson h3")) == ["The picture didn’t move you"]
  number = [1, 2, 3, 4, 5].first_where(it => tab.screen().contains("This is question {it} again"))
    else panic("no earlier question is named")
  tab.click("Stretch to question {number}")
  expect read_question(tab) == all[number - 1]
  tab.click("Put it back")
  expect read_question(tab) == all[6] and all[6] != all[number - 1]
}

test "an answered question stretches, and goes back" {
  tab = quizzed_on(textbook)
  asked = read_question(tab)
  choose(tab, asked.truth())
  tab.click("Stretch it")
  stretched = read_picture(tab)
  expect stretched.dots != asked.picture.dots and apologies(tab).is_empty()
  expect_relation(tab, stretched, asked.first, asked.second)
  tab.click("Put it back")
  expect read_picture(tab) == asked.picture
}

test "a history with four pairs is too small for a quiz" {
  tab = quizzed_on("b1->a2, B:2,, a : 2, A1 -> B2")
  expect tab.screen().contains("too small for a quiz") and not tab.is_visible("Leave quiz")
  draw(tab, "A: 2, B: 3")
  expect not tab.screen().contains("too small for a quiz")
  tab.click("Quiz me")
  pass(tab, 8)
  expect tab.texts(css(".untempted")) == [
    "With this history, the quiz couldn’t tempt you into following arrows backward or missing indirect chains.",
  ]
}

test "the notice of a small history goes while it's being edited, and with the history" {
  tab = quizzed_on(small_history)
  expect tab.screen().contains("too small for a quiz")
  for (label, is_shown) in [("Edit history", false), ("Cancel", true), ("New history", false)] {
    tab.click(label)
    expect tab.screen().contains("too small for a quiz") == is_shown
  }
}

test "a single chain's quiz owns up to its redraws once they're answered, and tempts nothing" {
  set_time_limit(2m)
  tab = quizzed_on(long_chain)
  for number in 1..=8 {
    truth = read_question(tab).truth()
    expect truth != "concurrent" and apologies(tab).is_empty()
    choose(tab, truth)
    if number <= 6 {
      expect apologies(tab).is_empty()
      tab.click("Stretch it")
    }

    expect apologies(tab) == ["room to stretch"]
    go_on(tab)
  }

  expect tab.has_text(css(".untempted"), "None of the three habits could be tempted")
  expect apologies(tab) == ["room to stretch"]
}

test "a question with no clear picture says so" {
  tab = quizzed_on(tangle)
  expect tab.is_visible("Question 1 of 8") and apologies(tab) == ["a clear picture"]
}
