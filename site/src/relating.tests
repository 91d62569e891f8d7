import test_tabs { css, open_tab, wait }
import ./reader { expect_lanes, expect_lit, expect_relation, read_lines, read_picture }
import ./student { choose, go_on, opened_on, pass, read_question, reload_until }

with test_tabs

test "every question is marked as its arrows say, and nothing is lit until it's answered" {
  tab = open_tab("/")
  for number in 1..=10 {
    expect tab.is_visible("Question {number} of 10")
    asked = read_question(tab)
    expect asked.picture.is_lawful()
    expect_lanes(tab, asked.picture)
    expect tab.texts(css(".event.asked")).sorted() == [asked.first, asked.second].sorted()
    expect tab.count(css(".stroke, .stamp, polygon")) == 0

    (one, other) = (asked.first, asked.second)
    expect tab.texts(css(".choices small"))
      == ["{one} → {other}", "{other} → {one}", "{one} ∥ {other}"]
    expect tab.texts(css(".choices kbd")) == ["1", "2", "3"]

    given = ["before", "after", "concurrent"][number % 3]
    choose(tab, given)
    expect tab.is_visible(if given == asked.truth() { "Right." } else { "Not quite." })
    expect_relation(tab, asked.picture, asked.first, asked.second)
    go_on(tab)
  }
}

test "trusting the picture is spotted, and a stretch has the two events change sides" {
  set_time_limit(2m)
  tab = opened_on(:position)
  asked = read_question(tab)
  choose(tab, asked.looks())
  (left, right) = if asked.looks() == "before" {
    (asked.first, asked.second)
  } else {
    (asked.second, asked.first)
  }

  expect tab.is_visible("Looks like reading by position")
  expect tab.is_visible("{left} was drawn to the left of {right}, but no news of it gets there.")
  expect tab.is_visible("Gold marks what leads to {right}, and {left} isn’t part of it.")
  past = asked.picture.dots.filter(dot => asked.picture.leads_to(dot.name, right))
  expect_lit(tab, asked.picture, ".past", past.map(dot => (copy dot.name, copy right)))

  tab.click("Stretch it")
  wait(1200ms)
  stretched = read_picture(tab)
  expect stretched.x(left) > stretched.x(right) and stretched.arrows == asked.picture.arrows
  expect_relation(tab, stretched, asked.first, asked.second)
  tab.click("Put it back")
  wait(1200ms)
  expect read_picture(tab) == asked.picture
}

test "following an arrow backward is spotted, and the arrow is shown" {
  set_time_limit(2m)
  tab = opened_on(:backward)
  asked = read_question(tab)
  (given, from, to) = if asked.picture.leads_against_an_arrow(asked.first, asked.second) {
    ("before", asked.first, asked.second)
  } else {
    ("after", asked.second, asked.first)
  }

  choose(tab, given)
  expect tab.is_visible("Looks like following arrows backward")
  expect tab.is_visible("This route from {from} to {to} goes against an arrow:")
  trail = tab.texts(css(".route.trail .name"))
  expect trail.first() == from and trail.last() == to
  [(receive, send)] = read_lines(tab, asked.picture.dots, ".against") else panic("not one arrow")
  expect asked.picture.arrows.has((send, receive))
  expect tab.texts(css(".broken")) == ["backward"]
}

test "missing an indirect chain is spotted" {
  tab = opened_on(:indirect)
  choose(tab, "concurrent")
  expect tab.is_visible("Looks like missing indirect chains")
  expect tab.texts(css(".route.chain .via")).count(word => word == "sends") >= 2
}

test "a right answer is told what the trap was" {
  tab = opened_on(:position)
  asked = read_question(tab)
  choose(tab, "concurrent")
  expect tab.is_visible("This diagram was stretched to tempt you into reading by position.")
  [left, right] =
    [asked.first, asked.second].sorted_by(name => asked.picture.x(name)) else panic("not two")
  expect tab.is_visible("Gold marks what leads to {right}, and {left} isn’t part of it.")
}

test "concurrent events that are only a little apart are a trap for position, and not the truth" {
  set_time_limit(2m)
  tab = opened_on(:position)
  reload_until(tab, asked => asked.gap() <= 20.0)
  asked = read_question(tab)
  is_right = each(false, true)
  choose(tab, if is_right { "concurrent" } else { asked.looks() })
  expect tab.is_visible("Right.") == is_right and tab.is_visible("You saw through it") == is_right
  expect tab.is_visible("Looks like reading by position") != is_right
  expect not tab.screen().contains("the picture tells the truth")
}

test "by question 9 a diagram has told the truth, and says so" {
  tab = open_tab("/")
  var honest_count = 0
  for _ in 1..=9 {
    asked = read_question(tab)
    choose(tab, asked.truth())
    if tab.is_visible("No trap this time") {
      honest_count += 1
      expect tab.screen().contains("the picture tells the truth")
      expect asked.looks() == asked.truth() and asked.truth() != "concurrent"
      expect asked.gap() >= 40.0
    }

    tab.click("Next")
  }

  expect 1 <= honest_count <= 3
}

test "an answered diagram can be moved about, and keeps its answer and its chain" {
  tab = opened_on(:indirect)
  asked = read_question(tab)
  choose(tab, asked.truth())
  for name in [asked.first, asked.second] { tab.press_in(name, "left") }

  moved = read_picture(tab)
  expect moved != asked.picture and moved.is_lawful() and tab.is_visible("Right.")
  expect moved.answer(asked.first, asked.second) == asked.truth()
  expect_relation(tab, moved, asked.first, asked.second)
}

test "a drill waits while its student explores" {
  tab = open_tab("/")
  pass(tab, 1)
  asked = read_question(tab)
  tab.click("Explore")
  tab.click("Relate events")
  expect tab.is_visible("Question 2 of 10") and read_question(tab) == asked
}

test "a double click neither skips the feedback nor answers the next question" {
  tab = opened_on(:position)
  tab.double_click("Concurrent")
  expect tab.is_visible("Right.") and tab.is_visible("Question 1 of 10")
  tab.double_click("Next")
  expect tab.is_visible("Question 2 of 10") and tab.is_visible("Before")
}

test "after eight slips and no honest diagram, a right answer to question 9 is told of no trap" {
  set_time_limit(2m)
  tab = open_tab("/")
  for _ in 0..20 {
    var has_been_honest = false
    for number in 1..=8 {
      asked = read_question(tab)
      is_ordered = asked.truth() != "concurrent"
      if is_ordered and asked.gap() >= 40.0 and number % 3 != 1 { has_been_honest = true }
      choose(tab, asked.slip())
      expect tab.screen().contains("Looks like")
      tab.click("Next")
    }

    if not has_been_honest {
      choose(tab, read_question(tab).truth())
      expect tab.is_visible("Question 9 of 10") and tab.is_visible("No trap this time")
      return
    }

    tab.reload()
  }

  panic("every drill had an early honest diagram")
}
