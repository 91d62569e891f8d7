import random
import test_tabs { BrowserTab, css, open_tab, wait }
import ./notation { write_history }
import ./reader {
  bracketed, expect_lit, expect_relation, expect_true_gold, read_picture, read_shaded, read_stamp,
}
import ./samples { small_history, typed_at_random }
import ./student { choose, go_on, opened_with }

with test_tabs

fn exploring() -> BrowserTab {
  tab = open_tab("/")
  tab.click("Explore")
  tab.click("Medium")
  tab
}

test "each clock on the diagram counts the events that its arrows lead from" {
  tab = exploring()
  picture = read_picture(tab)
  expect picture.dots.size == 12 and picture.arrows.size == 5
  expect tab.count(css(".message[marker-end]")) == 5
  for dot in picture.dots { expect read_stamp(tab, dot.name) == picture.clock(dot.name) }
}

test "a screen reader is told where each arrow goes" {
  tab = exploring()
  for (send, receive) in read_picture(tab).arrows {
    expect tab.attribute(send, "aria-description") == "sends to {receive}"
    expect tab.attribute(receive, "aria-description") == "receives from {send}"
  }
}

test "no message arrives before it's sent at any point in a stretch, even an interrupted one" {
  set_time_limit(2m)
  tab = exploring()
  before = read_picture(tab)
  for frame in 0..14 {
    if frame == 0 or frame == 3 { tab.click("Stretch it") }
    wait(100ms)
    now = read_picture(tab)
    expect now.is_lawful() and now.arrows == before.arrows
  }

  expect read_picture(tab).dots != before.dots
}

test "picking an event in the middle of a stretch doesn't hold the stretch up" {
  tab = exploring()
  before = read_picture(tab)
  tab.click("Stretch it")
  wait(600ms)
  tab.press_in("A1", "enter")
  wait(400ms)
  after = read_picture(tab)
  wait(1s)
  expect after != before and read_picture(tab) == after and tab.texts(css(".event.asked")) == ["A1"]
}

test "a send that's dragged off the edge pushes its receive along, and isn't picked" {
  tab = exploring()
  before = read_picture(tab)
  (send, receive) = before.arrows[0]
  tab.point_at(send, 10.0, 10.0)
  tab.pointer_down()
  tab.point_at(css(".diagram"), tab.bounding_box(css(".diagram")).width - 1.0, 10.0)
  tab.pointer_up()
  after = read_picture(tab)
  expect after.is_lawful() and after.x(receive) > before.x(receive)
  expect after.dots.any(dot => dot.x == 100.0)
  expect tab.count(css(".event.asked")) == 0

  // The drag is over, so the pointer moves nothing, and the next click picks.
  tab.point_at(css(".diagram"), 100.0, 10.0)
  expect read_picture(tab) == after
  tab.click(send)
  expect tab.texts(css(".event.asked")) == [send]
}

test "a drag that the browser cancels lets go" {
  tab = exploring()
  tab.finger_down("B1", 10.0, 10.0)
  tab.finger_move("B1", 40.0, 10.0)
  tab.cancel_touch()
  after = read_picture(tab)
  tab.point_at(css(".plot"), 300.0, 10.0)
  expect read_picture(tab) == after
}

test "the arrow keys move an event" {
  tab = exploring()
  start = read_picture(tab).x("B2")
  tab.press_in("B2", "right")
  expect (read_picture(tab).x("B2") - start - 2.5).abs() < 0.01
  tab.press_in("B2", "left")
  expect read_picture(tab).x("B2") == start
}

test "picking an event lists its past and its future, and lights a chain for each" {
  tab = exploring()
  picture = read_picture(tab)
  names = picture.dots.map(dot => copy dot.name)
  for name in ["A1", "B2", "C2"] {
    tab.click(name)
    past = names.filter(other => picture.leads_to(other, name))
    future = names.filter(other => picture.leads_to(name, other))
    expect tab.texts(css(".horizons .past .name")) == past
    expect tab.texts(css(".horizons .future .name")) == future
    expect tab.texts(css(".horizons .rest .name"))
      == names.filter(other => other != name and picture.answer(name, other) == "concurrent")
    expect read_shaded(tab, picture, ".past") == past
    expect read_shaded(tab, picture, ".future") == future
    expect tab.is_visible("{name}’s clock is {bracketed(picture.clock(name))}.")
    expect_lit(tab, picture, ".past", past.map(other => (copy other, "{name}")))
    expect_lit(tab, picture, ".future", future.map(other => ("{name}", copy other)))
    tab.click(name)
  }
}

test "picking two events relates them, with a chain if there is one" {
  tab = exploring()
  picture = read_picture(tab)
  var answers = Set<Text>()
  for dot in picture.dots.filter(dot => dot.name != "B2") {
    tab.click("B2")
    tab.click(dot.name)
    expect_relation(tab, picture, "B2", dot.name)
    answers.add(picture.answer("B2", dot.name))
    tab.click("B2")
    tab.click(dot.name)
  }

  expect answers.size == 3
}

test "Explore only points to gold if something leads to the picked event" {
  tab = opened_with(small_history)
  tab.click("A1")
  expect tab.texts(css("p.note b")) == ["A1’s clock is [1, 0]."]
  expect tab.has_text(
    css("p.note"),
    "Nothing leads to A1, so it counts only A1 itself. Pick another event to relate the two.",
  )

  for name in ["A1", "B1"] { tab.click(name) }

  expect tab.texts(css("p.note b")) == ["B1’s clock is [1, 1]."]
  expect tab.has_text(
    css("p.note"),
    "It counts the gold events on each process, and B1 itself. Pick another event to relate the two.",
  )
}

test "on any history, each note speaks of gold just when there's some to see" {
  set_time_limit(2m)
  var rng = random.new(each(1, 2, 3))
  tab = opened_with(write_history(typed_at_random(edit rng)))
  picture = read_picture(tab)
  for dot in picture.dots {
    tab.click(dot.name)
    expect_true_gold(tab, picture)
    expect tab.screen().contains("Nothing leads to {dot.name}") != picture.has_past(dot.name)
    tab.click(dot.name)
  }

  tab.click("Quiz me")
  for _ in 0..8 {
    choose(tab, ["before", "after", "concurrent"][rng.below(3)])
    expect_true_gold(tab, picture)
    go_on(tab)
  }
}

test "a new history in the middle of a stretch starts clean" {
  tab = exploring()
  before = read_picture(tab)
  tab.click("A1")
  tab.click("Stretch it")
  wait(300ms)
  tab.click("New history")
  after = read_picture(tab)
  expect after.arrows != before.arrows and tab.count(css(".event.asked")) == 0
  wait(1s)
  expect read_picture(tab) == after
}
