// Telling a tap from a drag.
import random
import test_tabs { BrowserTab, css, open_blank_tab, open_tab }
import ./reader { read_picture }
import ./samples { small_history }
import ./student { draw }

with test_tabs

fn on_a_phone(text: Str) -> BrowserTab {
  tab = open_blank_tab()
  tab.add_touch_screen()
  tab.resize(390, 800)
  tab.visit("/")
  tab.click("Explore")
  draw(tab, text)
  tab
}

fn picked(tab: BrowserTab) -> List<Text> { tab.texts(css(".event.asked")) }

// An event's center, measured from the plot's corner, which stays put while the event is dragged.
fn center(tab: BrowserTab, name: Str) -> (F64, F64) {
  (dot, plot) = (read_picture(tab).dot(name), tab.bounding_box(css(".plot")))
  ((dot.x * plot.width / 100.0).round(), (dot.y * plot.height / 100.0).round())
}

// Touches an event, slides to each of these offsets from there, and lifts.
fn slide(tab: BrowserTab, name: Str, path: [(Int, Int)]) {
  (x, y) = center(tab, name)
  tab.finger_down(css(".plot"), x, y)
  for (right, down) in path { tab.finger_move(css(".plot"), x + F64(right), y + F64(down)) }

  tab.finger_up()
}

fn toward_middle(tab: BrowserTab, name: Str) -> Int {
  if read_picture(tab).x(name) > 50.0 { -1 } else { 1 }
}

// Drags an event toward the middle with a mouse.
fn drag_inward(tab: BrowserTab, name: Str, pixels: Int) {
  (x, y) = center(tab, name)
  end = x + F64(pixels * toward_middle(tab, name))
  tab.point_at(css(".plot"), x, y)
  tab.pointer_down()
  tab.point_at(css(".plot"), end, y)
  tab.pointer_up()
}

test "a finger that slides 10 pixels picks, one that slides 30 drags, and a mouse drags at 6" {
  set_time_limit(2m)
  tab = on_a_phone(small_history)
  first = read_picture(tab)
  slide(tab, "B2", [(-10, 0)])
  expect picked(tab) == ["B2"] and read_picture(tab) == first

  slide(tab, "A2", [(30 * toward_middle(tab, "A2"), 0)])
  second = read_picture(tab)
  expect picked(tab) == ["B2"] and second.x("A2") != first.x("A2")

  drag_inward(tab, "A2", 6)
  expect picked(tab) == ["B2"] and read_picture(tab).x("A2") != second.x("A2")
}

// None of these goes 15 pixels up or down, where Chromium would take it for a scroll.
fn paths() -> List<List<(Int, Int)>> {
  var all: List<List<(Int, Int)>> = [
    [],
    [(12, 0)],
    [(13, 0)],
    [(0, -12)],
    [(0, -13)],
    [(8, 8)],
    [(9, 9)],
    [(-40, 0), (0, 0)],
    [(11, 0), (-11, 0), (11, 0)],
  ]

  var rng = random.new(1)
  for _ in 0..30 {
    all.push(List.filled_by(rng.between(1, 3), _ => (rng.between(-14, 14), rng.between(-5, 5))))
  }

  all
}

test "a finger that stays within 12 pixels only picks, and any other only drags" {
  set_time_limit(3m)
  tab = on_a_phone("A: 1, B: 1")
  width = tab.bounding_box(css(".plot")).width
  for path in paths() {
    (was_picked, before) = (picked(tab).has("A1"), read_picture(tab).x("A1"))
    slide(tab, "A1", path)
    is_tap = path.all(((right, down)) => right * right + down * down <= 12 * 12)
    pixels = if is_tap { 0 } else { path[path.size - 1].0 }
    expected = (before + F64(pixels) * 100.0 / width).clamp(0.0, 100.0)
    expect (path, picked(tab).has("A1")) == (path, was_picked != is_tap)
    expect (read_picture(tab).x("A1") - expected).abs() <= if is_tap { 0.0 } else { 0.1 }
  }
}

// A browser sends no click for this, or for a slide beyond its own slack, which may be under 12.
test "a finger picks once, even if the browser doesn't take it for a tap" {
  tab = on_a_phone("A: 1, B: 1")
  (x, y) = center(tab, "A1")
  tab.finger_down(css(".plot"), x, y)
  tab.finger_down(css(".plot"), 100.0, 96.0, finger: 2)
  tab.finger_up(finger: 2)
  tab.finger_up()
  expect picked(tab) == ["A1"]
  tab.press_in("B1", "enter")
  expect picked(tab) == ["A1", "B1"]
  tab.click("A1")
  expect picked(tab) == ["B1"]
}

test "a swipe up from an event scrolls the page, and a canceled touch picks nothing" {
  tab = on_a_phone("A: 1, B: 1")
  (picture, top) = (read_picture(tab), tab.bounding_box(css(".plot")).y)
  tab.finger_down("A1", 10.0, 10.0)
  tab.cancel_touch()
  slide(tab, "B1", [(0, -60)])
  expect picked(tab).is_empty() and read_picture(tab) == picture
  expect tab.bounding_box(css(".plot")).y < top
}

test "a clock's events can't be moved until it's answered, and can then be put back" {
  set_time_limit(2m)
  tab = open_tab("/")
  tab.set_reduced_motion(true)
  tab.click("Fill in clocks")
  (picture, name) = (read_picture(tab), tab.texts(css("h2 .name"))[0])
  drag_inward(tab, name, 40)
  expect read_picture(tab) == picture
  for key in ["left", "right"] {
    tab.press_in(name, key)
    expect read_picture(tab) == picture
  }

  for field in ["A", "B", "C"] { tab.type(field, "0") }

  tab.click("Check")
  expect tab.is_visible("Stretch it")
  drag_inward(tab, name, 40)
  expect read_picture(tab).x(name) != picture.x(name) and not tab.is_visible("Stretch it")
  tab.click("Put it back")
  expect read_picture(tab) == picture and tab.is_visible("Stretch it")
}
