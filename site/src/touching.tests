// Telling a tap from a drag.
import test_tabs { BrowserTab, css, open_blank_tab }
import ./reader { read_picture }
import ./student { draw }

with test_tabs

fn on_a_phone(text: Str) -> BrowserTab {
  tab = open_blank_tab()
  tab.add_touch_screen()
  tab.resize(390, 800)
  tab.visit("/")
  tab.click("Explore")
  draw(tab, text)
  tab
}

fn picked(tab: BrowserTab) -> List<Text> { tab.texts(css(".event.asked")) }

// An event's center, measured from the plot's corner, which stays put while the event is dragged.
fn center(tab: BrowserTab, name: Str) -> (F64, F64) {
  (dot, plot) = (read_picture(tab).dot(name), tab.bounding_box(css(".plot")))
  ((dot.x * plot.width / 100.0).round(), (dot.y * plot.height / 100.0).round())
}

// Touches an event, slides to each of these offsets from there, and lifts.
fn slide(tab: BrowserTab, name: Str, path: [(Int, Int)]) {
  (x, y) = center(tab, name)
  tab.finger_down(css(".plot"), x, y)
  for (right, down) in path { tab.finger_move(css(".plot"), x + F64(right), y + F64(down)) }

  tab.finger_up()
}

fn toward_middle(tab: BrowserTab, name: Str) -> Int {
  if read_picture(tab).x(name) > 50.0 { -1 } else { 1 }
}

test "a finger that slides 10 pixels picks, one that slides 30 drags, and a mouse drags at 6" {
  set_time_limit(2m)
  tab = on_a_phone("A: 2, B: 2, A1 -> B1")
  first = read_picture(tab)
  slide(tab, "B2", [(-10, 0)])
  expect picked(tab) == ["B2"] and read_picture(tab) == first

  slide(tab, "A2", [(30 * toward_middle(tab, "A2"), 0)])
  second = read_picture(tab)
  expect picked(tab) == ["B2"] and second.x("A2") != first.x("A2")

  (x, y) = center(tab, "A2")
  end = x + F64(6 * toward_middle(tab, "A2"))
  tab.point_at(css(".plot"), x, y)
  tab.pointer_down()
  tab.point_at(css(".plot"), end, y)
  tab.pointer_up()
  expect picked(tab) == ["B2"] and read_picture(tab).x("A2") != second.x("A2")
}
