// Explore's switch between vector and Lamport clocks.
import test_tabs { BrowserTab, css, open_tab }
import ./reader { expect_chain, expect_relation, read_picture, read_stamp }
import ./samples { long_chain, textbook }
import ./student { choose, draw, links, opened_with, read_question }

with test_tabs

const textbook_numbers = "1 2 3 6 1 2 3 4 5 6 7 1 2 5 6"

fn on_lamport(text: Str) -> BrowserTab {
  tab = opened_with(text)
  tab.click("Lamport")
  tab
}

fn chosen(tab: BrowserTab) -> Text {
  tab.texts(css(".clock-switch [aria-pressed=true]")).join(" ")
}

// The events' labels, in the order of their names.
fn labels(tab: BrowserTab) -> Text { tab.texts(css(".stamp")).join(" ") }

fn expect_lamport(tab: BrowserTab) {
  picture = read_picture(tab)
  expect chosen(tab) == "Lamport"
  expect labels(tab) == picture.dots.map(dot => "{picture.lamport(dot.name)}").join(" ")
}

test "the textbook history's numbers outlast a stretch and a drag, and Vector moves no event" {
  set_time_limit(2m)
  tab = on_lamport(textbook)
  first = read_picture(tab)
  expect labels(tab) == textbook_numbers
  tab.click("Stretch it")
  expect labels(tab) == textbook_numbers and read_picture(tab) != first
  tab.point_at("C1", 10.0, 10.0)
  tab.pointer_down()
  tab.point_at(css(".diagram"), tab.bounding_box(css(".diagram")).width - 1.0, 10.0)
  tab.pointer_up()
  (dragged, box) = (read_picture(tab), tab.bounding_box(css(".plot")))
  expect labels(tab) == textbook_numbers and dragged.x("C4") == 100.0
  tab.click("Vector")
  expect read_stamp(tab, "A4") == [4, 5, 0] and chosen(tab) == "Vector"
  expect read_picture(tab) == dragged and tab.bounding_box(css(".plot")) == box
}

test "the switch works by keyboard on a generated history, and keeps the picture and the picks" {
  tab = open_tab("/")
  for label in ["Explore", "Large", "A1", "B2"] { tab.click(label) }

  (picture, vectors) = (read_picture(tab), labels(tab))
  expect chosen(tab) == "Vector"
  tab.focus("Share")
  for key in ["tab", "tab", "enter"] { tab.press(key) }

  expect_lamport(tab)
  expect read_picture(tab) == picture and tab.texts(css(".event.asked")) == ["A1", "B2"]
  for key in ["shift+tab", "space"] { tab.press(key) }

  expect tab.is_focused("Vector") and labels(tab) == vectors
  expect read_picture(tab) == picture and tab.texts(css(".event.asked")) == ["A1", "B2"]
}

test "a picked event's note gives its number, and those that it's worked out from" {
  tab = on_lamport(textbook)
  for (name, number, reason) in [
    ("A4", 6, "It’s one more than the larger of A3’s 3 and B5’s 5."),
    ("B7", 7, "It’s one more than the larger of B6’s 6 and C2’s 2."),
    ("B3", 3, "It’s one more than B2’s 2."),
    ("C1", 1, "The count starts here."),
  ] {
    tab.click(name)
    expect tab.texts(css(".numbers b")) == ["{name}’s Lamport number is {number}."]
    expect tab.has_text(css(".numbers"), reason) and not tab.has_text(css(".notes"), "[")
    tab.click(name)
  }

  // A process's first event only starts the count if it receives nothing.
  draw(tab, long_chain)
  tab.click("B1")
  expect tab.has_text(css(".numbers"), "It’s one more than A8’s 8.")
  tab.click("Vector")
  expect tab.is_visible("B1’s clock is [8, 1].") and tab.count(css(".numbers")) == 0
}

test "two ordered events are given smaller number first, and are still picked on Vector" {
  (first, second) = each(("A1", "C4"), ("C4", "A1"))
  tab = on_lamport(textbook)
  for name in [first, second] { tab.click(name) }

  picture = read_picture(tab)
  expect tab.texts(css(".numbers")) == ["A1 has 1 and C4 has 6. A1 happened before C4."]
  expect tab.count(css(".counters")) == 0
  expect_chain(tab, picture, "A1", "C4")
  tab.click("Vector")
  expect tab.texts(css(".event.asked")) == ["A1", "C4"] and tab.count(css(".numbers")) == 0
  expect tab.texts(css(".counters")).sorted() == ["[1, 0, 0]", "[1, 4, 4]"]
  expect_relation(tab, picture, first, second)
}

test "two events with the same number are concurrent" {
  tab = on_lamport(textbook)
  for name in ["A3", "B3"] { tab.click(name) }

  expect tab.texts(css(".numbers")) == ["A3 and B3 both have 3, so they’re concurrent."]
}

test "a smaller number isn't said to have happened before, where there's no chain" {
  tab = on_lamport(textbook)
  for name in each(["C1", "B3"], ["B3", "C1"]) { tab.click(name) }

  expect tab.has_text(css(".numbers"), "C1 has 1 and B3 has 3. But they’re concurrent")
  expect not tab.screen().contains("happened") and tab.count(css("line.chain")) == 0
}

test "a chain of 16 events counts to 16, and no number is cut off or covered on a phone" {
  set_time_limit(2m)
  tab = on_lamport(textbook)
  draw(tab, long_chain)
  expect chosen(tab) == "Lamport" and labels(tab) == "1 2 3 4 5 6 7 8 9 10 11 12 13 14 15 16"

  // At 641 pixels the numbers grow to their full size. Each has an outline, a pixel wide.
  tab.resize(each(360, 641), 740)
  paper = tab.bounding_box(css(".diagram"))
  boxes =
    read_picture(tab).dots.map(dot => tab.bounding_box(css("[aria-label={dot.name}] + .stamp")))
  for at, box in boxes {
    expect paper.x < box.x and box.x + box.width < paper.x + paper.width
    expect paper.y < box.y and box.y + box.height < paper.y + paper.height
    for other in boxes[..at] {
      expect other.x + other.width + 2.0 <= box.x or other.y + other.height + 2.0 <= box.y
    }
  }

  expect not tab.overflows_horizontally(css("html"))
}

test "the choice lasts until a reload, and reaches no link, quiz, drill or storage" {
  set_time_limit(2m)
  tab = opened_with(textbook)
  on_vector = links(tab)
  tab.click("Lamport")
  expect links(tab) == on_vector and on_vector.size == 2

  tab.click("Quiz me")
  asked = read_question(tab)
  choose(tab, asked.truth())
  expect_relation(tab, asked.picture, asked.first, asked.second)
  expect chosen(tab) == ""
  for label in ["Leave quiz", "Fill in clocks", "Explore", "New history"] { tab.click(label) }

  expect_lamport(tab)
  tab.reload()
  tab.click("Explore")
  expect chosen(tab) == "Vector" and read_stamp(tab, "A1").size == 3
  expect tab.stored_keys(:local).is_empty() and tab.stored_keys(:session).is_empty()
}

test "a new size keeps the choice, and a drill keeps its vector clocks" {
  tab = open_tab("/")
  for label in ["Explore", "Lamport", "Medium"] { tab.click(label) }

  expect_lamport(tab)
  for label in ["Fill in clocks", "A1", "B1", "C1", "Check"] { tab.click(label) }

  picture = read_picture(tab)
  for dot in picture.dots { expect read_stamp(tab, dot.name) == picture.clock(dot.name) }
}

test "a link that's shared on Lamport opens on Vector, and can be switched" {
  other = open_tab(links(on_lamport(textbook))[0], browser: "a friend’s")
  expect chosen(other) == "Vector" and read_stamp(other, "A4") == [4, 5, 0]
  other.click("Lamport")
  expect labels(other) == textbook_numbers
}
