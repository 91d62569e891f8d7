import test_tabs { css, open_tab, role }
import ./reader { expect_lanes, expect_relation, read_lines, read_picture, read_stamp }
import ./samples { long_chain, small_history, tangle, textbook }
import ./student { apologies, draw, opened_with }

with test_tabs

test "the textbook history is drawn, with its clocks and its chains" {
  tab = opened_with(textbook)
  picture = read_picture(tab)
  expect picture.dots.size == 15 and picture.is_lawful() and apologies(tab).is_empty()
  expect picture.arrows.sorted().map(it => "{it.0}{it.1}").join(" ") == "A1B2 B1A2 B4C3 B5A4 C2B7"
  expect ["A4", "B7", "C4"].map(it => read_stamp(tab, it)) == [[4, 5, 0], [1, 7, 2], [1, 4, 4]]
  expect tab.is_focused("Edit history")

  for name in ["A3", "B3"] { tab.click(name) }
  expect tab.has_text(css(".fact"), "A3 and B3 are concurrent.")
  for name in ["A1", "C4"] { tab.click(name) }
  expect_relation(tab, picture, "A1", "C4")
  chain = read_lines(tab, picture.dots, ".chain")
  expect chain.has(("A1", "B2")) and chain.has(("B4", "C3"))
}

test "the example in README.md works as it's shown" {
  tab = opened_with(small_history)
  for name in ["A1", "B2"] { tab.click(name) }

  expect tab.texts(css(".fact")) == ["A1 happened before B2, by this chain:"]
  expect tab.texts(css("[data-tone=chain]")) == ["A1", "B1", "B2"]
  for name in ["A2", "B2"] { tab.click(name) }

  expect tab.texts(css(".fact"))
    == ["A2 and B2 are concurrent. No chain leads from either to the other."]
  expect tab.texts(css(".counters")) == ["[2, 0]", "[1, 2]"]
}

test "a typed history stays through a change of size or tab, until New history" {
  tab = opened_with(textbook)
  tab.press_in("C1", "right")
  picture = read_picture(tab)
  for label in ["Large", "Relate events", "Medium", "Explore"] { tab.click(label) }

  expect read_picture(tab) == picture
  tab.click("New history")
  expect tab.count(css(".event")) == 12
  tab.click("Small")
  expect tab.count(css(".event")) == 9
}

test "a history is written back tidily, however it was typed" {
  tab = opened_with("b1->a2, B:2,, a : 2, A1 -> B2")
  picture = read_picture(tab)
  expect_lanes(tab, picture)
  expect picture.arrows.sorted() == [("A1", "B2"), ("B1", "A2")]
  expect read_stamp(tab, "A2") == [2, 1] and read_stamp(tab, "B2") == [1, 2]
  tab.click("Edit history")
  expect tab.value("History") == "A: 2\nB: 2\nA1 -> B2\nB1 -> A2" and tab.is_focused("History")
}

test "the box opens on a generated history, which draws as itself" {
  tab = open_tab("/")
  for label in ["Explore", "Large", "A1"] { tab.click(label) }

  before = read_picture(tab)
  tab.click("Edit history")
  messages = before.arrows.sorted().map(it => "{it.0} -> {it.1}")
  expect tab.value("History").lines()[4..].join(", ") == messages.join(", ")
  tab.click("Small")
  expect read_picture(tab) == before
  tab.click("Draw it")
  after = read_picture(tab)
  expect after.arrows.sorted() == before.arrows.sorted() and tab.count(css(".event.asked")) == 0
  expect after.dots.map(it => copy it.name) == before.dots.map(it => copy it.name)
}

test "on a desktop, the textbook history takes at most two lines of the box" {
  tab = opened_with(textbook)
  tab.resize(1280, 800)
  tab.click("Edit history")

  // The box grows with its text, once blank lines have taken it past its least height.
  [two, three, typed] = ["1\n2", "1\n2\n3", textbook].map(text => {
    tab.type("History", text + "\n".repeat(8))
    tab.bounding_box("History").height
  }) else panic("not three heights")

  expect typed <= two < three
}

test "a refusal keeps the typed text and the old diagram" {
  (text, reason) = each(
    ("A: 2, B: 2, C: 2, A2 -> B1, B2 -> C1, C2 -> A1", "make a loop: A1, A2, B1, B2, C1, C2."),
    ("", "at least two processes"),
    ("A: 2, B: 2, <b>3?</b>", "“<b>3?</b>” is neither"),
  )

  tab = opened_with(textbook)
  picture = read_picture(tab)
  draw(tab, text)
  expect tab.has_text(role(:alert), reason)
  for label in ["Fill in clocks", "Explore"] { tab.click(label) }

  expect tab.value("History") == text and read_picture(tab) == picture
  tab.click("Cancel")
  expect read_picture(tab) == picture and tab.count(role(:alert)) == 0
  tab.click("Edit history")
  expect tab.value("History") == textbook.replace(", ", "\n")
}

test "a chain of 16 events fits the paper, and the page says that it can't stretch it" {
  tab = opened_with(long_chain)
  expect read_stamp(tab, "B8") == [8, 8] and apologies(tab).is_empty()
  tab.click("Stretch it")
  picture = read_picture(tab)
  expect picture.dots.size == 16 and picture.is_lawful() and apologies(tab) == ["room to stretch"]
  tab.click("New history")
  expect apologies(tab).is_empty()
}

test "a history with no clear picture is drawn and stretched, and the page says so" {
  tab = opened_with(tangle)
  before = read_picture(tab)
  expect before.arrows.size == 5 and apologies(tab) == ["a clear picture"]
  tab.click("Stretch it")
  after = read_picture(tab)
  expect after.is_lawful() and after.arrows == before.arrows and after.dots != before.dots
  expect apologies(tab) == ["a clear picture"]
}
