import test_tabs { BrowserTab, css, open_blank_tab, open_tab }
import ./reader { read_picture, read_stamp }
import ./samples { ladder_link, small_history, tangle, textbook }
import ./student { apologies, draw, links, opened_with, pass, read_question }

with test_tabs

fn is_refused(tab: BrowserTab) -> Bool { tab.screen().contains("That link is cut short") }

test "the first link opens another browser on the same picture, and saves nothing" {
  set_time_limit(2m)
  tab = opened_with(textbook)
  for _ in 0..40 { tab.press_in("C1", "right") }

  picture = read_picture(tab)
  expect picture.x("C4") == 100.0
  other = open_tab(links(tab)[0], browser: "a friend’s")
  expect read_picture(other) == picture and read_stamp(other, "B7") == [1, 7, 2]
  expect other.stored_keys(:local).is_empty() and not is_refused(other)
  other.click("Large")
  expect read_picture(other) == picture
}

test "the second link opens on question 1, and leaving it shows the shared picture" {
  tab = opened_with(textbook)
  picture = read_picture(tab)
  link = links(tab)[1]
  other = open_blank_tab(browser: "a friend’s")
  always(() => other.count(css(".stroke, .stamp, polygon")) == 0, () => other.visit(link))
  asked = read_question(other)
  expect other.is_visible("Question 1 of 8") and asked.picture.arrows == picture.arrows
  other.reload()
  expect other.is_visible("Question 1 of 8") and read_question(other) != asked
  pass(other, 1)
  other.click("Leave quiz")
  expect read_picture(other) == picture and other.address() == "/"
  expect other.stored_keys(:local).is_empty()
}

test "each button copies its own link" {
  tab = opened_with(textbook)
  tab.click("Share")
  for at, purpose in ["explore", "quiz"] {
    tab.click("Copy the {purpose} link")
    shown = tab.texts(css("dialog code"))[at]
    expect tab.copied() == shown and shown.starts_with("http") and shown.contains("/#{purpose}/")
    expect tab.count(css("dialog span", text: "Copied.")) == 1
  }
}

test "a history that's too small for a quiz has one link" {
  [link] = links(opened_with("b1->a2, B:2,, a : 2, A1 -> B2")) else panic("not one link")
  expect read_stamp(open_tab(link), "A2") == [2, 1]
}

test "a link that's cut short gets a notice, and the page opens as usual" {
  set_time_limit(2m)
  tab = opened_with(textbook)
  link = links(tab)[each(0, 1)]
  tab.click("Relate events")
  pass(tab, 1)
  record = tab.stored(:local, "record")
  for text in [link[..3], link[..24], link[..link.size - 9], link[..link.size - 1], "/#%E0%A"] {
    other = open_tab(text)
    expect is_refused(other) and other.is_visible("Question 1 of 10")
    expect other.stored(:local, "record") == record and other.count(css(".tally")) == 1
    other.click("Explore")
    expect other.count(css(".event")) == 9
    other.click("Dismiss")
    expect not is_refused(other) and other.address() == "/"
    other.close()
  }
}

test "a pasted link closes the box and drops the picks, but keeps the kind of clock" {
  tab = opened_with(small_history)
  for label in ["Lamport", "A1", "Edit history"] { tab.click(label) }

  expect tab.count(css("textarea")) == 1 and tab.texts(css(".event.asked")) == ["A1"]
  tab.visit(ladder_link)
  expect tab.count(css("textarea")) == 0 and tab.count(css(".event.asked")) == 0
  expect read_stamp(tab, "D1") == [1] and read_stamp(tab, "A4") == [16]
}

test "a damaged link that's pasted during a quiz leaves its question waiting" {
  tab = opened_with(textbook)
  tab.click("Quiz me")
  pass(tab, 1)
  waiting = read_question(tab)
  tab.visit("/#nonsense")
  expect is_refused(tab) and tab.texts(css("[role=tab][aria-selected=true]")) == ["Relate events"]
  for label in ["Dismiss", "Explore"] { tab.click(label) }

  expect not is_refused(tab) and tab.is_visible("Question 2, waiting")
  expect tab.is_visible("Question 2 of 8") and read_question(tab) == waiting
}

test "a history with no clear picture says so when it's linked" {
  other = open_tab(links(opened_with(tangle))[each(0, 1)])
  expect apologies(other) == ["a clear picture"]
}

test "the address drops a link once its history is replaced" {
  link = links(opened_with(textbook))[0]
  tab = open_tab(link)
  expect tab.address() == link and links(tab)[0] == link
  if each(true, false) { tab.click("New history") } else { draw(tab, "A: 1, B: 1") }
  expect tab.address() == "/" and tab.count(css(".event")) < 15
}

test "the editor, a quiz and the links fit a phone" {
  set_time_limit(2m)
  tab = opened_with(textbook)
  tab.resize(360, 740)
  draw(tab, "A".repeat(80))
  expect tab.count(css("[role=alert]")) == 1 and not tab.overflows_horizontally(css("html"))
  for label in ["Cancel", "Share"] { tab.click(label) }

  expect not tab.overflows_horizontally(css("dialog"))
  for label in ["Done", "Quiz me"] { tab.click(label) }

  for _ in 0..8 {
    pass(tab, 1)
    expect not tab.overflows_horizontally(css("html"))
  }
}
