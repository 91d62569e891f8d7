import test_tabs { BrowserTab, css, open_tab }
import ./student { choose, first_visit_on_position, pass, read_question }

with test_tabs

fn standings(tab: BrowserTab) -> List<Text> { tab.texts(css(".standing")) }
fn tallies(tab: BrowserTab) -> List<Text> { tab.texts(css(".tally")) }

fn slip(tab: BrowserTab) {
  choose(tab, read_question(tab).looks())
  tab.click("Next")
}

test "a slip is recorded, tempted again, and remembered after a reload" {
  tab = first_visit_on_position()
  expect standings(tab) == ["No sign yet", "No sign yet", "No sign yet"]
  slip(tab)
  expect standings(tab) == ["Catches you", "No sign yet", "No sign yet"]
  choose(tab, "concurrent")
  expect tab.is_visible("This diagram was stretched to tempt you into reading by position.")
  tab.reload()
  expect standings(tab)[0] == "Improving" and tallies(tab) == ["Fooled 1 of 2"]
  expect tab.count(css(".pips i")) == 2 and tab.count(css(".pips .slip:first-child")) == 1
}

test "three traps that are seen through meet the three habits" {
  tab = open_tab("/")
  var count = 0
  while count < 3 {
    choose(tab, read_question(tab).truth())
    if tab.is_visible("You saw through it") { count += 1 }
    tab.click("Next")
  }

  expect standings(tab) == ["Not fooling you", "Not fooling you", "Not fooling you"]
  expect tallies(tab) == ["Fooled 0 of 1", "Fooled 0 of 1", "Fooled 0 of 1"]
}

test "a new drill starts from what's remembered" {
  tab = open_tab("/")
  for count in 1..=3 {
    pass(tab, 1)
    expect tallies(tab) == List.filled(count, "Fooled 0 of 1")
    tab.reload()
  }
}

test "two tabs add to one record" {
  (one, other) = (first_visit_on_position(), first_visit_on_position())
  slip(one)
  choose(other, "concurrent")
  slip(one)
  expect tallies(one) == ["Fooled 2 of 3"] and tallies(other) == tallies(one)
}

test "habits are only forgotten when that's confirmed" {
  tab = first_visit_on_position()
  slip(tab)
  tab.click("Forget my habits")
  tab.press("escape")
  expect tallies(tab) == ["Fooled 1 of 1"]
  tab.click("Forget my habits")
  tab.click("Forget")
  tab.reload()
  expect tallies(tab).is_empty()
}

test "a damaged record is set aside, and a full storage doesn't stop the drill" {
  tab = open_tab("/")
  tab.store(:local, "record", `{"meetings": 7}`)
  tab.reload()
  tab.set_storage_full(true)
  pass(tab, 2)
  expect tab.is_visible("Question 3 of 10") and tab.count(css(".progress .right")) == 2
}

test "a new size applies at once to a drill that hasn't begun, and otherwise to its next diagram" {
  tab = open_tab("/")
  expect tab.count(css(".event")) == 9
  tab.click("Large")
  expect tab.count(css(".event")) == 14 and tab.count(css(".lane")) == 4
  expect tab.is_visible("4 processes, 14 events and 6 messages")
  pass(tab, 1)
  waiting = read_question(tab)
  tab.click("Medium")
  expect read_question(tab) == waiting
  pass(tab, 1)
  expect tab.count(css(".event")) == 12
  tab.reload()
  expect tab.count(css(".event")) == 12
}
