import test_tabs { css, open_tab, role }
import ./student { first_visit_on_position }

with test_tabs

test "the number keys answer once, and Enter goes on" {
  tab = first_visit_on_position()
  tab.press("3")
  tab.press("1")
  expect tab.is_visible("You said concurrent.") and tab.texts(css(".tally")) == ["Fooled 0 of 1"]
  tab.press("enter")
  [first, second] = tab.texts(css("h2 .name")) else panic("two events aren't named")
  tab.press("2")
  expect tab.is_visible("You said {first} after {second}.")
}

test "a number key that's still held down doesn't answer the next question" {
  tab = open_tab("/")
  tab.key_down("3")
  tab.click("Next")
  tab.key_repeat("3")
  tab.key_up("3")
  expect tab.is_visible("Question 2, waiting")
}

type Key = one | two | three | enter
type Step = press(Key) | repeat | release | click_next
type Steps = List<Step> where it.size <= 12

table key_name(key: Key) -> Str {
  :one   => "1"
  :two   => "2"
  :three => "3"
  :enter => "enter"
}

test "however keys are held, each reply and each Next takes a press of its own" (steps: Steps) {
  set_time_limit(2m)
  tab = open_tab("/")
  var held: Key? = none
  var asked = 1, answered = 0
  for step in steps {
    match step {
      :press(key) => {
        if held is some(other) { tab.key_up(key_name(other)) }
        held = key
        tab.key_down(key_name(key))
        if key == :enter { asked = answered + 1 } else { answered = asked }
      }
      :repeat => if held is some(key) { tab.key_repeat(key_name(key)) }
      :release => if held.take() is some(key) { tab.key_up(key_name(key)) }
      :click_next => if answered == asked {
        tab.click("Next")
        asked += 1
      }
    }

    expect tab.is_visible("Question {asked} of 10")
    expect tab.count(css(".progress .right, .progress .wrong")) == answered
  }
}

test "a number key answers no question that isn't on the screen" {
  tab = first_visit_on_position()
  tab.press("3")
  tab.click("Next")
  tab.click("Question 1, right")
  tab.press("1")
  tab.click("Next")
  tab.click("Fill in clocks")
  tab.press("1")
  tab.click("Relate events")
  tab.click("How it works")
  tab.press("1")
  tab.click("Got it")
  expect tab.is_visible("Question 2, waiting")
}

test "the focus follows a drill, but stays on the tabs while they're being changed" {
  tab = first_visit_on_position()
  tab.click("Concurrent")
  expect tab.is_focused("Next")
  tab.click("Fill in clocks")
  tab.press("left")
  expect tab.is_visible("Right.") and tab.is_focused("Relate events")
  tab.click("Next")
  expect tab.is_focused(css("#prompt"))
}

test "the primer's words match its diagram" {
  tab = open_tab("/")
  tab.press("?")
  expect tab.is_visible(role(:dialog, "How it works"))
  expect tab.texts(css("dialog [data-tone=chain]")) == ["A1", "B1", "B2", "C2"]
  expect tab.texts(css("dialog [aria-label=A2] + .stamp span")) == ["2", "0", "0"]
  expect tab.is_visible("C2’s vector clock is [1, 2, 2].")
  expect tab.is_visible("C2’s Lamport number is 4,")
  expect tab.has_text(css("dialog"), "A2 has 2, and is concurrent with C2.")
  tab.press("escape")
  expect not tab.is_visible(role(:dialog, "How it works"))
}

test "every screen fits a phone" {
  tab = open_tab("/")
  tab.resize(360, 740)
  for step in [
    "Large", "Before", "Fill in clocks", "A1", "B1", "C1", "D1", "Check", "Explore", "B2",
  ] {
    tab.click(step)
    expect not tab.overflows_horizontally(css("html"))
  }
}

test "no run of random steps breaks the page" {
  set_time_limit(2m)
  open_tab("/").run_random_steps(150)
}
