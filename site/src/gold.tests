// What the notes say of the gold that marks an event's past.
import random
import test_tabs { css }
import ./notation { write_history }
import ./reader { expect_true_gold, read_picture }
import ./samples { small_history, typed_at_random }
import ./student { choose, go_on, opened_with, read_question }

with test_tabs

test "a quiz only points to gold if something leads to the event" {
  set_time_limit(2m)
  tab = opened_with("A: 2, B: 3")
  tab.click("Quiz me")
  var pairs = Set<Text>()
  for _ in 0..8 {
    asked = read_question(tab)
    pair = [asked.first, asked.second].sorted().join(" ")
    pairs.add(pair)
    choose(tab, "concurrent")
    if pair == "A1 B1" {
      expect tab.is_visible("Nothing leads to A1, so B1 can’t have happened before it.")
        or tab.is_visible("Nothing leads to B1, so A1 can’t have happened before it.")
      expect not tab.screen().lower_ascii().contains("gold")
    }

    if pair == "A2 B2" {
      expect tab.has_text(css(".notes"), "Gold marks what leads to")
    }

    go_on(tab)
  }

  expect pairs.has("A1 B1") and pairs.has("A2 B2")
}

test "Explore only points to gold if something leads to the picked event" {
  tab = opened_with(small_history)
  tab.click("A1")
  expect tab.texts(css("p.note b")) == ["A1’s clock is [1, 0]."]
  expect tab.has_text(
    css("p.note"),
    "Nothing leads to A1, so it counts only A1 itself. Pick another event to relate the two.",
  )

  for name in ["A1", "B1"] { tab.click(name) }

  expect tab.texts(css("p.note b")) == ["B1’s clock is [1, 1]."]
  expect tab.has_text(
    css("p.note"),
    "It counts the gold events on each process, and B1 itself. Pick another event to relate the two.",
  )
}

test "on any history, each note speaks of gold just when there's some to see" {
  set_time_limit(2m)
  var rng = random.new(each(1, 2, 3))
  tab = opened_with(write_history(typed_at_random(edit rng)))
  picture = read_picture(tab)
  for dot in picture.dots {
    tab.click(dot.name)
    expect_true_gold(tab, picture)
    expect tab.screen().contains("Nothing leads to {dot.name}") != picture.has_past(dot.name)
    tab.click(dot.name)
  }

  tab.click("Quiz me")
  for _ in 0..8 {
    choose(tab, ["before", "after", "concurrent"][rng.below(3)])
    expect_true_gold(tab, picture)
    go_on(tab)
  }
}
