import test_tabs { BrowserTab, css, open_tab, wait }
import ./reader { joins, read_lines, read_picture, twin, twin_numbers }
import ./student { Asked, choose, go_on, opened_on, pass, read_question }

with test_tabs

// Answers questions by their pictures, and returns them.
fn trust_pictures(tab: BrowserTab, count: Int) -> List<Asked> {
  List.filled_by(count, _ => {
    asked = read_question(tab)
    choose(tab, asked.looks())
    go_on(tab)
    asked
  })
}

fn solution(asked: Asked) -> Text {
  if asked.truth() == "concurrent" {
    return "Both times, {asked.first} and {asked.second} are concurrent."
  }

  "Both times, {asked.first} is {asked.truth()} {asked.second}."
}

test "a redraw gives no sign of itself, and then catches an answer that followed the picture" {
  set_time_limit(2m)
  tab = opened_on(:position)
  first = trust_pictures(tab, 3)[0]
  again = read_question(tab)
  expect (again.first, again.second) == (first.first, first.second)
  expect again.picture.arrows == first.picture.arrows and again.looks() != first.looks()
  expect not tab.screen().contains("redrawn")

  choose(tab, again.looks())
  said = "{first.first} {first.looks()} {first.second}"
  expect tab.is_visible("Your answer changed, but only the picture had")
  expect tab.is_visible("This is question 1 again, redrawn. Last time you said {said}.")
  tab.click("Stretch to question 1")
  wait(1200ms)
  expect read_picture(tab) == first.picture
}

test "a redraw tells a mended answer from a repeated one" {
  set_time_limit(2m)
  tab = opened_on(:position)
  first = trust_pictures(tab, 3)[0]
  (given, headline) = each(
    ("concurrent", "You got it the second time"),
    (first.looks()[..], "The same mistake, in another picture"),
  )

  choose(tab, given)
  expect tab.is_visible(headline)
}

test "the report adds up a drill that went by the pictures" {
  set_time_limit(2m)
  tab = open_tab("/")
  all = trust_pictures(tab, 10)
  score = all.count(asked => asked.looks() == asked.truth())
  expect tab.texts(css(".score")) == ["{score} of 10"]
  expect tab.texts(css(".progress .right"))
    == List
      .filled_by(10, at => at)
      .filter(at => all[at].looks() == all[at].truth())
      .map(at => "{at + 1}")
  expect tab.is_visible("Watch for reading by position")
  expect tab.has_text(css(".finding"), "It explains {10 - score} wrong answers.")

  numbers = twin_numbers(tab)
  expect numbers.size == 6 and [numbers[1], numbers[3], numbers[5]] == [4, 7, 10]
  for pair in numbers.chunks(2) {
    expect all[pair[0] - 1].picture.arrows == all[pair[1] - 1].picture.arrows
  }

  expect tab.texts(css(".twins > p")) == [3, 6, 9].map(at => solution(all[at]))
  expect tab.texts(css("figcaption span")).map(text => text.ends_with("rightly."))
    == numbers.map(number => all[number - 1].looks() == all[number - 1].truth())
}

test "the report shows each twin as it was asked, with a chain if it says that there's an order" {
  set_time_limit(2m)
  tab = open_tab("/")

  // Always saying "concurrent" misses the ordered pairs, so some of those are redrawn.
  all = List.filled_by(10, _ => {
    asked = read_question(tab)
    choose(tab, "concurrent")
    go_on(tab)
    asked
  })

  expect tab.count(css(".twins line.chain")) > 0
  for at, number in twin_numbers(tab) {
    asked = all[number - 1]
    within = twin(at)
    expect read_picture(tab, within: within) == asked.picture
    chain = read_lines(tab, asked.picture.dots, ".chain", within: within)
    expect joins(chain, asked.first, asked.second) == (asked.truth() == "before")
    expect joins(chain, asked.second, asked.first) == (asked.truth() == "after")
  }
}

test "a perfect drill says so, and ten more start from nothing" {
  tab = open_tab("/")
  pass(tab, 10)
  expect tab.texts(css(".score")) == ["10 of 10"] and tab.is_visible("No picture fooled you")
  expect tab.count(css("h4", text: "The picture didn’t move you")) == 3
  tab.click("Question 4")
  expect tab.is_visible("Question 4 of 10")
  tab.click("See how you did")
  tab.click("Ten more")
  expect tab.is_visible("Question 1 of 10") and tab.count(css(".progress .right")) == 0
}

test "an earlier question can be looked at but not answered again, and the waiting one is kept" {
  tab = opened_on(:position)
  first = trust_pictures(tab, 2)[0]
  waiting = read_question(tab)
  expect tab.is_disabled("Question 4, unasked")
  tab.click("Question 1, wrong")
  expect read_question(tab) == first
    and tab.is_visible("Not quite.")
    and not tab.is_visible(css(".choices"))
  tab.click("Next")
  expect read_question(tab) == waiting and tab.is_visible(css(".choices"))
}
