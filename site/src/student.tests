// Ways to sit a drill on the page, going only by what it shows.
import test_tabs { BrowserTab, css }
import ./reader { Picture, read_picture }

pub data Asked { picture: Picture, first: Text, second: Text }

pub fn read_question(tab: BrowserTab) -> Asked {
  [first, second] = tab.texts(css("h2 .name")) else panic("two events aren't named")
  Asked { picture: read_picture(tab), first, second }
}

pub fn Asked.truth(self) -> Text { @picture.answer(@first, @second) }

pub fn Asked.looks(self) -> Text {
  (first, second) = (@picture.x(@first), @picture.x(@second))
  if first < second { "before" } else if first > second { "after" } else { "concurrent" }
}

pub fn choose(tab: BrowserTab, answer: Str) {
  tab.click("{answer[..1].upper_ascii()}{answer[1..]}")
}

// Answers so many questions rightly, and goes on from each.
pub fn pass(tab: BrowserTab, count: Int) {
  for _ in 0..count {
    choose(tab, read_question(tab).truth())
    tab.click(css(".outcome .primary"))
  }
}
