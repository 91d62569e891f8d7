// Ways to sit a drill on the page, going only by what it shows.
import json
import test_tabs { BrowserTab, css, open_tab }
import ./habits { Habit }
import ./reader { Picture, read_picture }
import ./record { Meeting, Record }

pub data Asked { picture: Picture, first: Text, second: Text }

pub fn read_question(tab: BrowserTab) -> Asked {
  [first, second] = tab.texts(css("h2 .name")) else panic("two events aren't named")
  Asked { picture: read_picture(tab), first, second }
}

pub fn Asked.truth(self) -> Text { @picture.answer(@first, @second) }

pub fn Asked.looks(self) -> Text {
  (first, second) = (@picture.x(@first), @picture.x(@second))
  if first < second { "before" } else if first > second { "after" } else { "concurrent" }
}

// How far apart the two events are, as a percentage of the width.
pub fn Asked.gap(self) -> F64 { (@picture.x(@first) - @picture.x(@second)).abs() }

// A wrong answer that one of the habits would give.
pub fn Asked.slip(self) -> Text {
  if @truth() != "concurrent" { return "concurrent" }
  if @looks() != "concurrent" { return @looks() }
  if @picture.leads_against_an_arrow(@first, @second) { "before" } else { "after" }
}

pub fn choose(tab: BrowserTab, answer: Str) {
  tab.click("{answer[..1].upper_ascii()}{answer[1..]}")
}

// Presses Next, or after the last question the button that leads to the report.
pub fn go_on(tab: BrowserTab) { tab.click(css(".outcome .primary")) }

// Answers so many questions rightly, and goes on from each.
pub fn pass(tab: BrowserTab, count: Int) {
  for _ in 0..count {
    choose(tab, read_question(tab).truth())
    go_on(tab)
  }
}

// A visit whose drills open on the trap for this habit, since the others have been tried.
pub fn opened_on(habit: Habit) -> BrowserTab {
  meetings = Habit.all.filter(it => it != habit).map(it => Meeting { habit: it, is_slip: false })
  tab = open_tab("/")
  tab.store(:local, "record", json.encode(Record { meetings }))
  tab.reload()
  tab
}

// Reloads until the drill opens on a question that's wanted.
pub fn reload_until(tab: BrowserTab, is_wanted: fn(Asked) -> Bool) {
  for _ in 0..50 {
    if is_wanted(read_question(tab)) { return }
    tab.reload()
  }

  panic("no drill opened on such a question")
}

// A visit with no record, whose drill opens on the trap for position.
pub fn first_visit_on_position() -> BrowserTab {
  tab = open_tab("/")
  reload_until(tab, asked => asked.truth() == "concurrent" and asked.looks() != "concurrent")
  tab
}

pub fn draw(tab: BrowserTab, text: Str) {
  tab.click("Edit history")
  tab.type("History", text)
  tab.click("Draw it")
}

// A visit that has typed this history into Explore.
pub fn opened_with(text: Str) -> BrowserTab {
  tab = open_tab("/")
  tab.set_reduced_motion(true)
  tab.click("Explore")
  draw(tab, text)
  tab
}

// The links that Share shows, without the site's name.
pub fn links(tab: BrowserTab) -> List<Text> {
  tab.click("Share")
  shown = tab.texts(css("dialog code"))
  tab.click("Done")
  shown.map(link => "/#{link.cut('#').1 else panic("there's no # in {link}")}")
}

// What the page says that it couldn't manage.
pub fn apologies(tab: BrowserTab) -> List<Text> {
  all: List<Text> = ["a clear picture", "room to stretch"]
  all.filter(it => tab.screen().contains("couldn’t find {it}"))
}
