// Reads a diagram off the page, as a student would, and works out its answers afresh. It shares no
// code with the page, so that it can check what's drawn against what's said.
import test_tabs { BrowserTab, css }

// `x` and `y` are percentages of the diagram's width and height.
pub data Dot { name: Text, x: F64, y: F64 }
pub data Picture { dots: List<Dot>, arrows: List<(Text, Text)> }

// `within` selects one diagram, if the page has several.
pub fn read_picture(tab: BrowserTab, within: Str = "") -> Picture {
  dots = tab.texts(css("{within} .event")).map(name => {
    style =
      tab.attribute(css("{within} .spot:has([aria-label={name}])"), "style") else panic("no style")
    Dot { name, x: percent_after(style, "left:"), y: percent_after(style, "top:") }
  })

  Picture { dots, arrows: read_lines(tab, dots, ".message", within: within) }
}

// Selects one of the report's pictures. They come in twins: an original, and then its redraw.
pub fn twin(at: Int) -> Text {
  ".twins:nth-of-type({at / 2 + 1}) figure:nth-of-type({at % 2 + 1})"
}

// The number of the question that each of the report's pictures shows.
pub fn twin_numbers(tab: BrowserTab) -> List<Int> {
  tab.texts(css(".twins .link")).map(text => text.cut(' ').1?.to_int() else 0)
}

// Each process's line runs through its own events.
pub fn expect_lanes(tab: BrowserTab, picture: Picture) {
  for at, letter in tab.texts(css(".lane b")) {
    style = tab.attribute(css(".lane:nth-of-type({at + 1})"), "style") else panic("no style")
    y = percent_after(style, "top:")
    expect picture.dots.all(dot => (dot.y == y) == dot.name.starts_with(letter))
  }
}

fn percent_after(text: Str, label: Str) -> F64 {
  (_, some(rest)) = text.cut_text(label) else panic("no {label} in {text}")
  rest.cut('%').0.trim().to_float() else panic("no number in {text}")
}

// The events at the start and the end of each line that matches a selector.
pub fn read_lines(
  tab: BrowserTab,
  dots: [Dot],
  selector: Str,
  within: Str = "",
) -> List<(Text, Text)> {
  var lines = List<(Text, Text)>()
  for at in 1..=tab.count(css("{within} .lines line")) {
    line = css("{within} .lines line{selector}:nth-of-type({at})")
    if tab.count(line) == 0 { continue }
    lines.push((dot_at(tab, dots, line, 1), dot_at(tab, dots, line, 2)))
  }

  lines
}

fn dot_at(tab: BrowserTab, dots: [Dot], line: Str, end: Int) -> Text {
  x = percent_after(":{tab.attribute(line, "x{end}") else ""}", ":")
  y = percent_after(":{tab.attribute(line, "y{end}") else ""}", ":")
  dot = dots.first_where(dot => (dot.x - x).abs() < 0.01 and (dot.y - y).abs() < 0.01)
  (dot else panic("a line ends at no event")).name
}

pub fn Picture.dot(self, name: Str) -> Dot {
  @dots.first_where(dot => dot.name == name) else panic("no event is called {name}")
}

pub fn Picture.x(self, name: Str) -> F64 { @dot(name).x }

pub fn Picture.is_step(self, from: Str, to: Str) -> Bool {
  is_along_lane = @dot(from).y == @dot(to).y and @x(from) < @x(to)
  is_along_lane or @arrows.any(arrow => arrow.0 == from and arrow.1 == to)
}

pub fn Picture.leads_to(self, from: Str, to: Str) -> Bool {
  @dots.any(dot => @is_step(from, dot.name) and (dot.name == to or @leads_to(dot.name, to)))
}

pub fn Picture.leads_against_an_arrow(self, from: Str, to: Str) -> Bool {
  @arrows.any(((send, receive)) => {
    (from == receive or @leads_to(from, receive)) and (send == to or @leads_to(send, to))
  })
}

pub fn Picture.answer(self, first: Str, second: Str) -> Text {
  if @leads_to(first, second) { return "before" }
  if @leads_to(second, first) { "after" } else { "concurrent" }
}

pub fn Picture.clock(self, name: Str) -> List<Int> {
  known = @dots.filter(dot => dot.name == name or @leads_to(dot.name, name))
  lanes = Set.of(@dots.map(dot => dot.name[0]))
  List.filled_by(lanes.size, lane => known.count(dot => dot.name[0] - 'A' == lane))
}

// A Lamport number is the count of events on the longest chain that ends at its own.
pub fn Picture.lamport(self, name: Str) -> Int {
  steps = @dots.filter(dot => @is_step(dot.name, name))
  (steps.map(dot => @lamport(dot.name)).max() else 0) + 1
}

// Every arrow points right, and each lane's events are in the order of their names.
pub fn Picture.is_lawful(self) -> Bool {
  @arrows.all(arrow => @x(arrow.0) < @x(arrow.1))
    and @dots.all(a => @dots.all(b => a.y != b.y or (a.x < b.x) == (a.name < b.name)))
    and @dots.all(dot => 0.0 <= dot.x <= 100.0)
}

// Checks that the page spells out a real chain between two events, and highlights just that.
pub fn expect_chain(tab: BrowserTab, picture: Picture, from: Str, to: Str) {
  names = tab.texts(css(".route.chain .name"))
  expect names.first() == from and names.last() == to
  links = List.filled_by(names.size - 1, at => (copy names[at], copy names[at + 1]))
  expect links.all(link => picture.is_step(link.0, link.1))
  expect read_lines(tab, picture.dots, ".chain") == links
  words = links.map(link => if link.0[0] == link.1[0] { "then" } else { "sends" })
  expect tab.texts(css(".route.chain .via")).join(" ") == words.join(" ")
}

// Checks all that the page says about how two events stand.
pub fn expect_relation(tab: BrowserTab, picture: Picture, first: Str, second: Str) {
  answer = picture.answer(first, second)
  expect_true_gold(tab, picture)
  expect tab.texts(css(".counters")) == [first, second].map(name => bracketed(picture.clock(name)))
  (one, other) = (picture.clock(first), picture.clock(second))
  expect tab.texts(css(".ahead")) == ahead(one, other) + ahead(other, one)
  if answer == "concurrent" {
    expect tab.has_text(css(".fact"), "{first} and {second} are concurrent.")
    expect tab.is_visible("The clocks agree: each is ahead somewhere.")
    expect tab.count(css("line.chain")) == 0
    return
  }

  (from, to) = if answer == "before" { (first, second) } else { (second, first) }
  expect tab.has_text(css(".fact"), "{first} happened {answer} {second}")
  expect tab.is_visible("The clocks agree: {from}’s is nowhere ahead of {to}’s.")
  expect_chain(tab, picture, from, to)
}

pub fn Picture.has_past(self, name: Str) -> Bool { @dots.any(dot => @leads_to(dot.name, name)) }

// Checks that the page speaks of gold just when it shows some, and only says that nothing leads to
// an event if that's so.
pub fn expect_true_gold(tab: BrowserTab, picture: Picture) {
  words = tab.screen()
  expect words.lower_ascii().contains("gold") == (tab.count(css("line.past")) > 0)
  for dot in picture.dots {
    if words.contains("Nothing leads to {dot.name}") { expect not picture.has_past(dot.name) }
  }
}

// Checks that lines of this tone are all real steps, and make a chain for each of these pairs.
pub fn expect_lit(
  tab: BrowserTab,
  picture: Picture,
  selector: Str,
  pairs: [(Text, Text)],
  within: Str = "",
) {
  lines = read_lines(tab, picture.dots, selector, within: within)
  expect lines.all(line => picture.is_step(line.0, line.1))
  expect pairs.all(pair => joins(lines, pair.0, pair.1))
  expect lines.all(line => pairs.any(pair => pair.0 == line.0 or pair.1 == line.1))
}

fn ahead(clock: [Int], rival: [Int]) -> List<Text> {
  List.filled_by(clock.size, at => at).filter(at => clock[at] > rival[at]).map(at => "{clock[at]}")
}

pub fn joins(lines: [(Text, Text)], from: Str, to: Str) -> Bool {
  lines.any(line => line.0 == from and (line.1 == to or joins(lines, line.1, to)))
}

// The events that are inside a shaded area, going by where its outline crosses their lanes.
pub fn read_shaded(tab: BrowserTab, picture: Picture, selector: Str) -> List<Text> {
  points = tab.attribute(css("polygon{selector}"), "points") else panic("nothing is shaded")
  corners =
    points.words().list().map(word => word.split(',').list().map(it => it.to_float() else 0.0))
  side = corners[0][0] / 10.0
  inside = picture.dots.filter(dot => corners.any(corner => {
    edge = corner[0] / 10.0
    (corner[1] - dot.y).abs() < 0.01 and min(side, edge) + 0.01 < dot.x < max(side, edge) - 0.01
  }))

  inside.map(dot => copy dot.name)
}

// A clock as the page prints it.
pub fn bracketed(clock: [Int]) -> Text { "[{clock.map(counter => "{counter}").join(", ")}]" }

pub fn read_stamp(tab: BrowserTab, name: Str) -> List<Int> {
  tab.texts(css("[aria-label={name}] + .stamp span")).map(text => text.to_int() else -1)
}
