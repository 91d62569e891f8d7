// What follows the # in a shared link, as in "explore/A:2,B:1,A1-B1/100,700,400/f4299daa". That's
// what it opens, the history, each event's place, and a checksum.
import crc
import ./drawing { Drawing }
import ./notation { read_history, write_history }
import ./quiz_puzzles { is_too_small }

pub type Purpose = explore | quiz

// A quiz's link has the picture too, for Explore to show once the quiz is left.
pub data Link { purpose: Purpose, drawing: Drawing }

// A history that's too small has no link to a quiz.
pub fn links_to(drawing: Drawing) -> List<Link> {
  Purpose.all.map(purpose => Link { purpose, drawing }).filter(link => link.can_open())
}

fn Link.can_open(self) -> Bool { @purpose == :explore or not is_too_small(@drawing.history) }

pub fn Link.fragment(self) -> Text {
  history = @drawing.history
  items = write_history(history).replace(" ", "").replace("->", "-").replace("\n", ",")
  places = history.by_name().map(event => "{@drawing.places[event]}").join(",")
  body = "{@purpose.name}/{items}/{places}"
  "{body}/{crc.crc32(0, body).hex(8)}"
}

pub fn read_link(fragment: Str) -> Link? {
  // What's opened is what was shared, since sharing it would give this very link.
  claim if result is some(link) { link.fragment() == fragment and link.can_open() }

  [purpose, items, numbers, _] = fragment.split('/').list() else return none
  history = read_history(items.replace("-", "->")) catch _ { return none }
  places = numbers.split(',').list()
  if places.size != history.size() { return none }
  var wishes = List.filled(history.size(), 0)
  for at, event in history.by_name() { wishes[event] = try places[at].parse_digits(10) }

  // A drawing moves any event that can't be where it's wished, so an impossible picture comes out
  // differently here, just as a wrong or a short checksum does.
  link = Link { purpose: try Purpose.from_name(purpose), drawing: Drawing(history, wishes) }
  if link.fragment() == fragment and link.can_open() { link } else { none }
}
