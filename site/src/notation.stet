// The text that a history is typed in, such as "A: 2, B: 3, A1 -> B2".
import unicode
import ./history { History, max_events, process_name }
import ./outline { Arrow, Flaw, Label, Lane, Outline, max_lane_events, outline_of }

pub data Refusal { reason: Text }

pub fn write_history(history: History) -> Text {
  Outline { lanes, arrows } = outline_of(history)
  items = lanes.map(lane => "{process_name(lane.process)}: {lane.count}")
    + arrows.map(arrow => "{arrow.from.name()} -> {arrow.to.name()}")
  items.join("\n")
}

// An outline, with each of its items as it was typed.
data Typed { outline: Outline = Outline {}, lanes: List<Text> = [], arrows: List<Text> = [] }

pub fn read_history(text: Str) -> History fails Refusal {
  typed = read_items(text)
  typed.outline.history() catch flaw { fail Refusal { reason: typed.explain(flaw) } }
}

fn read_items(text: Str) -> Typed fails Refusal {
  var typed = Typed {}
  for item in text.replace("\r", ",").replace("\n", ",").split(',') {
    bare = unicode.words(item).list().join("").upper_ascii()
    if bare.is_empty() { continue }
    if read_lane(bare) is some(lane) {
      typed.outline.lanes.push(lane)
      typed.lanes.push(unicode.trim(item))
    } else if read_arrow(bare) is some(arrow) {
      typed.outline.arrows.push(arrow)
      typed.arrows.push(unicode.trim(item))
    } else {
      fail Refusal {
        reason: "“{unicode.trim(item)}” is neither a process, such as A: 4, nor a message, such as A1 -> B2.",
      }
    }
  }

  typed
}

fn read_lane(item: [u8]) -> Lane? {
  ([letter], some(count)) = item.cut(':') else return none
  Lane { process: try read_process(letter), count: try read_number(count) }
}

fn read_arrow(item: [u8]) -> Arrow? {
  (from, to) = item.cut_bytes("->")
  Arrow { from: try read_label(from), to: try read_label(try to) }
}

fn read_label(name: [u8]) -> Label? {
  Label { process: try read_process(try name.first()), number: try read_number(name[1..]) }
}

fn read_process(letter: u8) -> Int? {
  if letter is 'A'..='Z' { Int(letter - 'A') } else { none }
}

// A number that's too long for an Int is still a number, and is refused for being too large.
fn read_number(digits: [u8]) -> Int? {
  if digits.is_empty() or not digits.all(digit => digit.is_digit()) { return none }
  digits.parse_digits(10) else Int.max_value()
}

fn Typed.explain(self, flaw: Flaw) -> Text {
  match flaw {
    :too_few_processes => "A history needs at least two processes, as in A: 4, B: 3."
    :too_many_events => {
      total = @outline.lanes.sum(lane => lane.count)
      "That’s {total} events in all, and a history can have at most {max_events}."
    }

    :lane(at, fault) => "“{@lanes[at]}” " + match fault {
      :unknown => "goes beyond D. A history has at most four processes, A to D."
      :repeated => "lists a process for the second time."
      :miscounted => "is out of range. A process has 1 to {max_lane_events} events."
      :after_a_gap => "skips a process. They run from A, with no letter left out."
    }

    :arrow(at, fault) => "“{@arrows[at]}” " + match fault {
      :unlisted => "names an event that no listed process has."
      :local => "stays on one process. A message has to join two different ones."
      :shares(event) => "uses {event.name()} again. No event can be an end of two messages."
    }

    :circular(events) => {
      names = events.map(event => event.name()).join(", ")
      "A message would arrive before it’s sent, because these events make a loop: {names}."
    }
  }
}
