// Histories and pictures for the other tests to share.
import random { Rng }
import ./drawing { Drawing }
import ./history { Event, History }
import ./outline { Arrow, Label, Lane, Outline }

// Reads events such as "A A B<A1", where the third is on B and receives a message from A1.
pub fn history_of(process_count: Int, text: Str) -> History {
  var history = History(process_count)
  for word in text.words() {
    (_, sender) = word.cut('<')
    event = Event { process: word[0] - 'A', sender: sender.map(name => named(history, name)) }
    expect history.add(event)
  }

  history
}

pub fn named(history: History, name: Str) -> Int {
  history.all().first_where(event => history.name(event) == name) else panic("no such event")
}

pub fn names(history: History, events: [Int]) -> Text {
  events.map(event => history.name(event)).join(" ")
}

// Each event's name, then what `detail` says of it, and then its sender. However the events are
// listed, they come out the same.
pub fn described(history: History, detail: fn(Int) -> Text) -> List<Text> {
  history.all()
    .map(event => {
      sender = history.events[event].sender.map(send => history.name(send)) else ""
      "{history.name(event)}@{detail(event)}{sender}"
    })
    .sorted()
}

// A2 sends to B2, and B3 sends to C2.
//
//     A1  A2            A3
//           \
//     B1     B2  B3        B4
//                  \
//     C1            C2  C3
pub fn relay() -> History { history_of(3, "A B C A B<A2 B C<B3 A B C") }

pub type Small = Int where 0 <= it <= 15
pub data Move { process: Small, sender: Small? }

// Makes a history of generated moves. A message that can't be received is left out.
pub fn played(moves: [Move]) -> History {
  var history = History(4)
  for move in moves {
    process = move.process % 4
    sender = move.sender.map(send => send % max(history.size(), 1))
    if not history.add(Event { process, sender }) { _ = history.add(Event { process }) }
  }

  history
}

pub const textbook = "A: 4, B: 7, C: 4, A1 -> B2, B1 -> A2, B4 -> C3, B5 -> A4, C2 -> B7"

pub const small_history = "A: 2, B: 2, A1 -> B1"

// One chain through four events on each of four processes.
pub const ladder_link = "/#explore/A:4,B:4,C:4,D:4,B4-A1,C4-B1,D4-C1/802,868,934,1000,574,640,706,772,346,412,478,544,118,184,250,316/fdd7b4bc"

// One chain through all 16 events, which all but fills the paper.
pub const long_chain = "A: 8, B: 8, A8 -> B1"

// Three arrows have to cross B, and there's no clear way for them all to get past its events.
pub const tangle = "A: 4, B: 8, C: 4, A1 -> C4, A2 -> B1, B8 -> C3, A3 -> C1, C2 -> A4"

// Any history that could be typed, from the smallest to the most crowded.
pub fn typed_at_random(edit rng: Rng) -> History {
  loop {
    lanes = List.filled_by(rng.between(2, 4), process => Lane { process, count: rng.between(1, 8) })
    var ends = lanes.flat_map(lane => {
      List.filled_by(lane.count, at => Label { process: lane.process, number: at + 1 })
    })

    rng.shuffle(edit ends)
    arrows = List.filled_by(rng.between(0, ends.size / 2), at => {
      Arrow { from: ends[2 * at], to: ends[2 * at + 1] }
    })

    outline = Outline { lanes, arrows: arrows.filter(it => it.from.process != it.to.process) }
    return outline.history() catch _ { continue }
  }
}

// Makes generated drags, each of an event to a place.
pub fn dragged_at_random(start: Drawing, drags: [(u8, u16)]) -> Drawing {
  var drawing = start
  for (event, place) in drags {
    drawing = drawing.dragged(Int(event) % drawing.places.size, place % 1001)
  }

  drawing
}
