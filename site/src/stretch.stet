// Chooses drawings that are easy on the eye. This only makes wishes, and `Drawing` keeps the rules.
import random { Rng }
import ./drawing { Drawing, gap, width }
import ./history { History, Message }
import ./levels { Level, random_history }

// An event to drag to a place, and hold there.
pub data Pin { event: Int, place: Int }

const attempts = 12

// A picture looks different once the distance between two events has changed by this much.
pub const visible_change = 100

// No arrow comes near an event other than its own two, on a desktop or a phone.
pub fn is_clear(drawing: Drawing) -> Bool { clutter(drawing.history, drawing.places) == 0 }

// The distance between some two events differs by at least this much.
pub fn differs(before: Drawing, after: Drawing, least: Int) -> Bool {
  any one in 0..before.places.size {
    any other in 0..before.places.size {
      (after.places[other] - after.places[one]) - (before.places[other] - before.places[one])
        >= least
    }
  }
}

// Looks for a clear picture that's visibly different. Each try is milder than the last, and goes
// less of the way to a new goal.
pub fn clear_stretch(from: Drawing, goal: fn() -> Drawing) -> Drawing? {
  claim if result is some(found) {
    found.history == from.history and is_clear(found) and differs(from, found, visible_change)
  }

  for tries in 0..30 {
    drawing = from.toward(goal(), 1000 - 25 * tries)
    if is_clear(drawing) and differs(from, drawing, visible_change) { return drawing }
  }

  none
}

// Two clear drawings of one history. They're so unlike that no picture, however it's been dragged,
// looks like both, so there's always somewhere to stretch to.
pub type Poses { pub readonly first: Drawing, spare: Drawing }
  claim @spare.history == @first.history and is_clear(@first) and is_clear(@spare)
  claim differs(@first, @spare, 2 * visible_change)

// Draws histories until one has two such drawings.
pub fn Poses.new(edit rng: Rng, level: Level) -> Poses {
  loop {
    history = random_history(edit rng, level)
    first = scattered(edit rng, history)
    spare = scattered(edit rng, history)
    if is_clear(first) and is_clear(spare) and differs(first, spare, 2 * visible_change) {
      return Poses { first, spare }
    }
  }
}

pub fn Poses.stretched(self, edit rng: Rng, from: Drawing) -> Drawing {
  require from.history == @first.history
  claim result.history == from.history
    and is_clear(result)
    and differs(from, result, visible_change)

  clear_stretch(from, () => scattered(edit rng, from.history))
    else if differs(from, @first, visible_change) { @first } else { @spare }
}

// The tidiest of a few drawings of a history, which may not be clear.
pub fn scattered(edit rng: Rng, history: History) -> Drawing {
  claim result.history == history

  tidiest(history, () => arranged(edit rng, history, [
    Pin { event: rng.below(history.size()), place: rng.below(width) },
  ]))
}

// A tidy drawing with the second event this far right of the first, or as near to that as the
// history allows. Each event in `drawn_in` is brought as close to them as it can be, and each one
// in `kept_right` is put beyond the second if there's room.
pub fn posed(
  edit rng: Rng,
  history: History,
  first: Int,
  second: Int,
  distance: Int,
  drawn_in: [Int] = [],
  kept_right: [Int] = [],
) -> Drawing {
  claim result.history == history

  (low, high) = room_for_first(history, first, second, distance)

  // The rest of `kept_right` follow from these, so they're left loose to spread out.
  earliest = kept_right.filter(event => not kept_right.any(other => history.is_step(other, event)))
  tidiest(history, () => {
    place = low + (high - low) * rng.between(20, 80) / 100
    var pins = drawn_in.map(event => Pin { event, place })
    for event in earliest {
      pins.push(Pin { event, place: place + distance + rng.between(50, 150) })
    }

    pins.push(Pin { event: first, place })
    pins.push(Pin { event: second, place: place + distance })
    arranged(edit rng, history, pins)
  })
}

// The places for the first event that leave room for the second.
fn room_for_first(history: History, first: Int, second: Int, distance: Int) -> (Int, Int) {
  drawing = Drawing(history, List.filled(history.size(), 0))
  (leftmost, rightmost) = drawing.reach(first)
  (second_leftmost, second_rightmost) = drawing.reach(second)
  (
    (second_leftmost - distance).clamp(leftmost, rightmost),
    (second_rightmost - distance).clamp(leftmost, rightmost),
  )
}

fn tidiest(history: History, attempt: fn() -> List<Int>) -> Drawing {
  claim result.history == history

  var tried = List.filled_by(attempts, _ => attempt())
  tried.sort_by(places => clutter(history, places))
  Drawing(history, tried[0])
}

// Drags each pinned event to its place, and then lets the others spread out.
fn arranged(edit rng: Rng, history: History, pins: [Pin]) -> List<Int> {
  var drawing = Drawing(history, history.all().map(event => event * width / history.size()))
  for pin in pins { drawing = drawing.dragged(pin.event, pin.place) }

  var places = copy drawing.places
  loose = history.all().filter(event => not pins.any(pin => pin.event == event))
  for _ in 0..5 {
    for event in loose {
      (low, high) = slack(history, places, event)
      places[event] = low + (high - low) * rng.between(20, 80) / 100
    }
  }

  places
}

// How far an event can slide each way without pushing another.
fn slack(history: History, places: [Int], event: Int) -> (Int, Int) {
  var low = 0, high = width
  for other, place in places {
    if history.is_step(other, event) { low = max(low, place + gap(history, other, event)) }
    if history.is_step(event, other) { high = min(high, place - gap(history, event, other)) }
  }

  (low, high)
}

// Roughly how a drawing comes out, in pixels.
table Screen | unit: F64 | lane_height: F64 | clearance: F64 {
  desktop    | 0.75      | 96.0             | 26.0
  phone      | 0.3       | 96.0             | 16.0
}

const widest_clearance = 60

expect Screen.all.all(screen => F64(widest_clearance) * screen.unit >= screen.clearance)

// How badly arrows brush past events that they have nothing to do with. It's 0 if none does.
pub fn clutter(history: History, places: [Int]) -> Int {
  var total = 0.0
  for message in history.messages() {
    for event in 0..places.size {
      if event == message.send or event == message.receive { continue }
      if is_well_away(history, places, event, message) { continue }
      for screen in Screen.all {
        distance = distance_to_arrow(history, places, screen, event, message)
        total += max(screen.clearance - distance, 0.0)
      }
    }
  }

  total.to_int_clamped(0, 10_000)
}

// Most events are beyond an arrow's ends by more than any screen's clearance, and needn't be
// measured.
fn is_well_away(history: History, places: [Int], event: Int, message: Message) -> Bool {
  (one, other) = (history.process(message.send), history.process(message.receive))
  not (min(one, other) <= history.process(event) <= max(one, other)
    and places[message.send] - widest_clearance
      < places[event]
      < places[message.receive] + widest_clearance)
}

fn distance_to_arrow(
  history: History,
  places: [Int],
  screen: Screen,
  event: Int,
  message: Message,
) -> F64 {
  (x, y) = offset(history, places, screen, message.send, event)
  (run, rise) = offset(history, places, screen, message.send, message.receive)
  along = ((x * run + y * rise) / (run * run + rise * rise)).clamp(0.0, 1.0)
  (x - along * run).hypot(y - along * rise)
}

fn offset(history: History, places: [Int], screen: Screen, from: Int, to: Int) -> (F64, F64) {
  (
    F64(places[to] - places[from]) * screen.unit,
    F64(history.process(to) - history.process(from)) * screen.lane_height,
  )
}
