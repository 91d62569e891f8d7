// Chooses drawings that are easy on the eye. This only makes wishes, and `Drawing` keeps the rules.
import random { Rng }
import ./clutter { clutter }
import ./drawing { Drawing, gap, width }
import ./history { History }

// An event to drag to a place, and hold there.
data Pin { event: Int, place: Int }

const attempts = 12

// The tidiest of a few drawings of a history, which may not be clear.
pub fn scattered(edit rng: Rng, history: History) -> Drawing {
  claim result.history == history

  tidiest(history, () => arranged(edit rng, history, [
    Pin { event: rng.below(history.size()), place: rng.below(width) },
  ]))
}

// A tidy drawing with the second event this far right of the first, or as near to that as the
// history allows. Each event in `drawn_in` is brought as close to them as it can be, and each one
// in `kept_right` is put beyond the second if there's room.
pub fn posed(
  edit rng: Rng,
  history: History,
  first: Int,
  second: Int,
  distance: Int,
  drawn_in: [Int] = [],
  kept_right: [Int] = [],
) -> Drawing {
  claim result.history == history

  (low, high) = room_for_first(history, first, second, distance)

  // The rest of `kept_right` follow from these, so they're left loose to spread out.
  earliest = kept_right.filter(event => not kept_right.any(other => history.is_step(other, event)))
  tidiest(history, () => {
    place = low + (high - low) * rng.between(20, 80) / 100
    var pins = drawn_in.map(event => Pin { event, place })
    for event in earliest {
      pins.push(Pin { event, place: place + distance + rng.between(50, 150) })
    }

    pins.push(Pin { event: first, place })
    pins.push(Pin { event: second, place: place + distance })
    arranged(edit rng, history, pins)
  })
}

// The places for the first event that leave room for the second.
fn room_for_first(history: History, first: Int, second: Int, distance: Int) -> (Int, Int) {
  drawing = Drawing(history, List.filled(history.size(), 0))
  (leftmost, rightmost) = drawing.reach(first)
  (second_leftmost, second_rightmost) = drawing.reach(second)
  (
    (second_leftmost - distance).clamp(leftmost, rightmost),
    (second_rightmost - distance).clamp(leftmost, rightmost),
  )
}

fn tidiest(history: History, attempt: fn() -> List<Int>) -> Drawing {
  claim result.history == history

  var tried = List.filled_by(attempts, _ => attempt())
  tried.sort_by(places => clutter(history, places))
  Drawing(history, tried[0])
}

// Drags each pinned event to its place, and then lets the others spread out.
fn arranged(edit rng: Rng, history: History, pins: [Pin]) -> List<Int> {
  var drawing = Drawing(history, history.all().map(event => event * width / history.size()))
  for pin in pins { drawing = drawing.dragged(pin.event, pin.place) }

  var places = copy drawing.places
  loose = history.all().filter(event => not pins.any(pin => pin.event == event))
  for _ in 0..5 {
    for event in loose {
      (low, high) = slack(history, places, event)
      places[event] = low + (high - low) * rng.between(20, 80) / 100
    }
  }

  places
}

// How far an event can slide each way without pushing another.
fn slack(history: History, places: [Int], event: Int) -> (Int, Int) {
  var low = 0, high = width
  for other, place in places {
    if history.is_step(other, event) { low = max(low, place + gap(history, other, event)) }
    if history.is_step(event, other) { high = min(high, place - gap(history, event, other)) }
  }

  (low, high)
}
