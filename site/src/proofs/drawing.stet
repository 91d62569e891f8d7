// The inductions behind the claims on dragging.
part of drawing

// Pushing takes no event past a well-spaced bound that the wishes kept to. The induction is over
// the events before `end`.
proof fn pushed_no_further(
  history: History,
  wishes: [Int],
  places: [Int],
  bounds: [Int],
  end: Int,
) {
  require wishes.size == history.size() and places.size == wishes.size and 0 <= end <= wishes.size
  require every event in 0..wishes.size { is_pushed(history, wishes, places, event) }
  require is_spaced(history, bounds) and is_on_paper(bounds) and is_left_of(wishes, bounds)
  claim every event in 0..end { places[event] <= bounds[event] }

  if end > 0 { pushed_no_further(history, wishes, places, bounds, end - 1) }
}

// The same for pulling, where the induction is over the events from `start` on.
proof fn pulled_no_further(
  history: History,
  wishes: [Int],
  places: [Int],
  bounds: [Int],
  start: Int,
) {
  require wishes.size == history.size() and places.size == wishes.size and 0 <= start <= wishes.size
  require every event in 0..wishes.size { is_pulled(history, wishes, places, event) }
  require is_spaced(history, bounds) and is_on_paper(bounds) and is_left_of(bounds, wishes)
  claim every event in start..wishes.size { bounds[event] <= places[event] }
  decreases wishes.size - start

  if start < wishes.size {
    pulled_no_further(history, wishes, places, bounds, start + 1)
  }
}

proof fn pushes_only_effects(was: Drawing, event: Int, wishes: [Int], places: [Int], end: Int) {
  require was.history.has(event) and wishes.size == was.places.size and places.size == wishes.size
  require 0 <= end <= wishes.size and was.places[event] <= wishes[event] <= width
  require every other, wish in wishes { other == event or wish == was.places[other] }
  require every other in 0..wishes.size { is_pushed(was.history, wishes, places, other) }
  claim every other in 0..end {
    places[other] == wishes[other]
      or (places[other] > wishes[other] and precedes(was.history, event, other))
  }

  if end > 0 { pushes_only_effects(was, event, wishes, places, end - 1) }
}

proof fn pulls_only_causes(was: Drawing, event: Int, wishes: [Int], places: [Int], start: Int) {
  require was.history.has(event) and wishes.size == was.places.size and places.size == wishes.size
  require 0 <= start <= wishes.size and wishes[event] <= was.places[event]
  require every other, wish in wishes { other == event or wish == was.places[other] }
  require every other in 0..wishes.size { is_pulled(was.history, wishes, places, other) }
  claim every other in start..wishes.size {
    places[other] == wishes[other]
      or (places[other] < wishes[other] and precedes(was.history, other, event))
  }

  decreases wishes.size - start

  if start < wishes.size {
    pulls_only_causes(was, event, wishes, places, start + 1)
    prove every to in start + 1..wishes.size {
      if was.history.is_step(start, to) and precedes(was.history, to, event) {
        precedes(was.history, start, event)
      }
    } by {
      precedes_is_transitive(was.history, start, to, event)
    }
  }
}
