// What counts as a stretch that can be seen. The claims that a picture looks different rest on
// `differs`, so it shares no code with `change_lacking`, which steers the search in search.stet.
import ./clutter { is_clear }
import ./drawing { Drawing }

// A picture looks different once the distance between two events has changed by this much.
pub const visible_change = 100

// The distance between some two events differs by at least this much.
pub fn differs(before: Drawing, after: Drawing, least: Int) -> Bool {
  any one in 0..before.places.size {
    any other in 0..before.places.size {
      (after.places[other] - after.places[one]) - (before.places[other] - before.places[one])
        >= least
    }
  }
}

// Looks for a clear picture that's visibly different. Each try is milder than the last, and goes
// less of the way to a new goal.
pub fn clear_stretch(from: Drawing, goal: fn() -> Drawing) -> Drawing? {
  claim if result is some(found) {
    found.history == from.history and is_clear(found) and differs(from, found, visible_change)
  }

  for tries in 0..30 {
    drawing = from.toward(goal(), 1000 - 25 * tries)
    if is_clear(drawing) and differs(from, drawing, visible_change) { return drawing }
  }

  none
}
