// Measures how near a drawing's arrows come to events that they don't touch. The claims that a
// picture is clear rest on `is_clear`.
import ./drawing { Drawing }
import ./history { History, Message }

// No arrow comes near an event other than its own two, on a desktop or a phone.
pub fn is_clear(drawing: Drawing) -> Bool { clutter(drawing.history, drawing.places) == 0 }

// Roughly how a drawing comes out, in pixels.
table Screen | unit: F64 | lane_height: F64 | clearance: F64 {
  desktop    | 0.75      | 96.0             | 26.0
  phone      | 0.3       | 96.0             | 16.0
}

const widest_clearance = 60

expect Screen.all.all(screen => F64(widest_clearance) * screen.unit >= screen.clearance)

// How badly arrows brush past events that they have nothing to do with. It's 0 if none does.
pub fn clutter(history: History, places: [Int]) -> Int {
  var total = 0.0
  for message in history.messages() {
    for event in 0..places.size {
      if event == message.send or event == message.receive { continue }
      if is_well_away(history, places, event, message) { continue }
      for screen in Screen.all {
        distance = distance_to_arrow(history, places, screen, event, message)
        total += max(screen.clearance - distance, 0.0)
      }
    }
  }

  total.to_int_clamped(0, 10_000)
}

// Most events are beyond an arrow's ends by more than any screen's clearance, and needn't be
// measured.
fn is_well_away(history: History, places: [Int], event: Int, message: Message) -> Bool {
  (one, other) = (history.process(message.send), history.process(message.receive))
  not (min(one, other) <= history.process(event) <= max(one, other)
    and places[message.send] - widest_clearance
      < places[event]
      < places[message.receive] + widest_clearance)
}

fn distance_to_arrow(
  history: History,
  places: [Int],
  screen: Screen,
  event: Int,
  message: Message,
) -> F64 {
  (x, y) = offset(history, places, screen, message.send, event)
  (run, rise) = offset(history, places, screen, message.send, message.receive)
  along = ((x * run + y * rise) / (run * run + rise * rise)).clamp(0.0, 1.0)
  (x - along * run).hypot(y - along * rise)
}

fn offset(history: History, places: [Int], screen: Screen, from: Int, to: Int) -> (F64, F64) {
  (
    F64(places[to] - places[from]) * screen.unit,
    F64(history.process(to) - history.process(from)) * screen.lane_height,
  )
}
