// A diagram whose events can be dragged, and which glides to each new drawing of its history.
// Give it a new `key` for a new history.
import ./diagram { Diagram, Nudge, Press, Stamps }
import ./drawing { Drawing, width }
import ./highlights { Highlight }

const glide_ms = 900.0

// A mouse has to move this many pixels sideways to drag.
const drag_threshold = 4.0

// A finger that stays within this many pixels of where it landed is a tap.
const tap_radius = 12.0

// An event that a pointer is holding. A drag starts again from `start` at each move, so that what
// it pushed springs back.
data Hold { press: Press, start: Drawing, has_moved: Bool = false }

// What a hold has turned out to be. A drag stays one, even if it comes back.
type Gesture = mouse_press | tap | drag

fn Hold.gesture(self) -> Gesture {
  if @has_moved { :drag } else if @press.pointer.touch { :tap } else { :mouse_press }
}

// What the browser reports. A key's click comes from no pointer.
type Signal = lift | pointer_click | key_click

// When a press picks its event. A finger picks as it lifts, since each browser has its own idea of
// which touches get a click. There's no gesture on a diagram that can't be dragged, so that goes by
// the browser's rule for buttons.
table picks(signal: Signal, gesture: Gesture?) -> Bool {
  :lift          | some(:tap)                 => true
  :pointer_click | some(:mouse_press) or none => true
  :key_click     | _                          => true
  _              | _                          => false
}

pub view Stretchy(
  edit drawing: Drawing,
  highlight: Highlight,
  asked: [Int],
  stamps: Stamps,
  is_enabled: Bool = true,
  can_drag: Bool = true,
  on.pick: Int,
) {
  var shown = @drawing
  var hold: Hold? = none

  // A click comes after its pointer has let go, so the gesture is kept until then.
  var gesture: Gesture? = none

  task glide {
    restart on @drawing

    start = copy @shown
    if start.places != @drawing.places
        and not Window.matches_media("(prefers-reduced-motion: reduce)") {
      began = await Window.next_frame()
      loop {
        share = (await Window.next_frame() - began) / glide_ms
        if share >= 1.0 { break }
        @shown = start.toward(@drawing, eased(share))
      }
    }

    @shown = @drawing
  }

  fn jump_to(next: Drawing) {
    @shown = next
    @drawing = next
  }

  fn keep(held: Hold) { (@hold, @gesture) = (held, held.gesture()) }

  fn grab(press: Press) {
    if can_drag { keep(Hold { press, start: @shown }) }
  }

  fn follow(pointer: PointerEvent) {
    held = copy @hold else return
    landing = held.press.pointer
    if pointer.id != landing.id or not (held.has_moved or is_drag(landing, pointer)) { return }
    keep(Hold { ..held, has_moved: true })
    pixels = pointer.client_x - landing.client_x
    distance = (pixels * F64(width) / pointer.width).round().to_int_clamped(-width, width)
    jump_to(held.start.dragged(held.press.event, held.start.places[held.press.event] + distance))
  }

  fn let_go(pointer: PointerEvent) {
    held = copy @hold else return
    if pointer.id != held.press.pointer.id { return }
    @hold = none
    if picks(:lift, held.gesture()) { on.pick(held.press.event) }
  }

  fn click(event: Int, is_by_pointer: Bool) {
    signal: Signal = if is_by_pointer { :pointer_click } else { :key_click }
    if picks(signal, @gesture.take()) { on.pick(event) }
  }

  fn nudge(by: Nudge) {
    if can_drag {
      jump_to(@shown.dragged(by.event, @shown.places[by.event] + by.distance))
    }
  }

  <Diagram
    drawing={@shown}
    highlight={highlight}
    asked={asked}
    stamps={stamps}
    is_enabled={is_enabled}
    can_drag={can_drag}
    on.pick={click(value.0, value.1)}
    on.press={grab(value)}
    on.nudge={nudge(value)}
    on.pointermove={follow(event)}
    on.pointerup={let_go(event)}
    on.pointercancel={@hold = none}
  />
}

fn is_drag(landing: PointerEvent, now: PointerEvent) -> Bool {
  (right, down) = (now.client_x - landing.client_x, now.client_y - landing.client_y)
  if landing.touch { right.hypot(down) > tap_radius } else { right.abs() >= drag_threshold }
}

// Starts and ends gently. The result is in thousandths.
fn eased(share: F64) -> Int {
  (1000.0 * share * share * (3.0 - 2.0 * share)).to_int_clamped(0, 1000)
}
