// A diagram whose events can be dragged, and which glides to each new drawing of its history.
// Give it a new `key` for a new history.
import ./diagram { Diagram, Nudge, Press, Stamps }
import ./drawing { Drawing, width }
import ./highlights { Highlight }

const glide_ms = 900.0

// A mouse has to move this many pixels sideways to drag.
const drag_threshold = 4.0

// A finger that stays within this many pixels of where it landed is a tap.
const tap_radius = 12.0

// A drag starts again from `start` at each move, so that what it pushed springs back.
data Drag { press: Press, start: Drawing, has_moved: Bool = false }

pub view Stretchy(
  edit drawing: Drawing,
  highlight: Highlight,
  asked: [Int],
  stamps: Stamps,
  is_enabled: Bool = true,
  can_drag: Bool = true,
  on.pick: Int,
) {
  var shown = @drawing
  var drag: Drag? = none
  var ignores_click = false

  task glide {
    restart on @drawing

    start = copy @shown
    if start.places != @drawing.places
        and not Window.matches_media("(prefers-reduced-motion: reduce)") {
      began = await Window.next_frame()
      loop {
        share = (await Window.next_frame() - began) / glide_ms
        if share >= 1.0 { break }
        @shown = start.toward(@drawing, eased(share))
      }
    }

    @shown = @drawing
  }

  fn jump_to(next: Drawing) {
    @shown = next
    @drawing = next
  }

  fn grab(press: Press) {
    if not can_drag { return }
    @drag = Drag { press, start: @shown }
    @ignores_click = press.pointer.touch
  }

  fn follow(pointer: PointerEvent) {
    held = copy @drag else return
    landing = held.press.pointer
    if pointer.id != landing.id or not (held.has_moved or is_drag(landing, pointer)) { return }
    (@drag, @ignores_click) = (Drag { ..held, has_moved: true }, true)
    pixels = pointer.client_x - landing.client_x
    distance = (pixels * F64(width) / pointer.width).round().to_int_clamped(-width, width)
    jump_to(held.start.dragged(held.press.event, held.start.places[held.press.event] + distance))
  }

  // A finger picks as it lifts, since each browser has its own idea of which touches get a click.
  fn let_go(pointer: PointerEvent) {
    held = copy @drag else return
    if pointer.id != held.press.pointer.id { return }
    @drag = none
    if pointer.touch and not held.has_moved { on.pick(held.press.event) }
  }

  fn nudge(by: Nudge) {
    if can_drag {
      jump_to(@shown.dragged(by.event, @shown.places[by.event] + by.distance))
    }
  }

  // The click that ends a drag doesn't pick the event, and a tap has picked it already.
  fn pick(event: Int, is_by_pointer: Bool) {
    if not (is_by_pointer and @ignores_click) { on.pick(event) }
    @ignores_click = false
  }

  <Diagram
    drawing={@shown}
    highlight={highlight}
    asked={asked}
    stamps={stamps}
    is_enabled={is_enabled}
    can_drag={can_drag}
    on.pick={pick(value.0, value.1)}
    on.press={grab(value)}
    on.nudge={nudge(value)}
    on.pointermove={follow(event)}
    on.pointerup={let_go(event)}
    on.pointercancel={@drag = none}
  />
}

fn is_drag(landing: PointerEvent, now: PointerEvent) -> Bool {
  (right, down) = (now.client_x - landing.client_x, now.client_y - landing.client_y)
  if landing.touch { right.hypot(down) > tap_radius } else { right.abs() >= drag_threshold }
}

// Starts and ends gently. The result is in thousandths.
fn eased(share: F64) -> Int {
  (1000.0 * share * share * (3.0 - 2.0 * share)).to_int_clamped(0, 1000)
}
