// A diagram whose events can be dragged, and which glides to each new drawing of its history.
// Give it a new `key` for a new history.
import ./diagram { ClockKind, Diagram, Nudge, Press }
import ./drawing { Drawing, width }
import ./highlights { Highlight }

const glide_ms = 900.0

// A press has to move this many pixels to be a drag.
const drag_threshold = 4.0

// A drag starts again from `start` at each move, so that what it pushed springs back.
data Drag { press: Press, start: Drawing }

pub view Stretchy(
  edit drawing: Drawing,
  highlight: Highlight,
  asked: [Int],
  shows_clocks: Bool,
  awaits_clocks: Bool = false,
  clock_kind: ClockKind = :vector,
  is_enabled: Bool = true,
  can_drag: Bool = true,
  on.pick: Int,
) {
  var shown = @drawing
  var drag: Drag? = none
  var has_moved = false

  task glide {
    restart on @drawing

    start = copy @shown
    if start.places != @drawing.places
        and not Window.matches_media("(prefers-reduced-motion: reduce)") {
      began = await Window.next_frame()
      loop {
        share = (await Window.next_frame() - began) / glide_ms
        if share >= 1.0 { break }
        @shown = start.toward(@drawing, eased(share))
      }
    }

    @shown = @drawing
  }

  fn jump_to(next: Drawing) {
    @shown = next
    @drawing = next
  }

  fn grab(press: Press) {
    if not can_drag { return }
    @drag = Drag { press, start: @shown }
    @has_moved = false
  }

  fn follow(pointer: PointerEvent) {
    held = copy @drag else return
    if pointer.id != held.press.pointer { return }
    pixels = pointer.client_x - held.press.client_x
    if pixels.abs() >= drag_threshold { @has_moved = true }
    if not @has_moved { return }
    distance = (pixels * F64(width) / pointer.width).round().to_int_clamped(-width, width)
    jump_to(held.start.dragged(held.press.event, held.start.places[held.press.event] + distance))
  }

  fn nudge(by: Nudge) {
    if can_drag {
      jump_to(@shown.dragged(by.event, @shown.places[by.event] + by.distance))
    }
  }

  // The click that ends a drag doesn't pick the event.
  fn pick(event: Int, is_by_pointer: Bool) {
    if not (is_by_pointer and @has_moved) { on.pick(event) }
  }

  <Diagram
    drawing={@shown}
    highlight={highlight}
    asked={asked}
    shows_clocks={shows_clocks}
    awaits_clocks={awaits_clocks}
    clock_kind={clock_kind}
    is_enabled={is_enabled}
    can_drag={can_drag}
    on.pick={pick(value.0, value.1)}
    on.press={grab(value)}
    on.nudge={nudge(value)}
    on.pointermove={follow(event)}
    on.pointerup={@drag = none}
    on.pointercancel={@drag = none}
  />
}

// Starts and ends gently. The result is in thousandths.
fn eased(share: F64) -> Int {
  (1000.0 * share * share * (3.0 - 2.0 * share)).to_int_clamped(0, 1000)
}
