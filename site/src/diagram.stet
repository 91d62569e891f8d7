// The message diagram. Places are percentages of its width, so that it fits any screen while the
// events stay large enough to read and press.
import ./clocks { clocks }
import ./drawing { Drawing, is_crowded, width }
import ./highlights { Highlight, future_edge, past_edge, tone_at }
import ./history { History, process_name }
import ./lamport { lamport_numbers }

pub table ClockKind | title: Str {
  vector            | "Vector"
  lamport           | "Lamport"
}

// A stamp is the label beside an event that gives its clock. Awaited ones have room left for them,
// so that they move no event when they come.
pub type Stamps = hidden | awaited | shown(ClockKind)

pub data Press { event: Int, pointer: PointerEvent }
pub data Nudge { event: Int, distance: Int }

const nudge_distance = 25

// `on.pick` gives an event, and whether a pointer picked it. Other handlers go on the box that the
// places are measured in.
pub view Diagram(
  drawing: Drawing,
  highlight: Highlight = Highlight {},
  asked: [Int] = [],
  stamps: Stamps = :hidden,
  is_small: Bool = false,
  is_enabled: Bool = false,
  can_drag: Bool = false,
  on.pick: (Int, Bool),
  on.press: Press,
  on.nudge: Nudge,
  ...div,
) {
  live history = drawing.history
  live strokes = highlight.strokes(@history)
  live all_counters = if stamps is :shown(kind) { counters(@history, kind) } else { [] }

  <div
    class="diagram"
    class.thumbnail={is_small}
    class.crowded={is_crowded(@history)}
    class.four-counters={stamps != :hidden and @history.process_count == 4}
    role="group"
    aria-label="Message diagram"
    style.--lanes={@history.process_count}
  >
    for process in 0..@history.process_count {
      <div class="lane" style.top="{lane_y(@history, process)}%">
        <b>{process_name(process)}</b>
      </div>
    }
    <div class="plot" class.draggable={can_drag} ...>
      <Shading drawing={drawing} highlight={highlight}/>
      <svg class="lines" aria-hidden="true">
        for at, stroke in @strokes key at {
          <Line
            drawing={drawing}
            from={stroke.from}
            to={stroke.to}
            class="stroke {stroke.tone.name}"
            pathLength={if stroke.tone == :chain { some(1) } else { none }}
            style.--order={at}
          />
        }
        for message in @history.messages() {
          <Line
            drawing={drawing}
            from={message.send}
            to={message.receive}
            class="message"
            marker-end="url(#arrowhead)"
          />
        }
      </svg>
      // This is the order in which the Tab key and a screen reader meet the events.
      for id in @history.by_name() {
        <div class="spot" style.left="{x(drawing, id)}%" style.top="{y(drawing, id)}%">
          <button
            class="plain event"
            class.asked={asked.has(id)}
            class.counted={highlight.counted.has(id)}
            data-tone={tone_at(@strokes, id)?.name}
            aria-label={@history.name(id)}
            aria-description={describe(@history, id)}
            disabled={not is_enabled}
            // While a clock is being filled in, Tab goes straight to its fields.
            tabindex={if can_drag { 0 } else { -1 }}
            on.click={on.pick((id, event.click_count > 0))}
            on.pointerdown={if event.button == 0 { on.press(Press { event: id, pointer: event }) }}
            // With both handlers, the button follows the pointer beyond its own edges.
            on.pointermove={}
            on.keydown.left.prevent={on.nudge(Nudge { event: id, distance: -nudge_distance })}
            on.keydown.right.prevent={on.nudge(Nudge { event: id, distance: nudge_distance })}
          >
            {@history.name(id)}
          </button>
          if stamps is :shown(kind) {
            <span
              class="stamp {kind.name}"
              class.asked={asked.has(id)}
              class.below={has_arrow_above(@history, id)}
            >
              for process, counter in @all_counters[id] key process { <span>"{counter}"</span> }
            </span>
          }
        </div>
      }
    </div>
  </div>
}

// What's written beside each event.
fn counters(history: History, kind: ClockKind) -> List<List<Int>> {
  match kind {
    :vector => clocks(history)
    :lamport => lamport_numbers(history).map(number => [number])
  }
}

view Line(drawing: Drawing, from: Int, to: Int, ...line) {
  <line
    x1="{x(drawing, from)}%"
    y1="{y(drawing, from)}%"
    x2="{x(drawing, to)}%"
    y2="{y(drawing, to)}%"
    ...
  />
}

// Draw this once, for all the diagrams on the page. The head is set back from its line's end, so
// that it stops at the edge of an event.
pub view Arrowhead() {
  <svg class="definitions" aria-hidden="true">
    <marker
      id="arrowhead"
      viewBox="0 0 12 10"
      refX="27"
      refY="5"
      markerWidth="6"
      markerHeight="5"
      orient="auto"
    >
      <path d="M0 0 L12 5 L0 10 L2.5 5 Z"/>
    </marker>
  </svg>
}

view Shading(drawing: Drawing, highlight: Highlight) {
  <svg class="shading" viewBox="0 0 {width} 100" preserveAspectRatio="none" aria-hidden="true">
    if highlight.past_of is some(event) {
      <polygon
        class="past"
        points={shaded_area(drawing.history, past_edge(drawing, event), -width)}
      />
    }
    if highlight.future_of is some(event) {
      <polygon
        class="future"
        points={shaded_area(drawing.history, future_edge(drawing, event), 2 * width)}
      />
    }
  </svg>
}

// The corners of the shape between one side of the diagram and an edge that crosses every lane.
fn shaded_area(history: History, edge: [Int], side: Int) -> Text {
  var points = "{side},0 {edge[0]},0"
  for process, place in edge { points.add(" {place},{lane_y(history, process)}") }

  "{points} {edge[edge.size - 1]},100 {side},100"
}

fn x(drawing: Drawing, event: Int) -> F64 { F64(drawing.places[event]) * 100.0 / F64(width) }

fn y(drawing: Drawing, event: Int) -> F64 {
  lane_y(drawing.history, drawing.history.process(event))
}

fn lane_y(history: History, process: Int) -> F64 {
  (F64(process) + 0.5) * 100.0 / F64(history.process_count)
}

// An event's clock goes on the side that its arrow leaves free.
fn has_arrow_above(history: History, event: Int) -> Bool {
  other = history.events[event].sender else history.receiver(event) else return false
  history.process(other) < history.process(event)
}

fn describe(history: History, event: Int) -> Text {
  if history.events[event].sender is some(send) { return "receives from {history.name(send)}" }
  if history.receiver(event) is some(receive) { return "sends to {history.name(receive)}" }
  "a local event"
}
