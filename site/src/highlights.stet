// What to pick out on a diagram, and the strokes and shading that show it.
import ./chains {
  Chain, chains_from, chains_to, future, past, precedes, precedes_is_transitive, steps,
}
import ./drawing { Drawing, lane_gap, width }
import ./habits { Trail }
import ./history { History }

pub data Highlight {
  chain: Chain = [],
  trail: Trail = [],
  past_of: Int? = none,
  future_of: Int? = none,
  // Events that the student has counted, rightly or not.
  counted: List<Int> = [],
}

// They're listed from the bottom layer to the top one.
pub type Tone = past | future | trail | against | chain
pub data Stroke { from: Int, to: Int, tone: Tone }

pub fn Highlight.strokes(self, history: History) -> List<Stroke> {
  causes = @past_of.map(event => chains_to(history, event)) else []
  effects = @future_of.map(event => chains_from(history, event)) else []
  wrong = steps(@trail).map(((from, to)) => {
    Stroke { from, to, tone: if history.is_step(from, to) { :trail } else { :against } }
  })

  along(causes, :past) + along(effects, :future) + wrong + along([@chain], :chain)
}

// A stroke for each step of these chains, without repeats.
fn along(chains: [Chain], tone: Tone) -> List<Stroke> {
  var strokes = List<Stroke>()
  for (from, to) in chains.flat_map(chain => steps(chain)) {
    stroke = Stroke { from, to, tone }
    if not strokes.has(stroke) { strokes.push(stroke) }
  }

  strokes
}

// The topmost tone that passes through an event.
pub fn tone_at(strokes: [Stroke], event: Int) -> Tone? {
  strokes.last_where(stroke => stroke.from == event or stroke.to == event)?.tone
}

// How far shading goes past an event, which is too little to touch the next one.
const margin = lane_gap / 2

// Where the edge is put on a process that has no events to shade.
const off_paper = 150

// For each process, the place where an event's past ends.
pub fn past_edge(drawing: Drawing, event: Int) -> List<Int> {
  require drawing.history.has(event)
  claim result.size == drawing.history.process_count
  claim every other, place in drawing.places {
    (place < result[drawing.history.process(other)]) == precedes(drawing.history, other, event)
  }

  causes = past(drawing.history, event)

  // Whatever is earlier on a cause's process is a cause too.
  prove every cause in causes {
    every other in 0..cause {
      if drawing.history.is_step(other, cause) { precedes(drawing.history, other, event) }
    }
  } by {
    precedes_is_transitive(drawing.history, other, cause, event)
  }

  List.filled_by(drawing.history.process_count, process => {
    if process == drawing.history.process(event) { return drawing.places[event] }
    (places_on(drawing, causes, process).max() else -off_paper) + margin
  })
}

// For each process, the place where an event's future begins.
pub fn future_edge(drawing: Drawing, event: Int) -> List<Int> {
  require drawing.history.has(event)
  claim result.size == drawing.history.process_count
  claim every other, place in drawing.places {
    (place > result[drawing.history.process(other)]) == precedes(drawing.history, event, other)
  }

  effects = future(drawing.history, event)
  List.filled_by(drawing.history.process_count, process => {
    if process == drawing.history.process(event) { return drawing.places[event] }
    (places_on(drawing, effects, process).min() else width + off_paper) - margin
  })
}

fn places_on(drawing: Drawing, events: [Int], process: Int) -> List<Int> {
  events.filter(event => drawing.history.process(event) == process).map(it => drawing.places[it])
}
