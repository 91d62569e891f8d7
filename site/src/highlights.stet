// What to pick out on a diagram, and the strokes and shading that show it.
import ./chains {
  Chain, chains_from, chains_to, future, past, precedes, precedes_is_transitive, relate, is_chain,
  links_are_in_order, are_concurrent, steps,
}
import ./drawing { Drawing, lane_gap, width }
import ./habits { Trail }
import ./history { History }
import ./marking { Mistake }
import ./puzzles { Kind, Puzzle }

pub data Highlight {
  // Two events to relate. The only chain that can be lit is the one in their verdict.
  pair: (Int, Int)? = none,
  trail: Trail = [],
  past_of: Int? = none,
  future_of: Int? = none,
  // Events that the student has counted, rightly or not.
  counted: List<Int> = [],
}

// What to show once a question is answered. Ordered events get their chain. Concurrent ones get the
// past of the one that seemed later, and a clock gets the past that it counts.
pub fn highlight_for(kind: Kind, puzzle: Puzzle, mistakes: [Mistake]) -> Highlight {
  claim match kind {
    :clocks => result.past_of == puzzle.second and result.pair is none
    :relations => result.pair == (puzzle.first, puzzle.second)
      and (result.past_of is not none)
        == are_concurrent(puzzle.drawing.history, puzzle.first, puzzle.second)
  }

  trail = mistakes.filter_map(it => it.trail(puzzle.drawing.history)).first() else []
  if kind == :clocks { return Highlight { past_of: puzzle.second, trail } }
  pair = (puzzle.first, puzzle.second)
  if puzzle.answer() != :concurrent { return Highlight { pair, trail } }
  Highlight { pair, past_of: seemingly_later(puzzle, mistakes), trail }
}

// The event that the student put second, or else the one that the picture did.
pub fn seemingly_later(puzzle: Puzzle, mistakes: [Mistake]) -> Int {
  if mistakes is [mistake] { return mistake.believed_order().1 }
  if puzzle.distance() >= 0 { puzzle.second } else { puzzle.first }
}

// They're listed from the bottom layer to the top one.
pub type Tone = past | future | trail | against | chain
pub data Stroke { from: Int, to: Int, tone: Tone }

// Every link of the chain has a stroke of this tone.
spec fn is_lit(strokes: [Stroke], chain: [Int], tone: Tone) -> Bool {
  every at in 1..chain.size {
    strokes.has(Stroke { from: chain[at - 1], to: chain[at], tone })
  }
}

// Every link of the trail has a stroke, which is marked as wrong if it isn't a step.
spec fn is_traced(history: History, strokes: [Stroke], trail: [Int]) -> Bool {
  every at in 1..trail.size {
    (from, to) = (trail[at - 1], trail[at])
    strokes.has(Stroke {
      from,
      to,
      tone: if history.is_step(from, to) { :trail } else { :against },
    })
  }
}

spec fn is_link(chain: [Int], stroke: Stroke) -> Bool {
  any at in 1..chain.size { chain[at - 1] == stroke.from and chain[at] == stroke.to }
}

spec fn leads_up_to(history: History, stroke: Stroke, event: Int) -> Bool {
  history.is_step(stroke.from, stroke.to)
    and (stroke.to == event or precedes(history, stroke.to, event))
}

spec fn leads_on_from(history: History, stroke: Stroke, event: Int) -> Bool {
  history.is_step(stroke.from, stroke.to)
    and (stroke.from == event or precedes(history, event, stroke.from))
}

pub fn Highlight.strokes(self, history: History) -> List<Stroke> {
  // A pair's verdict has all of its chain lit.
  claim if @pair is some((first, second)) {
    is_lit(result, relate(history, first, second).chain(), :chain)
  }

  // Each event of a past or a future has a whole chain lit.
  claim if @past_of is some(event) {
    every chain in chains_to(history, event) { is_lit(result, chain, :past) }
  }

  claim if @future_of is some(event) {
    every chain in chains_from(history, event) { is_lit(result, chain, :future) }
  }

  // A backward route is drawn from end to end.
  claim is_traced(history, result, @trail)

  // Nothing else is lit in those tones.
  claim every stroke in result {
    match stroke.tone {
      :chain =>
        @pair is some((first, second)) and is_link(relate(history, first, second).chain(), stroke)
      :past => @past_of is some(event) and leads_up_to(history, stroke, event)
      :future => @future_of is some(event) and leads_on_from(history, stroke, event)
      :trail | :against => is_link(@trail, stroke)
    }
  }

  // A student is never shown a step that doesn't exist, unless it's marked as a wrong one.
  claim every stroke in result {
    history.is_step(stroke.from, stroke.to) == (stroke.tone != :against)
  }

  causes = @past_of.map(event => past_strokes(history, event)) else []
  effects = @future_of.map(event => future_strokes(history, event)) else []
  chain = @pair.map(((first, second)) => relate(history, first, second).chain()) else []
  causes + effects + trail_strokes(history, @trail) + along([chain], :chain)
}

fn past_strokes(history: History, event: Int) -> List<Stroke> {
  claim every chain in chains_to(history, event) { is_lit(result, chain, :past) }
  claim every stroke in result { stroke.tone == :past and leads_up_to(history, stroke, event) }

  chains = chains_to(history, event)
  prove every chain in chains {
    every at in 0..chain.size - 1 { precedes(history, chain[at], event) }
  } by {
    links_are_in_order(history, chain, at, chain.size - 1)
  }

  along(chains, :past)
}

fn future_strokes(history: History, event: Int) -> List<Stroke> {
  claim every chain in chains_from(history, event) { is_lit(result, chain, :future) }
  claim every stroke in result {
    stroke.tone == :future and leads_on_from(history, stroke, event)
  }

  chains = chains_from(history, event)
  prove every chain in chains {
    every at in 1..chain.size { precedes(history, event, chain[at]) }
  } by {
    links_are_in_order(history, chain, 0, at)
  }

  along(chains, :future)
}

fn trail_strokes(history: History, trail: [Int]) -> List<Stroke> {
  claim is_traced(history, result, trail)
  claim every stroke in result {
    is_link(trail, stroke)
      and stroke.tone == if history.is_step(stroke.from, stroke.to) { :trail } else { :against }
  }

  steps(trail).map(((from, to)) => {
    Stroke { from, to, tone: if history.is_step(from, to) { :trail } else { :against } }
  })
}

// From a question to its strokes: if one event precedes the other, a real chain between them is
// lit.
pub proof fn every_order_is_lit(puzzle: Puzzle, mistakes: [Mistake], from: Int, to: Int) {
  require (from, to) == (puzzle.first, puzzle.second) or (to, from) == (puzzle.first, puzzle.second)
  require precedes(puzzle.drawing.history, from, to)
  claim if highlight_for(:relations, puzzle, mistakes)
      .strokes(puzzle.drawing.history) returns strokes {
    any chain: Chain {
      is_chain(puzzle.drawing.history, chain, from, to) and is_lit(strokes, chain, :chain)
    }
  }
}

// A stroke for each step of these chains, without repeats.
fn along(chains: [Chain], tone: Tone) -> List<Stroke> {
  claim every chain in chains { is_lit(result, chain, tone) }
  claim every stroke in result {
    stroke.tone == tone and any chain in chains { is_link(chain, stroke) }
  }

  var strokes = List<Stroke>()
  for chain in chains {
    for at in 1..chain.size {
      stroke = Stroke { from: chain[at - 1], to: chain[at], tone }
      if not strokes.has(stroke) { strokes.push(stroke) }
    }
  }

  strokes
}

// The topmost tone that passes through an event.
pub fn tone_at(strokes: [Stroke], event: Int) -> Tone? {
  strokes.last_where(stroke => stroke.from == event or stroke.to == event)?.tone
}

// How far shading goes past an event, which is too little to touch the next one.
const margin = lane_gap / 2

// Where the edge is put on a process that has no events to shade.
const off_paper = 150

// For each process, the place where an event's past ends.
pub fn past_edge(drawing: Drawing, event: Int) -> List<Int> {
  require drawing.history.has(event)
  claim result.size == drawing.history.process_count
  claim every other, place in drawing.places {
    (place < result[drawing.history.process(other)]) == precedes(drawing.history, other, event)
  }

  causes = past(drawing.history, event)

  // Whatever is earlier on a cause's process is a cause too.
  prove every cause in causes {
    every other in 0..cause {
      if drawing.history.is_step(other, cause) { precedes(drawing.history, other, event) }
    }
  } by {
    precedes_is_transitive(drawing.history, other, cause, event)
  }

  List.filled_by(drawing.history.process_count, process => {
    if process == drawing.history.process(event) { return drawing.places[event] }
    (places_on(drawing, causes, process).max() else -off_paper) + margin
  })
}

// For each process, the place where an event's future begins.
pub fn future_edge(drawing: Drawing, event: Int) -> List<Int> {
  require drawing.history.has(event)
  claim result.size == drawing.history.process_count
  claim every other, place in drawing.places {
    (place > result[drawing.history.process(other)]) == precedes(drawing.history, event, other)
  }

  effects = future(drawing.history, event)
  List.filled_by(drawing.history.process_count, process => {
    if process == drawing.history.process(event) { return drawing.places[event] }
    (places_on(drawing, effects, process).min() else width + off_paper) - margin
  })
}

fn places_on(drawing: Drawing, events: [Int], process: Int) -> List<Int> {
  events.filter(event => drawing.history.process(event) == process).map(it => drawing.places[it])
}
