import ./chains { find_chain }
import ./samples { Move, named, names, played, relay }

fn listed(highlight: Highlight) -> List<Text> {
  highlight.strokes(relay()).map(it => "{it.tone.name} {names(relay(), [it.from, it.to])}")
}

test "a past is drawn as its chains, with each step once" {
  expect listed(Highlight { past_of: named(relay(), "B2") })
    == ["past A1 A2", "past A2 B2", "past B1 B2"]
}

test "a pair gets the chain of its verdict, whichever event is named first" {
  (a2, a3, b3) = (named(relay(), "A2"), named(relay(), "A3"), named(relay(), "B3"))
  expect listed(Highlight { pair: each((a2, b3), (b3, a2)) }) == ["chain A2 B2", "chain B2 B3"]
  expect listed(Highlight { pair: (a3, b3) }).is_empty()
}

test "a chain is drawn over a trail that runs back along it" {
  (a2, b2) = (named(relay(), "A2"), named(relay(), "B2"))
  expect listed(Highlight { pair: (a2, b2), trail: [b2, a2] }) == ["against B2 A2", "chain A2 B2"]
}

test "a trail's wrong step stands out" {
  trail = ["B1", "B2", "A2"].map(name => named(relay(), name))
  expect listed(Highlight { trail }) == ["trail B1 B2", "against B2 A2"]
}

test "shading covers just the events that have a chain" (moves: List<Move>, wishes: [u16; 16]) {
  history = played(moves)
  drawing = Drawing(history, history.all().map(event => wishes[event] % 1000))
  for event in history.all() {
    (past, future) = (past_edge(drawing, event), future_edge(drawing, event))
    for other in history.all().filter(it => it != event) {
      (place, process) = (drawing.places[other], history.process(other))
      expect (place < past[process]) == (find_chain(history, other, event) is not none)
      expect (place > future[process]) == (find_chain(history, event, other) is not none)
    }
  }
}
