import ./chains { find_chain }
import ./samples { Move, Small, history_of, named, played, relay }

fn evenly(history: History) -> Drawing { Drawing(history, history.all().map(it => it * lane_gap)) }

test "a message that's wished to arrive too early waits for its send" {
  expect Drawing(history_of(2, "A B<A1"), [500, 100]).places == [500, 530]
  expect Drawing(history_of(2, "A B<A1"), [5000, -100]).places == [970, 1000]
}

test "the longest chain fits" {
  (count, first_place) = each((14, 25), (15, 76), (max_events, 10))
  history = history_of(1, "A ".repeat(count))
  expect Drawing(history, List.filled(count, width)).places[0] == first_place
}

test "a dragged event pushes its effects right, and its causes left" {
  drawing = Drawing(history_of(2, "A B B<A1 A"), [300, 200, 400, 800])
  expect drawing.dragged(0, 600).places == [600, 200, 630, 800]
  expect drawing.dragged(2, 250).places == [220, 175, 250, 800]
  expect drawing.dragged(2, -50).places == [45, 0, 75, 800]
}

test "a move starts at one drawing and ends at the other" {
  start = evenly(relay())
  event = named(start.history, "C1")
  goal = start.dragged(event, 750)
  expect start.toward(goal, 0).places == start.places
  expect start.toward(goal, 500).places[event] == 450
  expect start.toward(goal, 1000).places == goal.places
}

test "a drag beyond either edge stops where the event's chains fill the paper" {
  drawing = Drawing(history_of(2, "A B B<A1 A"), [300, 200, 400, 800])
  expect drawing.dragged(0, Int.max_value()).places == [925, 200, 955, 1000]
  expect drawing.dragged(3, Int.min_value()).places == [0, 200, 400, 75]
}

test "a drag never moves a concurrent event" (moves: List<Move>, pick: Small, place: i16) {
  history = played(moves)
  if history.size() == 0 { return }
  event = pick % history.size()
  start = evenly(history)
  end = start.dragged(event, place)
  for other in history.all() {
    if other == event or end.places[other] == start.places[other] { continue }
    expect find_chain(history, min(event, other), max(event, other)) is not none
  }
}

test "concurrent events can be dragged into either order" (moves: List<Move>) {
  history = played(moves)
  drawing = evenly(history)
  reaches = history.all().map(event => drawing.reach(event))
  for first in history.all() {
    for second in history.all().filter(it => it != first) {
      if find_chain(history, first, second) is none { expect reaches[first].1 > reaches[second].0 }
    }
  }
}
