import ./samples { history_of, named, names, relay }

// The relay's events are listed as A1 B1 C1 A2 B2 B3 C2 A3 B4 C3.
fn drawn() -> Drawing {
  Drawing(relay(), [100, 50, 20, 200, 300, 400, 500, 900, 600, 700])
}

fn blamed(first: Str, second: Str, given: Answer) -> List<Habit> {
  diagnose(drawn(), named(relay(), first), named(relay(), second), given)
}

test "an order that only the picture suggests is reading by position" {
  expect blamed("C1", "A3", :before) == [:position]
  expect blamed("A3", "C1", :after) == [:position]
  expect blamed("A3", "C1", :before).is_empty()
}

test "events that are all but level suggest no order" {
  history = history_of(2, "A B")
  expect diagnose(Drawing(history, [500, 511]), 0, 1, :before).is_empty()
  expect diagnose(Drawing(history, [500, 512]), 0, 1, :before) == [:position]
}

test "giving the picture's order for concurrent events 15% apart is reading by position" {
  drawing = Drawing(history_of(2, "A B"), [400, 550])
  expect diagnose(drawing, 0, 1, :before) == [:position]
  expect right_answer(drawing.history, 0, 1) == :concurrent
}

test "an order that needs a reversed arrow is following arrows backward" {
  expect blamed("C2", "A2", :before) == [:backward]
  expect blamed("A2", "B2", :after) == [:backward]
  expect blamed("B4", "B1", :before).is_empty()
}

test "an answer can fit two habits" { expect blamed("B1", "A3", :before) == [:position, :backward] }

test "a long trail is only suspected if the picture can't be" {
  // The trail from A1 to C2 is A1 A2 B1 B2 C1 C2.
  history = history_of(3, "A A C B<A2 B<C1 C")
  expect diagnose(Drawing(history, [0, 100, 0, 200, 300, 900]), 0, 5, :before) == [:position]
  expect diagnose(Drawing(history, [500, 600, 0, 700, 800, 100]), 0, 5, :before) == [:backward]
}

test "calling the ends of a long chain concurrent is missing an indirect chain" {
  expect blamed("A1", "C3", :concurrent) == [:indirect]
  expect blamed("C3", "A1", :concurrent) == [:indirect]
  expect blamed("A2", "B2", :concurrent).is_empty()
}

test "a right answer fits no habit" {
  expect blamed("A1", "C3", :before).is_empty()
  expect blamed("B1", "A3", :concurrent).is_empty()
}

test "a false trail may follow one arrow and go against the next" {
  history = history_of(3, "A C B<A1 B<C1")
  trail = false_trail(history, named(history, "A1"), named(history, "C1")) else panic("no trail")
  expect names(history, trail) == "A1 B1 B2 C1"
  expect reversed_message(history, trail) == Message { send: 1, receive: 3 }
  expect false_trail(history, named(history, "C1"), named(history, "A1")) is none
}

test "the shortest false trail is the one shown" {
  // Going against the first arrow would take B1 B2 A1 A3.
  history = history_of(2, "A A A B B<A1 B<A3")
  trail = false_trail(history, named(history, "B1"), named(history, "A3")) else panic("no trail")
  expect names(history, trail) == "B1 B3 A3"
}
