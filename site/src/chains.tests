import ./samples { Move, history_of, named, names, played, relay }

fn told(history: History, first: Str, second: Str) -> Text {
  match relate(history, named(history, first), named(history, second)) {
    :before(chain) => "before: {names(history, chain)}"
    :after(chain) => "after: {names(history, chain)}"
    :concurrent => "concurrent"
  }
}

test "a chain can pass through a third process" {
  expect told(relay(), "A1", "C3") == "before: A1 A2 B2 B3 C2 C3"
  expect told(relay(), "C2", "A2") == "after: A2 B2 B3 C2"
  expect told(relay(), "B1", "B4") == "before: B1 B4"
}

test "an event after a send, or before a receive, isn't on the message's chain" {
  expect told(relay(), "A3", "B4") == "concurrent"
  expect told(relay(), "A2", "B1") == "concurrent"
}

test "a message that arrives after the relay has left is no help" {
  expect told(history_of(3, "A B C<B1 B<A1"), "A1", "C1") == "concurrent"
}

test "the chain with the fewest messages is the one shown" {
  history = history_of(3, "A A B<A1 B C<A2 C<B2")
  expect told(history, "A1", "C2") == "before: A1 A2 C1 C2"
}

test "an event's past and future each come with chains" {
  history = relay()
  event = named(history, "B2")
  expect chains_to(history, event).map(it => names(history, it)) == ["A1 A2 B2", "B1 B2", "A2 B2"]
  expect chains_from(history, event).map(it => history.name(it[it.size - 1]))
    == ["B3", "C2", "B4", "C3"]
}

test "chains agree with Warshall's transitive closure" (moves: List<Move>) {
  history = played(moves)
  all = history.all()
  var reaches = all.map(from => all.map(to => history.is_step(from, to)))
  for via in 0..all.size {
    for from in all {
      for to in all {
        if reaches[from][via] and reaches[via][to] { reaches[from][to] = true }
      }
    }
  }

  for from in all {
    for to in all {
      expect (find_chain(history, from, to) is not none) == reaches[from][to]
    }
  }
}
