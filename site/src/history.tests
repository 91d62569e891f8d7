import ./samples { history_of, named, names, relay }

test "events are named by their process and their place on it" {
  history = relay()
  expect names(history, history.all()) == "A1 B1 C1 A2 B2 B3 C2 A3 B4 C3"
  expect names(history, history.lane(1)) == "B1 B2 B3 B4"
  expect history.messages().map(it => names(history, [it.send, it.receive])) == ["A2 B2", "B3 C2"]
}

test "a step goes forward along a process or a message" {
  history = relay()
  expect history.is_step(named(history, "A1"), named(history, "A3"))
  expect history.is_step(named(history, "A2"), named(history, "B2"))
  expect not history.is_step(named(history, "B2"), named(history, "A2"))
  expect not history.is_step(named(history, "A1"), named(history, "B2"))
  expect not history.is_step(0, 0)
}

test "a message is received once, by another process, after it's sent" {
  var history = history_of(3, "A A B<A1")
  expect not history.add(Event { process: 2, sender: 0 })
  expect not history.add(Event { process: 0, sender: 1 })
  expect not history.add(Event { process: 2, sender: 3 })
  expect not history.add(Event { process: 3 })
  expect history.add(Event { process: 2, sender: 1 })
}

test "a full history takes no more events" {
  var history = history_of(1, "A ".repeat(max_events))
  expect not history.add(Event { process: 0 })
}
