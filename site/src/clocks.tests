import ./chains { find_chain }
import ./samples { Move, named, played, relay }

test "a clock hears of a process that it never talked to" {
  history = relay()
  all = clocks(history)
  expect clock_text(all[named(history, "A3")]) == "[3, 0, 0]"
  expect clock_text(all[named(history, "B4")]) == "[2, 4, 0]"
  expect clock_text(all[named(history, "C1")]) == "[0, 0, 1]"
  expect clock_text(all[named(history, "C2")]) == "[2, 3, 2]"
}

test "a clock isn't below itself, or one that it's ahead of anywhere" {
  expect is_below([1, 0], [1, 1])
  expect not is_below([1, 1], [1, 1])
  expect not is_below([2, 0], [1, 5])
}

test "the clocks are those of the textbook's algorithm" (moves: List<Move>) {
  history = played(moves)
  var current = List.filled(4, List.filled(4, 0)), stamps = List<Clock>()
  for event in history.events {
    edit own = current[event.process]
    own[event.process] += 1
    if event.sender is some(send) {
      for process, counter in stamps[send] { own[process] = max(own[process], counter) }
    }

    stamps.push(own)
  }

  expect clocks(history) == stamps
}

test "one clock is below another just when there's a chain" (moves: List<Move>) {
  history = played(moves)
  all = clocks(history)
  for first, lower in all {
    for second, upper in all {
      expect is_below(lower, upper) == (find_chain(history, first, second) is not none)
    }
  }
}
