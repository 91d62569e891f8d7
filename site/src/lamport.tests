import ./chains { find_chain, relate }
import ./notation { read_history }
import ./samples { Move, long_chain, named, names, played, textbook }

fn numbers_by_name(text: Str) -> List<Int> {
  history = read_history(text)
  numbers = lamport_numbers(history)
  history.by_name().map(event => numbers[event])
}

expect numbers_by_name(textbook) == [1, 2, 3, 6, 1, 2, 3, 4, 5, 6, 7, 1, 2, 5, 6]
expect numbers_by_name(long_chain) == List.filled_by(16, at => at + 1)

test "a number is worked out from the previous event and the send, where there are those" {
  history = read_history("A: 2, B: 2, C: 2, A1 -> B1, C1 -> B2")
  (name, expected) = each(("A1", ""), ("A2", "A1"), ("B1", "A1"), ("B2", "B1 C1"))
  expect names(history, sources(history, named(history, name))) == expected
}

test "the numbers are those of the textbook's algorithm" (moves: List<Move>) {
  history = played(moves)
  var counters = List.filled(4, 0), stamps = List<Int>()
  for event in history.events {
    edit counter = counters[event.process]
    if event.sender is some(send) { counter = max(counter, stamps[send]) }
    counter += 1
    stamps.push(counter)
  }

  expect lamport_numbers(history) == stamps
}

test "two events are read as ordered just when there's a chain" (moves: List<Move>) {
  history = played(moves)
  for first in history.all() {
    for second in history.all() {
      pair = compare(history, first, second)
      is_ordered = pair.reading == :ordered
      expect match relate(history, first, second) {
        :before(_) => is_ordered and (pair.lower, pair.upper) == (first, second)
        :after(_) => is_ordered and (pair.lower, pair.upper) == (second, first)
        :concurrent => not is_ordered
      }
    }
  }
}

test "a chain always leads to a larger number" (moves: List<Move>) {
  history = played(moves)
  numbers = lamport_numbers(history)
  for from, lower in numbers {
    for to, upper in numbers {
      if find_chain(history, from, to) is not none { expect lower < upper }
    }
  }
}
