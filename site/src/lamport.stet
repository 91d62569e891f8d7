// Lamport clocks, which give each event one number. A chain always leads to a larger number, but a
// larger number doesn't mean that there's a chain.
import ./chains { are_concurrent, find_chain, precedes }
import ./history { History }

// The textbook's definition.
pub spec fn lamport(history: History, event: Int) -> Int {
  require history.has(event)
  claim result >= 1
  decreases event

  along = if history.previous(event) is some(before) { lamport(history, before) } else { 0 }
  across = if history.events[event].sender is some(send) { lamport(history, send) } else { 0 }
  max(along, across) + 1
}

// Each event's number, in the order of the history's events.
pub fn lamport_numbers(history: History) -> List<Int> {
  claim result.size == history.size()
  claim every event, number in result { number == lamport(history, event) }

  var done = List<Int>()
  for event in 0..history.size() {
    largest = sources(history, event).map(source => done[source]).max() else 0
    done.push(largest + 1)
  }

  done
}

// The events that this one's number is worked out from: the previous one, and then its send.
pub fn sources(history: History, event: Int) -> List<Int> {
  require history.has(event)
  claim every other: Int {
    result.has(other) == (history.previous(event) == other or history.events[event].sender == other)
  }

  var found = List<Int>()
  if history.previous(event) is some(before) { found.push(before) }
  if history.events[event].sender is some(send) { found.push(send) }
  found
}

// An event's number is larger than that of every event that happened before it.
pub proof fn numbers_rise_along_chains(history: History, from: Int, to: Int) {
  claim if precedes(history, from, to) { lamport(history, from) < lamport(history, to) }
}

// Two events, with the smaller number first.
pub data Comparison { lower: Int, upper: Int, reading: Reading }

// `misleading` is for events that are concurrent though their numbers differ.
pub type Reading = ordered | tied | misleading

// Equal numbers settle how two events stand. For unequal ones, only a chain can.
pub fn compare(history: History, first: Int, second: Int) -> Comparison {
  require history.has(first) and history.has(second)
  claim (result.lower, result.upper) == (first, second)
    or (result.lower, result.upper) == (second, first)
  claim lamport(history, result.lower) <= lamport(history, result.upper)
  claim (result.reading == :tied) == (lamport(history, first) == lamport(history, second))

  // No student is told of an order that isn't there, or that ordered events are concurrent.
  claim if result.reading == :ordered {
    precedes(history, result.lower, result.upper)
  } else {
    are_concurrent(history, first, second)
  }

  numbers = lamport_numbers(history)
  (lower, upper) = if numbers[first] <= numbers[second] { (first, second) } else { (second, first) }

  // No chain leads to a number that isn't larger, so there's only one way to search.
  proof numbers_rise_along_chains(history, upper, lower)
  proof numbers_rise_along_chains(history, lower, upper)
  if numbers[lower] == numbers[upper] { return Comparison { lower, upper, reading: :tied } }
  has_chain = find_chain(history, lower, upper) is not none
  Comparison { lower, upper, reading: if has_chain { :ordered } else { :misleading } }
}
