// Vector clocks, worked out as the processes would do it, and proved to agree with the chains.
import ./chains { precedes, precedes_is_transitive }
import ./history { History, numbers_follow_order }

// One counter for each process.
pub type Clock = List<Int>

// A clock counts an event just when that's the clock's own event, or has a chain to it.
pub spec fn is_clock_of(history: History, clock: [Int], event: Int) -> Bool {
  clock.size == history.process_count
    and every process, counter in clock { 0 <= counter <= history.count_before(event + 1, process) }
    and every other in 0..history.size() {
      (history.number(other) <= clock[history.process(other)])
        == (other == event or precedes(history, other, event))
    }
}

// Each event's clock, in the order of the history's events.
pub fn clocks(history: History) -> List<Clock> {
  claim result.size == history.size()
  claim every event, clock in result { is_clock_of(history, clock, event) }

  var done = List<Clock>()
  for event in 0..history.size() { done.push(next_clock(history, done, event)) }

  done
}

// An event takes the largest of each counter that reaches it in one step, and then counts itself.
fn next_clock(history: History, done: [Clock], event: Int) -> Clock {
  proved require history.has(event) and done.size == event
  proved require every at, clock in done { is_clock_of(history, clock, at) }
  claim is_clock_of(history, result, event)

  proof numbers_follow_order(history, event)
  own = history.process(event)
  var clock = List.filled(history.process_count, 0)
  for via, known in done {
    invariant clock.size == history.process_count
    invariant clock[own] >= history.count_before(via, own)
    invariant every process, counter in clock {
      0 <= counter <= history.count_before(event, process)
    }

    invariant every other in 0..history.size() {
      (history.number(other) <= clock[history.process(other)]) == any tried in 0..via {
        history.is_step(tried, event) and (tried == other or precedes(history, other, tried))
      }
    }

    if history.is_step(via, event) { clock = merged(clock, known) }
  }

  clock[own] += 1
  clock
}

fn merged(ours: [Int], theirs: [Int]) -> Clock {
  require ours.size == theirs.size
  claim result.size == ours.size
  claim every process, counter in result { counter == max(ours[process], theirs[process]) }

  List.filled_by(ours.size, process => max(ours[process], theirs[process]))
}

// The usual test: no counter is larger, and at least one is smaller.
pub fn is_below(lower: [Int], upper: [Int]) -> Bool {
  lower.size == upper.size
    and every process, counter in lower { counter <= upper[process] }
    and any process, counter in lower { counter < upper[process] }
}

pub proof fn clocks_agree_with_chains(
  history: History,
  first: Int,
  second: Int,
  lower: [Int],
  upper: [Int],
) {
  require history.has(first) and history.has(second)
  require is_clock_of(history, lower, first) and is_clock_of(history, upper, second)
  claim is_below(lower, upper) == precedes(history, first, second)

  if first == second {
    knows_no_less(history, first, second, upper, lower, history.size())
  } else if precedes(history, first, second) {
    prove every other in 0..history.size() {
      if precedes(history, other, first) { precedes(history, other, second) }
    } by {
      precedes_is_transitive(history, other, first, second)
    }

    knows_no_less(history, first, second, lower, upper, history.size())
  } else {
    // The second event hasn't heard of the first, so it's behind on the first's process.
    prove lower[history.process(first)] > upper[history.process(first)]
  }
}

// An event has only one clock, so a student who counts rightly gives the page's own.
pub proof fn clock_is_unique(history: History, event: Int, one: [Int], other: [Int]) {
  require history.has(event)
    and is_clock_of(history, one, event)
    and is_clock_of(history, other, event)
  claim one == other

  knows_no_less(history, event, event, one, other, history.size())
  knows_no_less(history, event, event, other, one, history.size())
}

// A clock that counts every event that another does has no smaller counter. The induction is over
// the events before `end`.
proof fn knows_no_less(
  history: History,
  first: Int,
  second: Int,
  lower: [Int],
  upper: [Int],
  end: Int,
) {
  require history.has(first) and history.has(second) and 0 <= end <= history.size()
  require is_clock_of(history, lower, first) and is_clock_of(history, upper, second)
  require every other in 0..history.size() {
    if other == first or precedes(history, other, first) {
      other == second or precedes(history, other, second)
    }
  }

  claim every process, counter in lower {
    min(counter, history.count_before(end, process)) <= upper[process]
  }

  if end > 0 { knows_no_less(history, first, second, lower, upper, end - 1) }
}

pub fn clock_text(clock: [Int]) -> Text { "[{clock.map(counter => "{counter}").join(", ")}]" }
