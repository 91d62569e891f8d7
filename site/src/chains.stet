// One event precedes another just when a chain of steps leads from the first to the second.
import ./history { History }

// The events that a chain passes through, with both of its ends.
pub type Chain = List<Int>

// There's no way to say that one event precedes another without giving the chain.
pub type Verdict = before(Chain) | after(Chain) | concurrent

// The chain that a verdict gives, which is empty for concurrent events.
pub fn Verdict.chain(self) -> Chain {
  claim match self {
    :before(chain) | :after(chain) => result == chain
    :concurrent => result.is_empty()
  }

  match self {
    :before(chain) | :after(chain) => chain
    :concurrent => []
  }
}

pub fn is_chain(history: History, chain: [Int], from: Int, to: Int) -> Bool {
  chain.size >= 2
    and chain[0] == from
    and chain[chain.size - 1] == to
    and every at in 1..chain.size { history.is_step(chain[at - 1], chain[at]) }
}

// Lamport's "happened before". `chains_precede` and `find_chain` show between them that this is
// true just when there's a chain.
pub spec fn precedes(history: History, from: Int, to: Int) -> Bool {
  claim if result { 0 <= from < to < history.size() }
  decreases max(to, 0)

  any via in 0..to {
    history.is_step(via, to) and (via == from or precedes(history, from, via))
  }
}

pub spec fn are_concurrent(history: History, one: Int, other: Int) -> Bool {
  not precedes(history, one, other) and not precedes(history, other, one)
}

pub proof fn chains_precede(history: History, chain: [Int], from: Int, to: Int) {
  require is_chain(history, chain, from, to)
  claim precedes(history, from, to)

  if chain.size > 2 {
    chains_precede(history, chain[..chain.size - 1], from, chain[chain.size - 2])
  }
}

// Each event on a chain precedes all those after it.
pub proof fn links_are_in_order(history: History, chain: [Int], earlier: Int, later: Int) {
  require 0 <= earlier < later < chain.size
  require is_chain(history, chain, chain[0], chain[chain.size - 1])
  claim precedes(history, chain[earlier], chain[later])

  chains_precede(history, chain[earlier..later + 1], chain[earlier], chain[later])
}

pub proof fn precedes_is_transitive(history: History, first: Int, second: Int, third: Int) {
  require precedes(history, first, second) and precedes(history, second, third)
  claim precedes(history, first, third)
  decreases max(third, 0)

  prove every via in 0..third {
    if precedes(history, second, via) { precedes(history, first, via) }
  } by {
    precedes_is_transitive(history, first, second, via)
  }
}

proof fn no_chain(history: History, from: Int, to: Int) {
  require not precedes(history, from, to)
  claim every chain: Chain { not is_chain(history, chain, from, to) }

  prove every chain: Chain {
    if is_chain(history, chain, from, to) { false }
  } by {
    chains_precede(history, chain, from, to)
  }
}

// Says how the first event stands to the second.
pub fn relate(history: History, first: Int, second: Int) -> Verdict {
  require history.has(first) and history.has(second)
  claim match result {
    :before(chain) => is_chain(history, chain, first, second)
    :after(chain) => is_chain(history, chain, second, first)
    :concurrent => every chain: Chain {
      not is_chain(history, chain, first, second) and not is_chain(history, chain, second, first)
    }
  }

  if find_chain(history, first, second) is some(chain) { return :before(chain) }
  if find_chain(history, second, first) is some(chain) { return :after(chain) }

  // Neither search found a chain, so there is none.
  proof no_chain(history, first, second)
  proof no_chain(history, second, first)
  :concurrent
}

// What a search should come back with: a chain if there is one, and none otherwise.
spec fn is_finding(history: History, found: Chain?, from: Int, to: Int) -> Bool {
  (found is not none) == precedes(history, from, to)
    and if found is some(chain) { is_chain(history, chain, from, to) }
}

// Finds the chain that's easiest to follow: the one with the fewest messages, and then steps.
pub fn find_chain(history: History, from: Int, to: Int) -> Chain? {
  require history.has(from) and history.has(to)
  claim is_finding(history, result, from, to)

  var found = List<Chain?>()
  for event in 0..to + 1 { found.push(best_chain(history, found, from, event)) }

  found[to]
}

// `found` has the best chain from `from` to each of the events that are listed before `to`.
fn best_chain(history: History, found: [Chain?], from: Int, to: Int) -> Chain? {
  proved require history.has(from) and history.has(to) and found.size == to
  proved require every at, chain in found { is_finding(history, chain, from, at) }
  claim is_finding(history, result, from, to)

  var best: Chain? = none
  for via, so_far in found {
    invariant if best is some(chain) { is_chain(history, chain, from, to) }
    invariant (best is not none) == any tried in 0..via {
      history.is_step(tried, to) and (tried == from or precedes(history, from, tried))
    }

    if not history.is_step(via, to) { continue }
    start: Chain = if via == from { [from] } else { so_far else continue }
    chain = start + [to]
    if best is some(other) and effort(history, other) <= effort(history, chain) { continue }
    best = chain
  }

  best
}

fn effort(history: History, chain: [Int]) -> (Int, Int) {
  (message_count(history, chain), chain.size)
}

pub fn message_count(history: History, chain: [Int]) -> Int {
  steps(chain).count(((from, to)) => history.process(from) != history.process(to))
}

pub fn steps(chain: [Int]) -> List<(Int, Int)> {
  claim result.size == max(chain.size - 1, 0)
  claim every at, step in result { step == (chain[at], chain[at + 1]) }

  List.filled_by(max(chain.size - 1, 0), at => (chain[at], chain[at + 1]))
}

// A chain from each event that precedes this one.
pub fn chains_to(history: History, event: Int) -> List<Chain> {
  require history.has(event)
  claim every chain in result { chain.size > 0 and is_chain(history, chain, chain[0], event) }
  claim every from in 0..history.size() {
    if precedes(history, from, event) {
      any chain in result { chain[0] == from }
    }
  }

  history.all().filter_map(from => find_chain(history, from, event))
}

// A chain to each event that this one precedes.
pub fn chains_from(history: History, event: Int) -> List<Chain> {
  require history.has(event)
  claim every chain in result {
    chain.size > 0 and is_chain(history, chain, event, chain[chain.size - 1])
  }

  claim every to in 0..history.size() {
    if precedes(history, event, to) {
      any chain in result { chain[chain.size - 1] == to }
    }
  }

  history.all().filter_map(to => find_chain(history, event, to))
}

pub fn past(history: History, event: Int) -> List<Int> {
  require history.has(event)
  claim every other: Int { result.has(other) == precedes(history, other, event) }

  history.all().filter(other => find_chain(history, other, event) is not none)
}

pub fn future(history: History, event: Int) -> List<Int> {
  require history.has(event)
  claim every other: Int { result.has(other) == precedes(history, event, other) }

  history.all().filter(other => find_chain(history, event, other) is not none)
}

pub fn concurrent_with(history: History, event: Int) -> List<Int> {
  require history.has(event)
  claim every other: Int {
    result.has(other)
      == (history.has(other) and other != event and are_concurrent(history, event, other))
  }

  history.all().filter(other => other != event and relate(history, event, other) is :concurrent)
}
