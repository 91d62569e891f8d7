// The six puzzles of a quiz. A drill draws histories until one suits its trap, but these all have
// to make do with the same one. `known` is the best picture that has been found of it so far.
import random { Rng }
import ./chains { are_concurrent }
import ./clutter { is_clear }
import ./drawing { Drawing, message_gap }
import ./habits { Habit, level_distance, right_answer }
import ./history { History }
import ./layout { scattered }
import ./puzzles { Puzzle, Role, bait, is_baited, near_or_far, opposite, suits }
import ./search { change_lacking, cheapest, cost_of, improved }
import ./stretch { visible_change }

pub const puzzle_count = 6

// A quiz needs a dozen pictures at once, so each gets a shorter search than Explore's does.
const short_search = 3
const trap_attempts = 20

pub type Pair = (Int, Int)

// Each two events that are on different processes, with the one that's listed earlier first.
pub fn crossing_pairs(history: History) -> List<Pair> {
  claim every pair: Pair {
    result.has(pair) == (pair.0 < pair.1 and crosses(history, pair))
  }

  var pairs = List<Pair>()
  for second in 0..history.size() {
    for first in 0..second {
      invariant every pair: Pair {
        pairs.has(pair)
          == (pair.0 < pair.1
            and (pair.1 < second or (pair.1 == second and pair.0 < first))
            and crosses(history, pair))
      }

      if history.process(first) != history.process(second) { pairs.push((first, second)) }
    }
  }

  pairs
}

pub fn is_too_small(history: History) -> Bool { crossing_pairs(history).size < puzzle_count }

spec fn crosses(history: History, pair: Pair) -> Bool {
  history.has(pair.0) and history.has(pair.1) and history.process(pair.0) != history.process(pair.1)
}

fn asks(puzzle: Puzzle, pair: Pair) -> Bool {
  (puzzle.first, puzzle.second) == pair or (puzzle.second, puzzle.first) == pair
}

fn is_unordered(history: History, pair: Pair) -> Bool {
  claim result == are_concurrent(history, pair.0, pair.1)

  right_answer(history, pair.0, pair.1) == :concurrent
}

// It's about two events of this history, on different processes. It's plain, or else a trap that's
// baited just as a drill's would be, in a clear picture.
spec fn is_fit(history: History, puzzle: Puzzle) -> Bool {
  opaque

  puzzle.drawing.history == history
    and crosses(history, (puzzle.first, puzzle.second))
    and match puzzle.role {
      :trap(_) => is_baited(puzzle) and is_clear(puzzle.drawing)
      :plain => true
      :honest | :redraw(_) => false
    }
}

// Each is fit, and no two are about the same pair.
pub spec fn are_fit(history: History, puzzles: [Puzzle]) -> Bool {
  every puzzle in puzzles { is_fit(history, puzzle) } and are_different(puzzles)
}

spec fn are_different(puzzles: [Puzzle]) -> Bool {
  every at, puzzle in puzzles {
    every earlier in 0..at { not asks(puzzles[earlier], (puzzle.first, puzzle.second)) }
  }
}

// If the history has concurrent pairs then one is asked about, and likewise for ordered ones.
pub spec fn have_both_kinds(history: History, puzzles: [Puzzle]) -> Bool {
  covers(history, puzzles, true) and covers(history, puzzles, false)
}

spec fn covers(history: History, puzzles: [Puzzle], unordered: Bool) -> Bool {
  has_kind(history, puzzles, unordered) or every pair: Pair {
    if pair.0 < pair.1 and crosses(history, pair) {
      are_concurrent(history, pair.0, pair.1) != unordered
    }
  }
}

spec fn has_kind(history: History, puzzles: [Puzzle], unordered: Bool) -> Bool {
  any puzzle in puzzles {
    are_concurrent(history, puzzle.first, puzzle.second) == unordered
  }
}

pub fn quiz_puzzles(edit rng: Rng, known: Drawing) -> List<Puzzle> {
  require not is_too_small(known.history)
  claim result.size == 6
    and are_fit(known.history, result)
    and have_both_kinds(known.history, result)

  history = known.history
  var puzzles = List<Puzzle>()
  for at, habit in Habit.all {
    invariant puzzles.size <= at and are_fit(history, puzzles)

    // If no picture at all was found that's clear, there's no hope of one that's also a trap.
    if not is_clear(known) { break }
    puzzle = trap(edit rng, history, unasked(history, puzzles), habit) else continue
    mix_in(edit rng, edit puzzles, puzzle)
  }

  include(edit rng, edit puzzles, known, true)
  include(edit rng, edit puzzles, known, false)
  while puzzles.size < puzzle_count {
    invariant puzzles.size <= 6 and are_fit(history, puzzles) and have_both_kinds(history, puzzles)

    mix_in(edit rng, edit puzzles, plain(edit rng, known, puzzles, unasked(history, puzzles)))
  }

  puzzles
}

// Adds a plain question on a concurrent pair, or on an ordered one, if there's none yet.
fn include(edit rng: Rng, edit puzzles: List<Puzzle>, known: Drawing, unordered: Bool) {
  proved require are_fit(known.history, puzzles)
  claim are_fit(known.history, puzzles) and puzzles.size <= old puzzles.size + 1
  claim covers(known.history, puzzles, unordered)
  claim if covers(known.history, old puzzles, not unordered) {
    covers(known.history, puzzles, not unordered)
  }

  history = known.history
  if puzzles.any(it => is_unordered(history, (it.first, it.second)) == unordered) { return }
  pairs = crossing_pairs(history).filter(pair => is_unordered(history, pair) == unordered)
  if not pairs.is_empty() {
    mix_in(edit rng, edit puzzles, plain(edit rng, known, puzzles, pairs))
  }
}

fn unasked(history: History, puzzles: [Puzzle]) -> List<Pair> {
  claim every pair in result {
    crosses(history, pair) and every it in puzzles { not asks(it, pair) }
  }

  crossing_pairs(history).filter(pair => not puzzles.any(puzzle => asks(puzzle, pair)))
}

// Gives a puzzle a drawn place among the others, and draws which of its events is named first.
fn mix_in(edit rng: Rng, edit puzzles: List<Puzzle>, puzzle: Puzzle) {
  spec history = puzzle.drawing.history
  proved require are_fit(history, puzzles) and is_fit(history, puzzle)
  proved require every other in puzzles { not asks(other, (puzzle.first, puzzle.second)) }
  claim are_fit(history, puzzles) and puzzles.size == old puzzles.size + 1
  claim has_kind(history, puzzles, are_concurrent(history, puzzle.first, puzzle.second))
  claim every unordered: Bool {
    if has_kind(history, old puzzles, unordered) { has_kind(history, puzzles, unordered) }
  }

  at = rng.below(puzzles.size + 1)
  named = if rng.below(2) == 0 { puzzle.swapped() } else { copy puzzle }
  prove is_fit(history, named)
  puzzles.insert(at, named)
}

// A trap for this habit on one of these pairs, if a clear picture is found that baits it. One whose
// redraw looks as different as a drill's would is preferred.
fn trap(edit rng: Rng, history: History, pairs: [Pair], habit: Habit) -> Puzzle? {
  claim if result is some(puzzle) { is_trap_on(history, pairs, habit, puzzle) }

  role = Role.trap(habit)
  var suited =
    pairs.flat_map(it => [it, (it.1, it.0)]).filter(it => suits(history, it.0, it.1, role))
  rng.shuffle(edit suited)
  var found: Puzzle? = none, attempts = 0
  while attempts < trap_attempts and suited.pop() is some(pair) {
    invariant every it in suited { pairs.has(it) or pairs.has((it.1, it.0)) }
    invariant if found is some(puzzle) { is_trap_on(history, pairs, habit, puzzle) }

    // Many pairs can't be posed as the trap needs. Those are dropped, and use up no attempt.
    start = bait(edit rng, :relations, history, pair.0, pair.1, role)
    if not undisguised(start, pair, role).is_tempting() { continue }
    suited.insert(0, pair)
    attempts += 1

    drawing =
      improved(edit rng, start, it => cost_of(it), it => undisguised(it, pair, role).is_tempting())
    puzzle = undisguised(drawing, pair, role)
    if not (is_clear(drawing) and puzzle.is_tempting()) { continue }
    finished = Puzzle { ..puzzle, disguise: best_opposite(edit rng, puzzle, starts: 1) }
    if finished.is_well_disguised() { return finished }
    found = finished
  }

  found
}

spec fn is_trap_on(history: History, pairs: [Pair], habit: Habit, puzzle: Puzzle) -> Bool {
  puzzle.drawing.history == history
    and puzzle.role == :trap(habit)
    and is_baited(puzzle)
    and is_clear(puzzle.drawing)
    and any pair in pairs { asks(puzzle, pair) }
}

// A question on one of these pairs, in a picture of its own that isn't aimed at anything. It
// leaves no doubt which event is on the left, so that a reply can be diagnosed.
fn plain(edit rng: Rng, known: Drawing, others: [Puzzle], pairs: [Pair]) -> Puzzle {
  claim result.drawing.history == known.history and result.role == :plain
  claim pairs.has((result.first, result.second))

  pair = pairs[rng.below(pairs.size)]
  used = others.map(it => it.drawing.places) + [known.places]
  drawing = cheapest(
    edit rng,
    known,
    (edit dice) => scattered(edit dice, known.history),
    it => {
      is_nearly_level = 0 < (it.places[pair.1] - it.places[pair.0]).abs() < message_gap
      cost_of(it, lack: if used.has(it.places) or is_nearly_level { 1 } else { 0 })
    },
    starts: short_search,
  )

  puzzle = undisguised(drawing, pair, :plain)
  Puzzle { ..puzzle, disguise: best_opposite(edit rng, puzzle) }
}

fn undisguised(drawing: Drawing, pair: Pair, role: Role) -> Puzzle {
  Puzzle { drawing, disguise: drawing, first: pair.0, second: pair.1, role }
}

// A picture in which a puzzle's events look different, as far as there's room. Its last resort is
// to work from the disguise.
pub fn best_opposite(edit rng: Rng, puzzle: Puzzle, starts: Int = short_search) -> Drawing {
  claim result.history == puzzle.drawing.history

  Puzzle { drawing, disguise, first, second, .. } = puzzle
  can_turn = puzzle.answer() == :concurrent
  cheapest(
    edit rng,
    disguise,
    (edit dice) => opposite(edit dice, drawing, first, second, near_or_far(edit dice)),
    it => cost_of(it, lack: likeness(puzzle, it, can_turn)),
    starts: starts,
  )
}

// It's 0 once the gap between the two events has visibly changed, and they've changed sides if
// they can.
fn likeness(puzzle: Puzzle, other: Drawing, can_turn: Bool) -> Int {
  before = puzzle.distance()
  after = other.places[puzzle.second] - other.places[puzzle.first]
  unmoved = max(visible_change - (after - before).abs(), 0)
  unturned = max(level_distance + if before >= 0 { after } else { -after }, 0)
  change_lacking(puzzle.drawing, other) + unmoved + if can_turn { unturned } else { 0 }
}
