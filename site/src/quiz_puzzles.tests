import random
import ./levels { Level }
import ./notation { read_history }
import ./poses { Poses }
import ./samples { long_chain, tangle, textbook, typed_at_random }
import ./search { best_picture }
import ./simulated { looks }

fn set_on(text: Str, seed: Int) -> List<Puzzle> {
  var rng = random.new(seed)
  quiz_puzzles(edit rng, best_picture(edit rng, read_history(text)))
}

fn traps(puzzles: [Puzzle]) -> List<Habit> {
  Habit.all.filter(habit => puzzles.any(it => it.role == :trap(habit)))
}

test "a history is too small if it has fewer than six pairs across processes" {
  for text in ["A: 1, B: 1", "A: 2, B: 2", "A: 1, B: 5", "A: 1, B: 1, C: 2"] {
    expect is_too_small(read_history(text))
  }

  for text in ["A: 2, B: 3", "A: 1, B: 6", "A: 1, B: 1, C: 1, D: 1"] {
    expect Set.of(set_on(text, 1).map(it => [it.first, it.second].sorted())).size == 6
  }
}

test "the textbook history gets every trap, and clear pictures whose redraws look different" {
  puzzles = set_on(textbook, each(0..100))
  expect traps(puzzles) == Habit.all and puzzles.count(it => it.role == :plain) == 3
  for puzzle in puzzles {
    expect is_clear(puzzle.drawing) and is_clear(puzzle.disguise)
    expect (puzzle.redrawn(0).distance() - puzzle.distance()).abs() >= 100

    // A plain question may fall on A2 and B7, which have little room to change sides clearly.
    if puzzle.answer() == :concurrent and puzzle.role is :trap(_) {
      expect looks(puzzle.redrawn(0)) != looks(puzzle) and looks(puzzle.redrawn(0)) != :concurrent
    }
  }
}

test "a trap is set just where the history has room for it" {
  (text, expected) = each(
    (long_chain, ""),
    ("A: 3, B: 3", "position"),
    ("A: 6, B: 2, C: 7, C1 -> A4", "position backward"),
    ("A: 4, B: 6, C: 4, A1 -> C4, A2 -> B5", "position backward"),
    ("A: 2, B: 3, A1 -> B3", "backward"),
    ("A: 1, B: 2, C: 2, A1 -> B1, B2 -> C1", "indirect"),
    ("A: 1, B: 8, C: 1, A1 -> B1, B8 -> C1", ""),
  )

  expect traps(set_on(text, each(0..20))).map(it => it.name).join(" ") == expected
}

test "a history's only concurrent pair, or its only ordered one, is always asked about" {
  puzzles = set_on(each("A: 8, B: 8, A7 -> B1, A8 -> B2", "A: 8, B: 8, A1 -> B8"), each(0..10))
  expect puzzles.any(it => it.answer() == :concurrent)
  expect puzzles.any(it => it.answer() != :concurrent)
}

test "each question has its own picture, even where there's little room" {
  puzzles = set_on(each(long_chain, tangle), each(0..5))
  expect Set.of(puzzles.map(it => it.drawing.places)).size == 6
}

test "any history that's large enough gets six different pairs, as clear as it can be drawn" (
  seed: u32,
  level: Level?,
) {
  set_time_limit(2m)
  var rng = random.new(seed)
  known = match level {
    some(size) => Poses(edit rng, size).first
    none => best_picture(edit rng, typed_at_random(edit rng))
  }

  if is_too_small(known.history) { return }
  puzzles = quiz_puzzles(edit rng, known)
  expect Set.of(puzzles.map(it => [it.first, it.second].sorted())).size == 6
  for puzzle in puzzles {
    expect puzzle.drawing.history == known.history
    expect known.history.process(puzzle.first) != known.history.process(puzzle.second)
    if is_clear(known) {
      expect is_clear(puzzle.drawing) and is_clear(puzzle.disguise)
    }
  }
}

test "a generated history gets each trap that some pair of it suits" {
  var rng = random.new(1), missed = 0
  for at in 0..300 {
    known = Poses(edit rng, Level.all[at % 3]).first
    suited = Habit.all.filter(habit => crossing_pairs(known.history).any(((one, other)) => {
      suits(known.history, one, other, :trap(habit))
        or suits(known.history, other, one, :trap(habit))
    }))

    if traps(quiz_puzzles(edit rng, known)) != suited { missed += 1 }
  }

  expect missed == 0
}
