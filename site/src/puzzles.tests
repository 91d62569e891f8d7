import random
import ./clutter { clutter }
import ./habits { picture_answer }
import ./simulated { looks }

fn made(seed: Int, level: Level, role: Role) -> Puzzle {
  var rng = random.new(seed)
  new_puzzle(edit rng, :relations, level, role)
}

test "a trap for position has concurrent events that look ordered" {
  puzzle = made(each(0..40), each(Level.all), :trap(:position))
  expect puzzle.answer() == :concurrent and looks(puzzle) == :before
  expect looks(puzzle.swapped()) == :after
}

test "a trap for backward arrows has level events, and a steep arrow that seems to join them" {
  puzzle = made(each(0..40), each(Level.all), :trap(:backward))
  expect puzzle.answer() == :concurrent and looks(puzzle) == :concurrent
  history = puzzle.drawing.history
  trail = false_trail(history, puzzle.first, puzzle.second) else panic("no trail")
  arrow = reversed_message(history, trail) else panic("no arrow")
  expect puzzle.drawing.places[arrow.receive] - puzzle.drawing.places[arrow.send] <= 150
}

test "a trap for indirect chains needs two messages, and is squeezed until it's redrawn" {
  puzzle = made(each(0..40), each(Level.all), :trap(:indirect))
  history = puzzle.drawing.history
  chain = find_chain(history, puzzle.first, puzzle.second) else panic("no chain")
  expect message_count(history, chain) >= 2
  expect puzzle.distance() <= 300 and puzzle.redrawn(0).distance() >= 400
}

test "an honest puzzle's picture tells the truth" {
  puzzle = made(each(0..40), each(Level.all), :honest)
  expect puzzle.answer() == :before and looks(puzzle) == :before
  expect puzzle.swapped().answer() == :after
}

test "a redraw is tidy, keeps the answer, and has concurrent events change sides" {
  seed = each(0..40)
  puzzle =
    made(seed, each(Level.all), each(:honest, :trap(:position), :trap(:backward), :trap(:indirect)))
  redrawn = puzzle.redrawn(0)
  expect redrawn.answer() == puzzle.answer()
  expect [puzzle, redrawn].all(it => clutter(it.drawing.history, it.drawing.places) == 0)
  expect (redrawn.distance() - puzzle.distance()).abs() >= 100
  if puzzle.answer() == :concurrent { expect looks(redrawn) == :after }
}

test "a stretch seldom gives away the disguise, and mostly has concurrent events change sides" {
  trap = each(Habit.position, :backward)
  var rng = random.new(1), given_away = 0, turned = 0
  for _ in 0..200 {
    puzzle = new_puzzle(edit rng, :relations, :large, :trap(trap))
    stretched = puzzle.stretched(edit rng)
    if stretched == puzzle.disguise { given_away += 1 }
    if picture_answer(stretched, puzzle.first, puzzle.second) == :after { turned += 1 }
  }

  expect given_away <= 2 and turned >= 190
}
