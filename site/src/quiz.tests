import random
import ./habits { Answer }
import ./notation { read_history }
import ./samples { long_chain, textbook }
import ./search { best_picture }
import ./simulated { looks, originals_in }

fn begun(text: Str, seed: Int) -> Quiz? {
  var rng = random.new(seed)
  new_quiz(edit rng, best_picture(edit rng, read_history(text)))
}

// The student is given each question's number, and its puzzle.
fn sat(text: Str, seed: Int, student: fn(Int, Puzzle) -> Answer) -> Quiz {
  var quiz = begun(text, seed) else panic("it's too small")
  while not quiz.round.is_over() {
    at = quiz.round.latest()
    quiz.reply(:relation(student(at + 1, quiz.round.questions[at])))
    quiz.advance()
  }

  quiz
}

fn pair_of(puzzle: Puzzle) -> List<Int> { [puzzle.first, puzzle.second].sorted() }

fn missing(numbers: [Int], seed: Int) -> Quiz {
  sat(textbook, seed, (number, puzzle) => {
    if not numbers.has(number) { return puzzle.answer() }
    if puzzle.answer() == :before { :after } else { :before }
  })
}

fn redrawn_numbers(quiz: Quiz) -> List<Int> { originals_in(quiz.round).map(at => at + 1).sorted() }

test "a history with four pairs has no quiz" {
  expect begun("A: 2, B: 2, A1 -> B2, B1 -> A2", 1) is none
}

test "a hundred quizzes that are answered rightly score 8, set every trap, and open differently" {
  quizzes = List.filled_by(100, seed => missing([], seed))
  for quiz in quizzes {
    asked = quiz.round.questions
    expect quiz.round.score() == 8 and quiz.round.worst_habit() is none
    expect Set.of(asked[..6].map(pair_of)).size == 6 and quiz.untempted().is_empty()
    expect Habit.all.all(habit => asked.count(it => it.role == :trap(habit)) == 1)
  }

  openings = quizzes.map(quiz => quiz.round.questions[0])
  expect Set.of(openings.map(pair_of)).size >= 20
  expect Habit.all.all(habit => 5 <= openings.count(it => it.role == :trap(habit)) <= 30)
  expect [Answer.before, :after].all(order => openings.count(it => it.answer() == order) >= 10)
}

test "if only questions 2 and 5 are missed, those are redrawn" {
  quiz = missing([2, 5], each(0..20))
  expect redrawn_numbers(quiz) == [2, 5] and quiz.round.score() == 6
}

test "whichever are missed, two of the first five are redrawn, and missed ones first" {
  missed = [1, 2, 3, 4, 5, 6, 7].filter(_ => each(false, true))
  early = missed.filter(number => number <= 5)
  [one, other] = redrawn_numbers(missing(missed, missed.sum())) else panic("not two redraws")
  expect one < other <= 5
  expect [one, other].count(number => early.has(number)) == min(early.size, 2)
}

test "a student who goes by the picture is found to, in every quiz" {
  quiz = sat(textbook, each(0..100), (_, it) => looks(it))
  expect quiz.round.worst_habit() == :position
}

test "a single chain has no concurrent events, and tempts no habit" {
  quiz = sat(long_chain, each(0..5), (_, puzzle) => puzzle.answer())
  expect quiz.round.questions.size == 8 and quiz.untempted() == Habit.all
  expect quiz.round.questions.all(it => it.answer() != :concurrent)
}

test "a second reply, or a skipped one, changes nothing" {
  var quiz = begun(textbook, 1) else panic("it's too small")
  quiz.advance()
  quiz.reply(:relation(:before))
  quiz.reply(:relation(:after))
  expect quiz.round.questions.size == 1 and quiz.round.replies == [:relation(:before)]
}
