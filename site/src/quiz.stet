// A quiz is eight questions about one history: six pairs, and then two of those redrawn. Unlike a
// drill, it knows nothing of the student's record.
import random { Rng }
import ./drawing { Drawing }
import ./habits { Habit }
import ./history { History }
import ./marking { Reply }
import ./puzzles { Puzzle }
import ./quiz_puzzles { are_fit, have_both_kinds, is_too_small, puzzle_count, quiz_puzzles }
import ./round { Exercise, Round }
import ./search { change_lacking }

pub type Quiz { pub readonly round: Round, history: History, puzzles: List<Puzzle> }
  claim @round.format == :quiz and @round.kind == :relations
  // Only the latest question can be waiting for its reply.
  claim 1 <= @round.questions.size <= 8 and 0 <= @round.questions.size - @round.replies.size <= 1
  claim @puzzles.size == 6 and are_fit(@history, @puzzles) and have_both_kinds(@history, @puzzles)
  // The six come first. Questions 7 and 8 are the disguises of two different ones of the first
  // five.
  claim every at, question in @round.questions {
    match question.role {
      :redraw(earlier) => at >= 6
        and 0 <= earlier < 5
        and is_redraw_of(question, @puzzles[earlier])
        and every other in 0..at { @round.questions[other].role != :redraw(earlier) }
      else => at < 6 and question == @puzzles[at]
    }
  }

pub Quiz is Exercise {
  fn so_far(self) -> read Round { @round }
}

spec fn is_redraw_of(redraw: Puzzle, original: Puzzle) -> Bool {
  redraw.drawing == original.disguise
    and redraw.disguise == original.drawing
    and (redraw.first, redraw.second) == (original.first, original.second)
}

// `known` is the best picture that has been found of the history.
pub fn new_quiz(edit rng: Rng, known: Drawing) -> Quiz? {
  claim (result is none) == is_too_small(known.history)
  claim if result is some(quiz) {
    quiz.history == known.history and quiz.round.replies.is_empty()
  }

  if is_too_small(known.history) { return none }
  puzzles = quiz_puzzles(edit rng, known)
  round = Round { format: :quiz, kind: :relations, questions: [puzzles[0]] }
  Quiz { round, history: known.history, puzzles }
}

// Only the first reply to a question counts.
pub fn Quiz.reply(edit self, given: Reply) {
  spec was = old @round
  claim @round.replies == if was.is_waiting() { was.replies + [given] } else { was.replies }
  claim @round.questions == was.questions and @history == old @history

  if @round.is_waiting() { @round.replies.push(given) }
}

// Asks the next question, unless one is waiting or the quiz is over.
pub fn Quiz.advance(edit self) {
  spec asked = old @round.questions.size
  spec is_due = old @round.replies.size == asked and asked < 8
  claim @round.replies == old @round.replies and @history == old @history
  claim @round.questions.size == if is_due { asked + 1 } else { asked }
  claim @round.questions[..asked] == old @round.questions
  claim if is_due and @round.questions[asked].role is :redraw(earlier) {
    (old self).is_missed_first(earlier)
  }

  if @round.is_waiting() or @round.is_over() { return }
  at = @round.questions.size
  if at < puzzle_count {
    @round.questions.push(@puzzles[at])
  } else {
    original = @due_for_redraw()
    @round.questions.push(@puzzles[original].redrawn(original))
  }
}

// One that was answered rightly is only redrawn if no missed one of the first five is left.
spec fn Quiz.is_missed_first(self, chosen: Int) -> Bool {
  not @round.deserves_mark(chosen) or every at in 0..5 {
    @round.deserves_mark(at) or any question in @round.questions { question.role == :redraw(at) }
  }
}

// After a missed one, the best to ask again is one that had room to be stretched, and then one
// whose events can change sides.
fn Quiz.due_for_redraw(self) -> Int {
  proved require @round.replies.size >= 6
  claim 0 <= result < 5 and @is_missed_first(result)
  claim every question in @round.questions { question.role != :redraw(result) }

  unused = @round.answered().filter(at => {
    at < puzzle_count - 1 and not @round.questions.any(it => it.role == :redraw(at))
  })

  best = unused.min_by(at => {
    puzzle = @puzzles[at]
    (
      @round.is_right(at),
      change_lacking(puzzle.drawing, puzzle.disguise) > 0,
      puzzle.answer() != :concurrent,
    )
  })

  best else panic("only one question has been redrawn")
}

// The habits that no trap was set for.
pub fn Quiz.untempted(self) -> List<Habit> {
  claim every habit: Habit {
    result.has(habit) == every puzzle in @puzzles { puzzle.role != :trap(habit) }
  }

  Habit.all.filter(habit => not @puzzles.any(puzzle => puzzle.role == :trap(habit)))
}
