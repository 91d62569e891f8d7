// A drill is ten questions. Each new one is aimed at the student's habits, and three are earlier
// ones in disguise.
import random { Rng }
import ./chains { are_concurrent }
import ./clutter { is_clear }
import ./habits { Answer, Habit }
import ./levels { Level }
import ./marking { Reply, mistakes, sure_habits }
import ./puzzles {
  Kind, Puzzle, is_baited, is_disguised, is_plain_around, new_puzzle, shows_true_clock,
  suits_a_clock, tempts_a_miscount,
}
import ./record { Meeting, Record }
import ./round { Format, Question, Round, asks_the_same }

const question_count = Format.drill.size

// This question is honest, if none before it was.
const honest_due = 9

pub type Drill { pub readonly round: Round }
  claim @round.format == :drill
  // Only the latest question can be waiting for its reply.
  claim 1 <= @round.questions.size <= question_count
    and 0 <= @round.questions.size - @round.replies.size <= 1
  // A redraw asks about the same events of the same history as an earlier question.
  claim every at, question in @round.questions {
    if question.original is some(earlier) {
      0 <= earlier < at and asks_the_same(question.puzzle, @round.questions[earlier].puzzle)
    }
  }
  // Questions 4, 7 and 10 are the redraws. Each is the disguise of a different new question, and
  // never of the one just before.
  claim every at, question in @round.questions {
    (question.original is not none) == is_redraw(at)
      and if question.original is some(earlier) {
        0 <= earlier < at - 1
          and not is_redraw(earlier)
          and question.puzzle.drawing == @round.questions[earlier].puzzle.disguise
          and question.puzzle.disguise == @round.questions[earlier].puzzle.drawing
          and question.puzzle.trap is none
          and every other in 0..at { @round.questions[other].original != earlier }
      }
  }
  // The others are stretched as their traps say, and no trap is set three times running.
  claim every at, question in @round.questions {
    if not is_redraw(at) {
      is_baited(question.puzzle)
        and is_disguised(question.puzzle)
        and if question.puzzle.trap is some(habit) { not is_set_twice(@round.questions, at, habit) }
    }
  }
  // No question has an arrow that runs under another event, in either of its pictures.
  claim every question in @round.questions {
    is_clear(question.puzzle.drawing) and is_clear(question.puzzle.disguise)
  }
  // However the student replies, an honest diagram has come by question 9.
  claim if @round.questions.size >= 9 {
    any question in @round.questions { is_honest(question) }
  }
  // No diagram of two concurrent events counts as honest, however near they're drawn.
  claim every question in @round.questions {
    Puzzle { drawing, first, second, .. } = question.puzzle
    if is_honest(question) { not are_concurrent(drawing.history, first, second) }
  }
  // A clock that's said to have no trap can be read straight off its picture.
  claim every question in @round.questions {
    if @round.kind == :clocks and is_honest(question) {
      shows_true_clock(question.puzzle.drawing, question.puzzle.second)
    }
  }
  // One that's a trap for position catches that habit by a whole counter, and not just by a pair.
  claim every question in @round.questions {
    if @round.kind == :clocks and question.puzzle.trap == :position {
      tempts_a_miscount(question.puzzle.drawing, question.puzzle.second)
    }
  }
  // No clock's picture leaves it in doubt which events are to the left, even once it's redrawn.
  claim every question in @round.questions {
    if @round.kind == :clocks {
      is_plain_around(question.puzzle.drawing, question.puzzle.second)
        and is_plain_around(question.puzzle.disguise, question.puzzle.second)
    }
  }

spec fn is_honest(question: Question) -> Bool {
  question.original is none and question.puzzle.trap is none
}

// Places count from 0.
spec fn is_redraw(at: Int) -> Bool { at == 3 or at == 6 or at == 9 }

spec fn new_one_before(at: Int) -> Int {
  if is_redraw(at - 1) { at - 2 } else { at - 1 }
}

// The last two new questions before this place both had this trap.
spec fn is_set_twice(questions: [Question], at: Int, habit: Habit) -> Bool {
  2 <= at <= questions.size
    and questions[new_one_before(at)].puzzle.trap == habit
    and questions[new_one_before(new_one_before(at))].puzzle.trap == habit
}

pub fn Drill.new(edit rng: Rng, kind: Kind, level: Level, record: Record) -> Drill {
  claim result.round.kind == kind
    and result.round.questions.size == 1
    and result.round.replies.is_empty()

  // It opens with a trap, which is for an untried habit if there is one.
  claim result.round.questions[0].puzzle.trap is some(aim) and every habit: Habit {
    if record.standing(habit) == :untested { record.standing(aim) == :untested }
  }

  puzzle = puzzle_for(edit rng, kind, level, weakest(edit rng, record, Habit.all))
  Drill { round: Round { format: :drill, kind, questions: [Question { puzzle }] } }
}

// Returns what the reply shows of the student's habits. Only the first reply to a question counts.
pub fn Drill.reply(edit self, reply: Reply) -> List<Meeting> {
  claim @round.replies
    == if old @round.is_waiting() { old @round.replies + [reply] } else { old @round.replies }
  claim if old @round.is_waiting() {
    result == @meetings(old @round.latest())
  } else {
    result.is_empty()
  }

  claim @round.questions == old @round.questions and @round.kind == old @round.kind

  if not @round.is_waiting() { return [] }
  @round.replies.push(reply)
  @meetings(@round.latest())
}

pub fn Drill.meetings(self, at: Int) -> List<Meeting> {
  // A right reply is held against no habit, and a wrong one clears none.
  claim every meeting in result { meeting.is_slip != @round.deserves_mark(at) }
  claim every habit: Habit {
    result.has(Meeting { habit, is_slip: true }) == @round.is_slip(at, habit)
      and result.has(Meeting { habit, is_slip: false })
        == (@round.deserves_mark(at) and @round.questions[at].puzzle.trap == habit)
  }

  // One reply meets a habit once at most.
  claim every later, meeting in result {
    every earlier in 0..later { result[earlier].habit != meeting.habit }
  }

  found = @round.mistakes(at)
  if found.is_empty() and @round.questions[at].puzzle.trap is some(habit) {
    return [Meeting { habit, is_slip: false }]
  }

  sure_habits(found).map(habit => Meeting { habit, is_slip: true })
}

// The habit fits a mistake in the latest new question, or in the redraw that followed it.
spec fn Drill.has_just_shown(self, habit: Habit) -> Bool {
  any at in new_one_before(@round.questions.size)..@round.replies.size { @shows(at, habit) }
}

spec fn Drill.shows(self, at: Int, habit: Habit) -> Bool {
  0 <= at < @round.replies.size
    and any wrong in mistakes(@round.questions[at].puzzle, @round.replies[at]) {
      wrong.habits.has(habit)
    }
}

// What the next new diagram has to be aimed at.
spec fn Drill.is_good_aim(self, record: Record, trap: Habit?) -> Bool {
  has_been_honest = any it in @round.questions { is_honest(it) }
  if @round.questions.size + 1 == honest_due and not has_been_honest { return trap is none }
  if any habit: Habit { @has_just_shown(habit) and @may_set(habit) } {
    return trap is some(habit) and @has_just_shown(habit)
  }

  if any habit: Habit { record.standing(habit) == :untested and @may_set(habit) } {
    return match trap {
      some(habit) => record.standing(habit) == :untested
      none => not has_been_honest
    }
  }

  true
}

spec fn Drill.may_set(self, habit: Habit) -> Bool {
  not is_set_twice(@round.questions, @round.questions.size, habit)
}

// Asks the next question, unless one is waiting or the drill is over.
pub fn Drill.advance(edit self, edit rng: Rng, level: Level, record: Record) {
  spec asked = old @round.questions.size
  spec is_due = old @round.replies.size == asked and asked < question_count
  claim @round.replies == old @round.replies and @round.kind == old @round.kind
  claim @round.questions.size == if is_due { asked + 1 } else { asked }
  claim @round.questions[..asked] == old @round.questions
  claim if is_due and not is_redraw(asked) {
    (old self).is_good_aim(record, @round.questions[asked].puzzle.trap)
  }

  if @round.is_waiting() or @round.questions.size == question_count { return }
  if @due_for_redraw(edit rng) is some(original) {
    @round.questions.push(Question {
      puzzle: @round.questions[original].puzzle.redrawn(),
      original,
    })
  } else {
    @round.questions.push(Question {
      puzzle: puzzle_for(edit rng, @round.kind, level, @next_trap(edit rng, record)),
    })
  }
}

// Questions 4, 7 and 10 are redraws, though never of the question just before. One that was missed
// is the best to ask again, and then one whose events can change sides. A toss decides between an
// honest diagram and a squeezed chain, so that ordered pairs are redrawn both near and far apart.
fn Drill.due_for_redraw(self, edit rng: Rng) -> Int? {
  proved require @round.replies.size == @round.questions.size < question_count
  claim (result is not none) == is_redraw(@round.questions.size)
  claim if result is some(at) {
    0 <= at < @round.replies.size - 1
      and not is_redraw(at)
      and every it in @round.questions { it.original != at }
  }

  if @round.replies.size % 3 != 0 { return none }
  unused = @round.answered().filter(at => {
    at < @round.latest()
      and @round.questions[at].original is none
      and not @round.questions.any(it => it.original == at)
  })

  prefers_honest = rng.below(2) == 0
  unused.min_by(at => {
    puzzle = @round.questions[at].puzzle
    (@round.is_right(at), puzzle.answer() != :concurrent, (puzzle.trap is none) != prefers_honest)
  })
}

// A habit that has just shown itself is tempted again, but no trap is set three times running.
// Some diagrams are honest, though only one while a habit is untried, so that a drill has time to
// find that habit and tempt it again.
fn Drill.next_trap(self, edit rng: Rng, record: Record) -> Habit? {
  proved require @round.replies.size == @round.questions.size < question_count
    and not is_redraw(@round.questions.size)
  claim @is_good_aim(record, result) and if result is some(habit) { @may_set(habit) }

  traps = @round.questions.filter(it => it.original is none).map(it => it.puzzle.trap)
  if @round.questions.size + 1 == honest_due and not traps.has(none) { return none }

  allowed =
    Habit.all.filter(habit => not (traps is [.., one, other] and one == habit and other == habit))
  if @suspect(record, allowed) is some(habit) { return habit }

  may_be_honest = traps[traps.size - 1] is not none
    and (not traps.has(none) or allowed.all(habit => record.standing(habit) != :untested))
  if may_be_honest and rng.below(3) == 0 { return none }
  weakest(edit rng, record, allowed)
}

// The habit that best explains the mistakes since the latest new history. If two are as good, the
// one whose trap wasn't just set is tried, to tell them apart.
fn Drill.suspect(self, record: Record, habits: [Habit]) -> Habit? {
  proved require @round.replies.size == @round.questions.size
  claim match result {
    some(habit) => habits.has(habit) and @has_just_shown(habit)
    none => every habit in habits { not @has_just_shown(habit) }
  }

  since = try @round.questions.find_last_where(it => it.original is none)
  fits = @habits_since(since)
  habits.filter(habit => fits.has(habit)).max_by(habit => {
    slips = record.recent(habit).count(is_slip => is_slip)
    (fits.count(it => it == habit), slips, @round.questions[since].puzzle.trap != habit)
  })
}

// The habits of each mistake from this reply on, with repeats.
fn Drill.habits_since(self, since: Int) -> List<Habit> {
  require since >= 0
  claim every habit: Habit {
    result.has(habit) == any at in since..@round.replies.size { @shows(at, habit) }
  }

  var habits = List<Habit>()
  for at in since..@round.replies.size { habits.extend(@habits_in(at)) }

  habits
}

fn Drill.habits_in(self, at: Int) -> List<Habit> {
  claim every habit: Habit { result.has(habit) == @shows(at, habit) }

  @round.mistakes(at).flat_map(it => it.habits)
}

// Each habit is tested once, in a drawn order, and after that the weaker ones come up more often.
fn weakest(edit rng: Rng, record: Record, habits: [Habit]) -> Habit {
  claim habits.has(result)
  claim every habit in habits {
    if record.standing(habit) == :untested { record.standing(result) == :untested }
  }

  untried = habits.filter(it => record.standing(it) == :untested)
  if not untried.is_empty() { return untried[rng.below(untried.size)] }
  weights = habits.map(habit => F64(record.standing(habit).weight))
  habits[rng.weighted(weights) else panic("every standing has a weight")]
}

// Half of the relations are asked the other way round, so that "after" is as likely as "before".
fn puzzle_for(edit rng: Rng, kind: Kind, level: Level, trap: Habit?) -> Puzzle {
  claim result.trap == trap and is_baited(result) and is_disguised(result)
  claim is_clear(result.drawing) and is_clear(result.disguise)
  claim if kind == :clocks { suits_a_clock(result) }

  puzzle = new_puzzle(edit rng, kind, level, trap)
  if kind == :relations and rng.below(2) == 0 { puzzle.swapped() } else { puzzle }
}
