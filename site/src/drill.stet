// A drill is ten questions. Each new one is aimed at the student's habits, and three are earlier
// ones in disguise.
import random { Rng }
import ./chains { are_concurrent }
import ./clutter { is_clear }
import ./habits { Answer, Habit }
import ./levels { Level }
import ./marking { Reply, mistakes, sure_habits }
import ./puzzles {
  Kind, Puzzle, Role, is_baited, is_disguised, is_plain_around, new_puzzle, shows_true_clock,
  suits_a_clock, tempts_a_miscount,
}
import ./record { Meeting, Record }
import ./round { Exercise, Format, Round, asks_the_same }

const question_count = Format.drill.size

// This question is honest, if none before it was.
const honest_due = 9

pub type Drill { pub readonly round: Round }
  claim @round.format == :drill
  // Only the latest question can be waiting for its reply.
  claim 1 <= @round.questions.size <= question_count
    and 0 <= @round.questions.size - @round.replies.size <= 1
  // A redraw asks about the same events of the same history as an earlier question.
  claim every at, question in @round.questions {
    if question.role is :redraw(earlier) {
      0 <= earlier < at and asks_the_same(question, @round.questions[earlier])
    }
  }
  // Questions 4, 7 and 10 are the redraws. Each is the disguise of a different new question, and
  // never of the one just before.
  claim every at, question in @round.questions {
    (question.role is :redraw(_)) == is_redraw(at)
      and if question.role is :redraw(earlier) {
        0 <= earlier < at - 1
          and not is_redraw(earlier)
          and question.drawing == @round.questions[earlier].disguise
          and question.disguise == @round.questions[earlier].drawing
          and every other in 0..at { @round.questions[other].role != :redraw(earlier) }
      }
  }
  // The others are traps or honest, and are stretched as their roles say. No trap is set three
  // times running.
  claim every at, question in @round.questions {
    if not is_redraw(at) {
      is_baited(question)
        and is_disguised(question)
        and if question.role is :trap(habit) { not is_set_twice(@round.questions, at, habit) }
    }
  }
  // No question has an arrow that runs under another event, in either of its pictures.
  claim every question in @round.questions {
    is_clear(question.drawing) and is_clear(question.disguise)
  }
  // However the student replies, an honest diagram has come by question 9.
  claim if @round.questions.size >= 9 {
    any question in @round.questions { question.role == :honest }
  }
  // No diagram of two concurrent events counts as honest, however near they're drawn.
  claim every question in @round.questions {
    Puzzle { drawing, first, second, .. } = question
    if question.role == :honest { not are_concurrent(drawing.history, first, second) }
  }
  // A clock that's said to have no trap can be read straight off its picture.
  claim every question in @round.questions {
    if @round.kind == :clocks and question.role == :honest {
      shows_true_clock(question.drawing, question.second)
    }
  }
  // One that's a trap for position catches that habit by a whole counter, and not just by a pair.
  claim every question in @round.questions {
    if @round.kind == :clocks and question.role == :trap(:position) {
      tempts_a_miscount(question.drawing, question.second)
    }
  }
  // No clock's picture leaves it in doubt which events are to the left, even once it's redrawn.
  claim every question in @round.questions {
    if @round.kind == :clocks {
      is_plain_around(question.drawing, question.second)
        and is_plain_around(question.disguise, question.second)
    }
  }

pub Drill is Exercise {
  fn so_far(self) -> read Round { @round }
}

// Places count from 0.
spec fn is_redraw(at: Int) -> Bool { at == 3 or at == 6 or at == 9 }

spec fn new_one_before(at: Int) -> Int {
  if is_redraw(at - 1) { at - 2 } else { at - 1 }
}

// The last two new questions before this place both had this trap.
spec fn is_set_twice(questions: [Puzzle], at: Int, habit: Habit) -> Bool {
  2 <= at <= questions.size
    and questions[new_one_before(at)].role == :trap(habit)
    and questions[new_one_before(new_one_before(at))].role == :trap(habit)
}

pub fn Drill.new(edit rng: Rng, kind: Kind, level: Level, record: Record) -> Drill {
  claim result.round.kind == kind
    and result.round.questions.size == 1
    and result.round.replies.is_empty()

  // It opens with a trap, which is for an untried habit if there is one.
  claim result.round.questions[0].role is :trap(aim) and every habit: Habit {
    if record.standing(habit) == :untested { record.standing(aim) == :untested }
  }

  puzzle = puzzle_for(edit rng, kind, level, :trap(weakest(edit rng, record, Habit.all)))
  Drill { round: Round { format: :drill, kind, questions: [puzzle] } }
}

// Returns what the reply shows of the student's habits. Only the first reply to a question counts.
pub fn Drill.reply(edit self, reply: Reply) -> List<Meeting> {
  claim @round.replies
    == if old @round.is_waiting() { old @round.replies + [reply] } else { old @round.replies }
  claim if old @round.is_waiting() {
    result == @meetings(old @round.latest())
  } else {
    result.is_empty()
  }

  claim @round.questions == old @round.questions and @round.kind == old @round.kind

  if not @round.is_waiting() { return [] }
  @round.replies.push(reply)
  @meetings(@round.latest())
}

pub fn Drill.meetings(self, at: Int) -> List<Meeting> {
  // A right reply is held against no habit, and a wrong one clears none.
  claim every meeting in result { meeting.is_slip != @round.deserves_mark(at) }
  claim every habit: Habit {
    result.has(Meeting { habit, is_slip: true }) == @round.is_slip(at, habit)
      and result.has(Meeting { habit, is_slip: false })
        == (@round.deserves_mark(at) and @round.questions[at].role == :trap(habit))
  }

  // One reply meets a habit once at most.
  claim every later, meeting in result {
    every earlier in 0..later { result[earlier].habit != meeting.habit }
  }

  found = @round.mistakes(at)
  if found.is_empty() and @round.questions[at].role is :trap(habit) {
    return [Meeting { habit, is_slip: false }]
  }

  sure_habits(found).map(habit => Meeting { habit, is_slip: true })
}

// The habit fits a mistake in the latest new question, or in the redraw that followed it.
spec fn Drill.has_just_shown(self, habit: Habit) -> Bool {
  any at in new_one_before(@round.questions.size)..@round.replies.size { @shows(at, habit) }
}

spec fn Drill.shows(self, at: Int, habit: Habit) -> Bool {
  0 <= at < @round.replies.size
    and any wrong in mistakes(@round.questions[at], @round.replies[at]) { wrong.habits.has(habit) }
}

// What the next new diagram has to be aimed at.
spec fn Drill.is_good_aim(self, record: Record, role: Role) -> Bool {
  has_been_honest = any it in @round.questions { it.role == :honest }
  if @round.questions.size + 1 == honest_due and not has_been_honest { return role == :honest }
  if any habit: Habit { @has_just_shown(habit) and @may_set(habit) } {
    return role is :trap(habit) and @has_just_shown(habit)
  }

  if any habit: Habit { record.standing(habit) == :untested and @may_set(habit) } {
    return match role {
      :trap(habit) => record.standing(habit) == :untested
      :honest => not has_been_honest
      :plain | :redraw(_) => false
    }
  }

  true
}

spec fn Drill.may_set(self, habit: Habit) -> Bool {
  not is_set_twice(@round.questions, @round.questions.size, habit)
}

// Asks the next question, unless one is waiting or the drill is over.
pub fn Drill.advance(edit self, edit rng: Rng, level: Level, record: Record) {
  spec asked = old @round.questions.size
  spec is_due = old @round.replies.size == asked and asked < question_count
  claim @round.replies == old @round.replies and @round.kind == old @round.kind
  claim @round.questions.size == if is_due { asked + 1 } else { asked }
  claim @round.questions[..asked] == old @round.questions
  claim if is_due and not is_redraw(asked) {
    (old self).is_good_aim(record, @round.questions[asked].role)
  }

  if @round.is_waiting() or @round.questions.size == question_count { return }
  if @due_for_redraw(edit rng) is some(original) {
    @round.questions.push(@round.questions[original].redrawn(original))
  } else {
    @round.questions.push(puzzle_for(edit rng, @round.kind, level, @next_role(edit rng, record)))
  }
}

// Questions 4, 7 and 10 are redraws, though never of the question just before. One that was missed
// is the best to ask again, and then one whose events can change sides. A toss decides between an
// honest diagram and a squeezed chain, so that ordered pairs are redrawn both near and far apart.
fn Drill.due_for_redraw(self, edit rng: Rng) -> Int? {
  proved require @round.replies.size == @round.questions.size < question_count
  claim (result is not none) == is_redraw(@round.questions.size)
  claim if result is some(at) {
    0 <= at < @round.replies.size - 1
      and not is_redraw(at)
      and every it in @round.questions { it.role != :redraw(at) }
  }

  if @round.replies.size % 3 != 0 { return none }
  unused = @round.answered().filter(at => {
    at < @round.latest()
      and @round.questions[at].role is not :redraw(_)
      and not @round.questions.any(it => it.role == :redraw(at))
  })

  prefers_honest = rng.below(2) == 0
  unused.min_by(at => {
    puzzle = @round.questions[at]
    (
      @round.is_right(at),
      puzzle.answer() != :concurrent,
      (puzzle.role == :honest) != prefers_honest,
    )
  })
}

// A habit that has just shown itself is tempted again, but no trap is set three times running.
// Some diagrams are honest, though only one while a habit is untried, so that a drill has time to
// find that habit and tempt it again.
fn Drill.next_role(self, edit rng: Rng, record: Record) -> Role {
  proved require @round.replies.size == @round.questions.size < question_count
    and not is_redraw(@round.questions.size)
  claim @is_good_aim(record, result) and if result is :trap(habit) { @may_set(habit) }

  roles = @round.questions.filter(it => it.role is not :redraw(_)).map(it => it.role)
  if @round.questions.size + 1 == honest_due and not roles.has(:honest) { return :honest }

  allowed = Habit.all.filter(habit => {
    not (roles is [.., one, other] and one == :trap(habit) and other == :trap(habit))
  })

  if @suspect(record, allowed) is some(habit) { return :trap(habit) }

  may_be_honest = roles[roles.size - 1] != :honest
    and (not roles.has(:honest) or allowed.all(habit => record.standing(habit) != :untested))
  if may_be_honest and rng.below(3) == 0 { return :honest }
  :trap(weakest(edit rng, record, allowed))
}

// The habit that best explains the mistakes since the latest new history. If two are as good, the
// one whose trap wasn't just set is tried, to tell them apart.
fn Drill.suspect(self, record: Record, habits: [Habit]) -> Habit? {
  proved require @round.replies.size == @round.questions.size
  claim match result {
    some(habit) => habits.has(habit) and @has_just_shown(habit)
    none => every habit in habits { not @has_just_shown(habit) }
  }

  since = try @round.questions.find_last_where(it => it.role is not :redraw(_))
  fits = @habits_since(since)
  habits.filter(habit => fits.has(habit)).max_by(habit => {
    slips = record.recent(habit).count(is_slip => is_slip)
    (fits.count(it => it == habit), slips, @round.questions[since].role != :trap(habit))
  })
}

// The habits of each mistake from this reply on, with repeats.
fn Drill.habits_since(self, since: Int) -> List<Habit> {
  require since >= 0
  claim every habit: Habit {
    result.has(habit) == any at in since..@round.replies.size { @shows(at, habit) }
  }

  var habits = List<Habit>()
  for at in since..@round.replies.size { habits.extend(@habits_in(at)) }

  habits
}

fn Drill.habits_in(self, at: Int) -> List<Habit> {
  claim every habit: Habit { result.has(habit) == @shows(at, habit) }

  @round.mistakes(at).flat_map(it => it.habits)
}

// Each habit is tested once, in a drawn order, and after that the weaker ones come up more often.
fn weakest(edit rng: Rng, record: Record, habits: [Habit]) -> Habit {
  claim habits.has(result)
  claim every habit in habits {
    if record.standing(habit) == :untested { record.standing(result) == :untested }
  }

  untried = habits.filter(it => record.standing(it) == :untested)
  if not untried.is_empty() { return untried[rng.below(untried.size)] }
  weights = habits.map(habit => F64(record.standing(habit).weight))
  habits[rng.weighted(weights) else panic("every standing has a weight")]
}

// Half of the relations are asked the other way round, so that "after" is as likely as "before".
fn puzzle_for(edit rng: Rng, kind: Kind, level: Level, role: Role) -> Puzzle {
  claim result.role == role and is_baited(result) and is_disguised(result)
  claim is_clear(result.drawing) and is_clear(result.disguise)
  claim if kind == :clocks { suits_a_clock(result) }

  puzzle = new_puzzle(edit rng, kind, level, role)
  if kind == :relations and rng.below(2) == 0 { puzzle.swapped() } else { puzzle }
}
