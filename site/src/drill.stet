// A drill is ten questions. Each new one is aimed at the student's habits, and three are earlier
// ones in disguise.
import random { Rng }
import ./chains { are_concurrent }
import ./habits { Answer, Habit }
import ./levels { Level }
import ./marking { Mistake, Reply, is_right_reply, mistakes, sure_habits }
import ./puzzles {
  Kind, Puzzle, is_baited, is_disguised, is_plain_around, new_puzzle, shows_true_clock,
  suits_a_clock, tempts_a_miscount,
}
import ./record { Meeting, Record }
import ./stretch { is_clear }

pub const question_count = 10

// This question is honest, if none before it was.
const honest_due = 9

// `original` is the place in the drill of the question that this one redraws.
pub data Question { puzzle: Puzzle, original: Int? = none }

pub type Drill {
  pub readonly kind: Kind,
  pub readonly questions: List<Question>,
  pub readonly replies: List<Reply>,
}
  // Only the latest question can be waiting for its reply.
  claim 1 <= @questions.size <= question_count and 0 <= @questions.size - @replies.size <= 1
  // A redraw asks about the same events of the same history as an earlier question.
  claim every at, question in @questions {
    if question.original is some(earlier) {
      0 <= earlier < at and asks_the_same(question.puzzle, @questions[earlier].puzzle)
    }
  }
  // Questions 4, 7 and 10 are the redraws. Each is the disguise of a different new question, and
  // never of the one just before.
  claim every at, question in @questions {
    (question.original is not none) == is_redraw(at)
      and if question.original is some(earlier) {
        0 <= earlier < at - 1
          and not is_redraw(earlier)
          and question.puzzle.drawing == @questions[earlier].puzzle.disguise
          and question.puzzle.disguise == @questions[earlier].puzzle.drawing
          and question.puzzle.trap is none
          and every other in 0..at { @questions[other].original != earlier }
      }
  }
  // The others are stretched as their traps say, and no trap is set three times running.
  claim every at, question in @questions {
    if not is_redraw(at) {
      is_baited(question.puzzle)
        and is_disguised(question.puzzle)
        and if question.puzzle.trap is some(habit) { not is_set_twice(@questions, at, habit) }
    }
  }
  // No question has an arrow that runs under another event, in either of its pictures.
  claim every question in @questions {
    is_clear(question.puzzle.drawing) and is_clear(question.puzzle.disguise)
  }
  // However the student replies, an honest diagram has come by question 9.
  claim if @questions.size >= 9 {
    any question in @questions { is_honest(question) }
  }
  // No diagram of two concurrent events counts as honest, however near they're drawn.
  claim every question in @questions {
    Puzzle { drawing, first, second, .. } = question.puzzle
    if is_honest(question) { not are_concurrent(drawing.history, first, second) }
  }
  // A clock that's said to have no trap can be read straight off its picture.
  claim every question in @questions {
    if @kind == :clocks and is_honest(question) {
      shows_true_clock(question.puzzle.drawing, question.puzzle.second)
    }
  }
  // One that's a trap for position catches that habit by a whole counter, and not just by a pair.
  claim every question in @questions {
    if @kind == :clocks and question.puzzle.trap == :position {
      tempts_a_miscount(question.puzzle.drawing, question.puzzle.second)
    }
  }
  // No clock's picture leaves it in doubt which events are to the left, even once it's redrawn.
  claim every question in @questions {
    if @kind == :clocks {
      is_plain_around(question.puzzle.drawing, question.puzzle.second)
        and is_plain_around(question.puzzle.disguise, question.puzzle.second)
    }
  }

spec fn is_honest(question: Question) -> Bool {
  question.original is none and question.puzzle.trap is none
}

// Places count from 0.
spec fn is_redraw(at: Int) -> Bool { at == 3 or at == 6 or at == 9 }

spec fn new_one_before(at: Int) -> Int {
  if is_redraw(at - 1) { at - 2 } else { at - 1 }
}

// The last two new questions before this place both had this trap.
spec fn is_set_twice(questions: [Question], at: Int, habit: Habit) -> Bool {
  2 <= at <= questions.size
    and questions[new_one_before(at)].puzzle.trap == habit
    and questions[new_one_before(new_one_before(at))].puzzle.trap == habit
}

spec fn asks_the_same(one: Puzzle, other: Puzzle) -> Bool {
  one.drawing.history == other.drawing.history
    and one.first == other.first
    and one.second == other.second
}

pub fn Drill.new(edit rng: Rng, kind: Kind, level: Level, record: Record) -> Drill {
  claim result.kind == kind and result.questions.size == 1 and result.replies.is_empty()

  // It opens with a trap, which is for an untried habit if there is one.
  claim result.questions[0].puzzle.trap is some(aim) and every habit: Habit {
    if record.standing(habit) == :untested { record.standing(aim) == :untested }
  }

  puzzle = puzzle_for(edit rng, kind, level, weakest(edit rng, record, Habit.all))
  Drill { kind, questions: [Question { puzzle }], replies: [] }
}

pub fn Drill.latest(self) -> Int { @questions.size - 1 }
pub fn Drill.is_waiting(self) -> Bool { @replies.size < @questions.size }
pub fn Drill.is_over(self) -> Bool { @replies.size == question_count }

pub fn Drill.mistakes(self, at: Int) -> List<Mistake> {
  mistakes(@questions[at].puzzle, @replies[at])
}

spec fn Drill.deserves_mark(self, at: Int) -> Bool {
  0 <= at < @replies.size and is_right_reply(@questions[at].puzzle, @replies[at])
}

// Some mistake in this reply fits the habit, and no other.
spec fn Drill.is_slip(self, at: Int, habit: Habit) -> Bool {
  0 <= at < @replies.size
    and any wrong in mistakes(@questions[at].puzzle, @replies[at]) { wrong.habits == [habit] }
}

pub fn Drill.is_right(self, at: Int) -> Bool {
  claim result == @deserves_mark(at)

  @mistakes(at).is_empty()
}

pub fn Drill.answered(self) -> List<Int> { List.filled_by(@replies.size, at => at) }

pub fn Drill.score(self) -> Int {
  claim result == range_list(0, @replies.size).count(at => @deserves_mark(at))

  @answered().count(at => @is_right(at))
}

// Returns what the reply shows of the student's habits. Only the first reply to a question counts.
pub fn Drill.reply(edit self, reply: Reply) -> List<Meeting> {
  claim @replies == if old @is_waiting() { old @replies + [reply] } else { old @replies }
  claim if old @is_waiting() { result == @meetings(old @latest()) } else { result.is_empty() }
  claim @questions == old @questions and @kind == old @kind

  if not @is_waiting() { return [] }
  @replies.push(reply)
  @meetings(@latest())
}

pub fn Drill.meetings(self, at: Int) -> List<Meeting> {
  // A right reply is held against no habit, and a wrong one clears none.
  claim every meeting in result { meeting.is_slip != @deserves_mark(at) }
  claim every habit: Habit {
    result.has(Meeting { habit, is_slip: true }) == @is_slip(at, habit)
      and result.has(Meeting { habit, is_slip: false })
        == (@deserves_mark(at) and @questions[at].puzzle.trap == habit)
  }

  // One reply meets a habit once at most.
  claim every later, meeting in result {
    every earlier in 0..later { result[earlier].habit != meeting.habit }
  }

  found = @mistakes(at)
  if found.is_empty() and @questions[at].puzzle.trap is some(habit) {
    return [Meeting { habit, is_slip: false }]
  }

  sure_habits(found).map(habit => Meeting { habit, is_slip: true })
}

// How many wrong replies this habit, and no other, explains.
pub fn Drill.slips(self, habit: Habit) -> Int {
  claim result == range_list(0, @replies.size).count(at => @is_slip(at, habit))

  @answered().count(at => sure_habits(@mistakes(at)).has(habit))
}

pub fn Drill.worst_habit(self) -> Habit? {
  claim match result {
    some(worst) => @slips(worst) > 0 and every habit: Habit { @slips(habit) <= @slips(worst) }
    none => every habit: Habit { @slips(habit) == 0 }
  }

  Habit.all.filter(habit => @slips(habit) > 0).max_by(habit => @slips(habit))
}

// The habit fits a mistake in the latest new question, or in the redraw that followed it.
spec fn Drill.has_just_shown(self, habit: Habit) -> Bool {
  any at in new_one_before(@questions.size)..@replies.size { @shows(at, habit) }
}

spec fn Drill.shows(self, at: Int, habit: Habit) -> Bool {
  0 <= at < @replies.size
    and any wrong in mistakes(@questions[at].puzzle, @replies[at]) { wrong.habits.has(habit) }
}

// What the next new diagram has to be aimed at.
spec fn Drill.is_good_aim(self, record: Record, trap: Habit?) -> Bool {
  has_been_honest = any it in @questions { is_honest(it) }
  if @questions.size + 1 == honest_due and not has_been_honest { return trap is none }
  if any habit: Habit { @has_just_shown(habit) and @may_set(habit) } {
    return trap is some(habit) and @has_just_shown(habit)
  }

  if any habit: Habit { record.standing(habit) == :untested and @may_set(habit) } {
    return match trap {
      some(habit) => record.standing(habit) == :untested
      none => not has_been_honest
    }
  }

  true
}

spec fn Drill.may_set(self, habit: Habit) -> Bool {
  not is_set_twice(@questions, @questions.size, habit)
}

// Asks the next question, unless one is waiting or the drill is over.
pub fn Drill.advance(edit self, edit rng: Rng, level: Level, record: Record) {
  spec asked = old @questions.size
  spec is_due = old @replies.size == asked and asked < question_count
  claim @replies == old @replies and @kind == old @kind
  claim @questions.size == if is_due { asked + 1 } else { asked }
  claim @questions[..asked] == old @questions
  claim if is_due and not is_redraw(asked) {
    (old self).is_good_aim(record, @questions[asked].puzzle.trap)
  }

  if @is_waiting() or @questions.size == question_count { return }
  if @due_for_redraw(edit rng) is some(original) {
    @questions.push(Question { puzzle: @questions[original].puzzle.redrawn(), original })
  } else {
    @questions.push(Question {
      puzzle: puzzle_for(edit rng, @kind, level, @next_trap(edit rng, record)),
    })
  }
}

// Questions 4, 7 and 10 are redraws, though never of the question just before. One that was missed
// is the best to ask again, and then one whose events can change sides. A toss decides between an
// honest diagram and a squeezed chain, so that ordered pairs are redrawn both near and far apart.
fn Drill.due_for_redraw(self, edit rng: Rng) -> Int? {
  proved require @replies.size == @questions.size < question_count
  claim (result is not none) == is_redraw(@questions.size)
  claim if result is some(at) {
    0 <= at < @replies.size - 1
      and not is_redraw(at)
      and every it in @questions { it.original != at }
  }

  if @replies.size % 3 != 0 { return none }
  unused = @answered().filter(at => {
    at < @latest()
      and @questions[at].original is none
      and not @questions.any(it => it.original == at)
  })

  prefers_honest = rng.below(2) == 0
  unused.min_by(at => {
    puzzle = @questions[at].puzzle
    (@is_right(at), puzzle.answer() != :concurrent, (puzzle.trap is none) != prefers_honest)
  })
}

// A habit that has just shown itself is tempted again, but no trap is set three times running.
// Some diagrams are honest, though only one while a habit is untried, so that a drill has time to
// find that habit and tempt it again.
fn Drill.next_trap(self, edit rng: Rng, record: Record) -> Habit? {
  proved require @replies.size == @questions.size < question_count
    and not is_redraw(@questions.size)
  claim @is_good_aim(record, result) and if result is some(habit) { @may_set(habit) }

  traps = @questions.filter(it => it.original is none).map(it => it.puzzle.trap)
  if @questions.size + 1 == honest_due and not traps.has(none) { return none }

  allowed =
    Habit.all.filter(habit => not (traps is [.., one, other] and one == habit and other == habit))
  if @suspect(record, allowed) is some(habit) { return habit }

  may_be_honest = traps[traps.size - 1] is not none
    and (not traps.has(none) or allowed.all(habit => record.standing(habit) != :untested))
  if may_be_honest and rng.below(3) == 0 { return none }
  weakest(edit rng, record, allowed)
}

// The habit that best explains the mistakes since the latest new history. If two are as good, the
// one whose trap wasn't just set is tried, to tell them apart.
fn Drill.suspect(self, record: Record, habits: [Habit]) -> Habit? {
  proved require @replies.size == @questions.size
  claim match result {
    some(habit) => habits.has(habit) and @has_just_shown(habit)
    none => every habit in habits { not @has_just_shown(habit) }
  }

  since = try @questions.find_last_where(it => it.original is none)
  fits = @habits_since(since)
  habits.filter(habit => fits.has(habit)).max_by(habit => {
    slips = record.recent(habit).count(is_slip => is_slip)
    (fits.count(it => it == habit), slips, @questions[since].puzzle.trap != habit)
  })
}

// The habits of each mistake from this reply on, with repeats.
fn Drill.habits_since(self, since: Int) -> List<Habit> {
  require since >= 0
  claim every habit: Habit {
    result.has(habit) == any at in since..@replies.size { @shows(at, habit) }
  }

  var habits = List<Habit>()
  for at in since..@replies.size { habits.extend(@habits_in(at)) }

  habits
}

fn Drill.habits_in(self, at: Int) -> List<Habit> {
  claim every habit: Habit { result.has(habit) == @shows(at, habit) }

  @mistakes(at).flat_map(it => it.habits)
}

// Each habit is tested once, in a drawn order, and after that the weaker ones come up more often.
fn weakest(edit rng: Rng, record: Record, habits: [Habit]) -> Habit {
  claim habits.has(result)
  claim every habit in habits {
    if record.standing(habit) == :untested { record.standing(result) == :untested }
  }

  untried = habits.filter(it => record.standing(it) == :untested)
  if not untried.is_empty() { return untried[rng.below(untried.size)] }
  weights = habits.map(habit => F64(record.standing(habit).weight))
  habits[rng.weighted(weights) else panic("every standing has a weight")]
}

// Half of the relations are asked the other way round, so that "after" is as likely as "before".
fn puzzle_for(edit rng: Rng, kind: Kind, level: Level, trap: Habit?) -> Puzzle {
  claim result.trap == trap and is_baited(result) and is_disguised(result)
  claim is_clear(result.drawing) and is_clear(result.disguise)
  claim if kind == :clocks { suits_a_clock(result) }

  puzzle = new_puzzle(edit rng, kind, level, trap)
  if kind == :relations and rng.below(2) == 0 { puzzle.swapped() } else { puzzle }
}

// How the replies to a question and to its redraw compare.
pub table Change | headline: Str {
  steady         | "The picture didn’t move you"
  mended         | "You got it the second time"
  stuck          | "The same mistake, in another picture"
  swayed         | "Your answer changed, but only the picture had"
}

pub fn Drill.change(self, original: Int, redraw: Int) -> Change {
  claim match result {
    :steady => @deserves_mark(original) and @deserves_mark(redraw)
    :mended => not @deserves_mark(original) and @deserves_mark(redraw)
    :stuck => not @deserves_mark(redraw) and @replies[original] == @replies[redraw]
    :swayed => not @deserves_mark(redraw) and @replies[original] != @replies[redraw]
  }

  if @is_right(redraw) {
    return if @is_right(original) { :steady } else { :mended }
  }

  if @replies[original] == @replies[redraw] { :stuck } else { :swayed }
}
