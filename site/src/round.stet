// The questions that have been asked so far, the replies to them, and what those add up to.
import ./habits { Habit }
import ./marking { Mistake, Reply, is_right_reply, mistakes, sure_habits }
import ./puzzles { Kind, Puzzle }

pub table Format | size: Int {
  drill          | 10
  quiz           | 8
}

pub data Round { format: Format, kind: Kind, questions: List<Puzzle>, replies: List<Reply> = [] }

// What a student sits: a drill or a quiz. Each asks its round a question at a time.
pub trait Exercise: Copy + Owned { so_far(self) -> read Round uses nothing }

pub spec fn asks_the_same(one: Puzzle, other: Puzzle) -> Bool {
  one.drawing.history == other.drawing.history
    and one.first == other.first
    and one.second == other.second
}

pub fn Round.latest(self) -> Int { @questions.size - 1 }
pub fn Round.is_waiting(self) -> Bool { @replies.size < @questions.size }
pub fn Round.is_over(self) -> Bool { @replies.size == @format.size }

pub fn Round.mistakes(self, at: Int) -> List<Mistake> { mistakes(@questions[at], @replies[at]) }

pub spec fn Round.deserves_mark(self, at: Int) -> Bool {
  0 <= at < @replies.size and is_right_reply(@questions[at], @replies[at])
}

// Some mistake in this reply fits the habit, and no other.
pub spec fn Round.is_slip(self, at: Int, habit: Habit) -> Bool {
  0 <= at < @replies.size
    and any wrong in mistakes(@questions[at], @replies[at]) { wrong.habits == [habit] }
}

pub fn Round.is_right(self, at: Int) -> Bool {
  claim result == @deserves_mark(at)

  @mistakes(at).is_empty()
}

pub fn Round.answered(self) -> List<Int> { List.filled_by(@replies.size, at => at) }

pub fn Round.score(self) -> Int {
  claim result == range_list(0, @replies.size).count(at => @deserves_mark(at))

  @answered().count(at => @is_right(at))
}

// How many wrong replies this habit, and no other, explains.
pub fn Round.slips(self, habit: Habit) -> Int {
  claim result == range_list(0, @replies.size).count(at => @is_slip(at, habit))

  @answered().count(at => sure_habits(@mistakes(at)).has(habit))
}

pub fn Round.worst_habit(self) -> Habit? {
  claim match result {
    some(worst) => @slips(worst) > 0 and every habit: Habit { @slips(habit) <= @slips(worst) }
    none => every habit: Habit { @slips(habit) == 0 }
  }

  Habit.all.filter(habit => @slips(habit) > 0).max_by(habit => @slips(habit))
}

// How the replies to a question and to its redraw compare.
pub table Change | headline: Str {
  steady         | "The picture didn’t move you"
  mended         | "You got it the second time"
  stuck          | "The same mistake, in another picture"
  swayed         | "Your answer changed, but only the picture had"
}

pub fn Round.change(self, original: Int, redraw: Int) -> Change {
  claim match result {
    :steady => @deserves_mark(original) and @deserves_mark(redraw)
    :mended => not @deserves_mark(original) and @deserves_mark(redraw)
    :stuck => not @deserves_mark(redraw) and @replies[original] == @replies[redraw]
    :swayed => not @deserves_mark(redraw) and @replies[original] != @replies[redraw]
  }

  if @is_right(redraw) {
    return if @is_right(original) { :steady } else { :mended }
  }

  if @replies[original] == @replies[redraw] { :stuck } else { :swayed }
}
