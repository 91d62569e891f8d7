// Marks a reply. A wrong counter in a clock is a wrong belief about two events, so both kinds of
// question are diagnosed in the same way.
import ./clocks { Clock, clock_is_unique, clock_text, clocks, is_clock_of }
import ./drawing { Drawing }
import ./habits { Answer, Habit, Trail, diagnose, false_trail, fits, is_true, picture_answer }
import ./history { History }
import ./puzzles { Puzzle }

// A puzzle asks how its first event stands to its second, or else for the second's clock.
pub type Reply = relation(Answer) | clock(Clock)

// A right reply is one that the chains bear out. This leans on none of the code that marks it.
pub spec fn is_right_reply(puzzle: Puzzle, reply: Reply) -> Bool {
  match reply {
    :relation(given) => is_true(puzzle.drawing.history, puzzle.first, puzzle.second, given)
    :clock(given) => is_clock_of(puzzle.drawing.history, given, puzzle.second)
  }
}

pub fn reply_text(puzzle: Puzzle, reply: Reply) -> Text {
  history = puzzle.drawing.history
  match reply {
    :relation(:concurrent) => "concurrent"
    :relation(order) => "{history.name(puzzle.first)} {order.name} {history.name(puzzle.second)}"
    :clock(clock) => clock_text(clock)
  }
}

// The student took the first event to stand to the second as `given` says, and it doesn't.
pub data Mistake { first: Int, second: Int, given: Answer, habits: List<Habit> }

// The event that the student put first, and the one that they put second.
pub fn Mistake.believed_order(self) -> (Int, Int) {
  if @given == :after { (@second, @first) } else { (@first, @second) }
}

// The route that the student seems to have taken, if they followed an arrow backward.
pub fn Mistake.trail(self, history: History) -> Trail? {
  if not @habits.has(:backward) { return none }
  (from, to) = @believed_order()
  false_trail(history, from, to)
}

// The belief is false, and is blamed on just the habits that fit it, though a clock may be let off
// position. An event that's left out of its own clock is written as concurrent with itself.
spec fn is_fair(drawing: Drawing, mistake: Mistake) -> Bool {
  Mistake { first, second, given, habits } = mistake
  drawing.history.has(first)
    and drawing.history.has(second)
    and (not is_true(drawing.history, first, second, given)
      or (first == second and given == :concurrent))
    and every habit in habits { fits(habit, drawing, first, second, given) }
    and every habit: Habit {
      if habit != :position and fits(habit, drawing, first, second, given) { habits.has(habit) }
    }
}

pub fn mistakes(puzzle: Puzzle, reply: Reply) -> List<Mistake> {
  claim result.is_empty() == is_right_reply(puzzle, reply)
  claim every found in result {
    found.second == puzzle.second and is_fair(puzzle.drawing, found)
  }

  // A wrong relation is one mistake, with all the habits that fit.
  claim if reply is :relation(given) and not result.is_empty() {
    result is [found]
      and found.first == puzzle.first
      and found.given == given
      and every habit: Habit {
        found.habits.has(habit) == fits(habit, puzzle.drawing, puzzle.first, puzzle.second, given)
      }
  }

  match reply {
    :relation(given) if given == puzzle.answer() => []
    :relation(given) => [mistake(puzzle, puzzle.first, given)]
    :clock(given) => miscounts(puzzle, given)
  }
}

// A counter that's too high takes in an event that doesn't precede, and one that's too low leaves
// out an event that does.
fn miscounts(puzzle: Puzzle, given: [Int]) -> List<Mistake> {
  require is_possible_clock(puzzle.drawing.history, given)
  claim result.is_empty() == is_clock_of(puzzle.drawing.history, given, puzzle.second)
  claim every wrong in result {
    wrong.second == puzzle.second and is_fair(puzzle.drawing, wrong)
  }

  history = puzzle.drawing.history
  right = clocks(history)[puzzle.second]
  prove if is_clock_of(history, given, puzzle.second) { given == right } by {
    clock_is_unique(history, puzzle.second, given, right)
  }

  var found = List<Mistake>()
  for process, counter in given {
    invariant found.is_empty() == (given[..process] == right[..process])

    if counter == right[process] { continue }
    event = history.lane(process)[max(counter, right[process]) - 1]
    var wrong = mistake(puzzle, event, if counter > right[process] { :before } else { :concurrent })

    // Someone who went by the picture would have counted all that's to the left.
    if counter != count_to_the_left(puzzle, process) { wrong.habits.retain(it => it != :position) }
    found.push(wrong)
  }

  found
}

fn count_to_the_left(puzzle: Puzzle, process: Int) -> Int {
  lane = puzzle.drawing.history.lane(process)
  lane.count(event => picture_answer(puzzle.drawing, event, puzzle.second) == :before)
}

fn mistake(puzzle: Puzzle, first: Int, given: Answer) -> Mistake {
  Mistake {
    first,
    second: puzzle.second,
    given,
    habits: diagnose(puzzle.drawing, first, puzzle.second, given),
  }
}

// Whether there's a counter for each process, and each counts events that exist.
pub fn is_possible_clock(history: History, clock: [Int]) -> Bool {
  clock.size == history.process_count
    and every process, counter in clock { 0 <= counter <= history.lane(process).size }
}

// The habits that some mistake fits, with no other habit to share the blame.
pub fn sure_habits(found: [Mistake]) -> List<Habit> {
  claim every habit: Habit {
    result.has(habit) == any wrong in found { wrong.habits == [habit] }
  }

  claim every at, habit in result {
    every earlier in 0..at { result[earlier] != habit }
  }

  Habit.all.filter(habit => found.any(it => it.habits == [habit]))
}
