// The three ways of misreading a diagram, and which of them would explain a wrong answer.
import ./chains { Chain, Verdict, find_chain, message_count, precedes, relate, steps }
import ./drawing { Drawing }
import ./history { History, Message }

pub table Habit | title: Str                  | advice: Str {
  position      | "Reading by position"       | "Left and right are the artist’s choice. Only a chain puts two events in order."
  backward      | "Following arrows backward" | "News travels one way. A sender learns nothing from the message it sends."
  indirect      | "Missing indirect chains"   | "A process passes on all that it has heard. Keep going after the first arrow."
}

pub type Answer = before | after | concurrent

// Events that are closer than this look level, so neither seems to come first.
pub const level_distance = 12

// A trail through more events than this is a poor explanation, if the picture offers an easier one.
pub const short_trail = 4

pub fn answer_of(verdict: Verdict) -> Answer {
  match verdict {
    :before(_) => :before
    :after(_) => :after
    :concurrent => :concurrent
  }
}

// This takes a history and not a drawing, so no stretching can change it.
pub fn right_answer(history: History, first: Int, second: Int) -> Answer {
  require history.has(first) and history.has(second)
  claim (result == :before) == precedes(history, first, second)
  claim (result == :after) == precedes(history, second, first)

  answer_of(relate(history, first, second))
}

// What someone would say who went by the picture alone.
pub fn picture_answer(drawing: Drawing, first: Int, second: Int) -> Answer {
  distance = drawing.places[second] - drawing.places[first]
  if distance.abs() < level_distance { return :concurrent }
  if distance > 0 { :before } else { :after }
}

// The habits that would have led to this answer. Two may fit, and a plain slip fits none.
pub fn diagnose(drawing: Drawing, first: Int, second: Int, given: Answer) -> List<Habit> {
  require drawing.history.has(first) and drawing.history.has(second)

  // Nobody is blamed for a right answer, or for trusting a picture that said something else.
  claim if given == right_answer(drawing.history, first, second) { result.is_empty() }
  claim if result.has(:position) { given == picture_answer(drawing, first, second) }

  history = drawing.history
  if given == right_answer(history, first, second) { return [] }
  if given == :concurrent {
    chain = find_chain(history, min(first, second), max(first, second)) else return []
    return if chain.size > 2 { [:indirect] } else { [] }
  }

  var habits = List<Habit>()
  if given == picture_answer(drawing, first, second) { habits.push(:position) }
  (from, to) = if given == :before { (first, second) } else { (second, first) }
  if false_trail(history, from, to) is some(trail) {
    if habits.is_empty() or trail.size <= short_trail { habits.push(:backward) }
  }

  habits
}

// The events on a route that looks like a chain, but goes against an arrow.
pub type Trail = List<Int>

// Finds the shortest route that someone might have taken from one event to another that it doesn't
// precede. That's a real chain read from its end, or else a route with one arrow reversed.
pub fn false_trail(history: History, from: Int, to: Int) -> Trail? {
  if find_chain(history, to, from) is some(chain) {
    return if message_count(history, chain) > 0 { chain.reversed() } else { none }
  }

  history.messages().filter_map(it => trail_against(history, it, from, to)).min_by(it => it.size)
}

fn trail_against(history: History, message: Message, from: Int, to: Int) -> Trail? {
  (try leg(history, from, message.receive)) + (try leg(history, message.send, to))
}

fn leg(history: History, from: Int, to: Int) -> Chain? {
  if from == to { [from] } else { find_chain(history, from, to) }
}

// The first arrow that a trail goes against.
pub fn reversed_message(history: History, trail: Trail) -> Message? {
  (receive, send) = try steps(trail).first_where(((from, to)) => history.events[from].sender == to)
  Message { send, receive }
}
