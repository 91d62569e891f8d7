// The three ways of misreading a diagram, and which of them would explain a wrong answer.
import ./chains { Chain, Verdict, are_concurrent, find_chain, precedes, relate, steps }
import ./drawing { Drawing }
import ./history { History, Message }

pub table Habit | title: Str                  | advice: Str {
  position      | "Reading by position"       | "Left and right are the artist’s choice. Only a chain puts two events in order."
  backward      | "Following arrows backward" | "News travels one way. A sender learns nothing from the message it sends."
  indirect      | "Missing indirect chains"   | "A process passes on all that it has heard. Keep going after the first arrow."
}

pub type Answer = before | after | concurrent

// Events that are closer than this look level, so neither seems to come first.
pub const level_distance = 12

// A trail through more events than this is a poor explanation, if the picture offers an easier one.
pub const short_trail = 4

// What it means for an answer to be right. The claims on marking all come down to this.
pub spec fn is_true(history: History, first: Int, second: Int, answer: Answer) -> Bool {
  match answer {
    :before => precedes(history, first, second)
    :after => precedes(history, second, first)
    :concurrent => are_concurrent(history, first, second)
  }
}

pub fn answer_of(verdict: Verdict) -> Answer {
  match verdict {
    :before(_) => :before
    :after(_) => :after
    :concurrent => :concurrent
  }
}

// This takes a history and not a drawing, so no stretching can change it.
pub fn right_answer(history: History, first: Int, second: Int) -> Answer {
  require history.has(first) and history.has(second)
  claim (result == :before) == precedes(history, first, second)
  claim (result == :after) == precedes(history, second, first)

  answer_of(relate(history, first, second))
}

pub spec fn looks_earlier(drawing: Drawing, one: Int, other: Int) -> Bool {
  drawing.places[one] + level_distance <= drawing.places[other]
}

// What someone would say who went by the picture alone.
pub fn picture_answer(drawing: Drawing, first: Int, second: Int) -> Answer {
  claim (result == :before) == looks_earlier(drawing, first, second)
  claim (result == :after) == looks_earlier(drawing, second, first)

  distance = drawing.places[second] - drawing.places[first]
  if distance.abs() < level_distance { return :concurrent }
  if distance > 0 { :before } else { :after }
}

// The table of habits in README.md.
pub spec fn fits(habit: Habit, drawing: Drawing, first: Int, second: Int, given: Answer) -> Bool {
  history = drawing.history
  (from, to) = if given == :after { (second, first) } else { (first, second) }
  not is_true(history, first, second, given) and match habit {
    :position => given != :concurrent and looks_earlier(drawing, from, to)
    :backward => given != :concurrent
      and false_trail(history, from, to) is some(trail)
      and (trail.size <= short_trail or not looks_earlier(drawing, from, to))
    :indirect =>
      given == :concurrent and not history.is_step(from, to) and not history.is_step(to, from)
  }
}

// The habits that would have led to this answer. Two may fit, and a plain slip fits none.
pub fn diagnose(drawing: Drawing, first: Int, second: Int, given: Answer) -> List<Habit> {
  require drawing.history.has(first) and drawing.history.has(second)

  // Nobody is blamed for a right answer, or for trusting a picture that said something else.
  claim if is_true(drawing.history, first, second, given) { result.is_empty() }
  claim if result.has(:position) { given == picture_answer(drawing, first, second) }

  // A wrong answer gets each habit that fits it, once, and no other.
  claim every habit: Habit {
    result.has(habit) == fits(habit, drawing, first, second, given)
  }

  claim result.size <= 1 or result == [:position, :backward]

  history = drawing.history
  if given == right_answer(history, first, second) { return [] }
  if given == :concurrent {
    return if history.is_step(min(first, second), max(first, second)) { [] } else { [:indirect] }
  }

  var habits = List<Habit>()
  if given == picture_answer(drawing, first, second) { habits.push(:position) }
  (from, to) = if given == :before { (first, second) } else { (second, first) }
  if false_trail(history, from, to) is some(trail) {
    if habits.is_empty() or trail.size <= short_trail { habits.push(:backward) }
  }

  habits
}

// The events on a route that looks like a chain, but goes against an arrow.
pub type Trail = List<Int>

spec fn reaches(history: History, from: Int, to: Int) -> Bool {
  from == to or precedes(history, from, to)
}

// Someone who took an arrow the wrong way could get from one event to the other.
spec fn has_false_trail(history: History, from: Int, to: Int) -> Bool {
  if precedes(history, to, from) { return history.process(from) != history.process(to) }
  any arrow in history.messages() {
    reaches(history, from, arrow.receive) and reaches(history, arrow.send, to)
  }
}

// It keeps to the diagram's lines, and goes against at least one arrow.
spec fn is_false_trail(history: History, trail: [Int], from: Int, to: Int) -> Bool {
  trail.size >= 2
    and trail[0] == from
    and trail[trail.size - 1] == to
    and every at in 1..trail.size {
      history.is_step(trail[at - 1], trail[at]) or history.is_step(trail[at], trail[at - 1])
    }
    and any at in 1..trail.size { history.is_crossing(trail[at], trail[at - 1]) }
}

// Finds the shortest route that someone might have taken from one event to another that it doesn't
// precede. That's a real chain read from its end, or else a route with one arrow reversed.
pub fn false_trail(history: History, from: Int, to: Int) -> Trail? {
  require history.has(from) and history.has(to)
  claim (result is not none) == has_false_trail(history, from, to)
  claim if result is some(trail) { is_false_trail(history, trail, from, to) }

  if find_chain(history, to, from) is some(chain) {
    return if history.process(from) != history.process(to) { chain.reversed() } else { none }
  }

  history.messages().filter_map(it => trail_against(history, it, from, to)).min_by(it => it.size)
}

fn trail_against(history: History, message: Message, from: Int, to: Int) -> Trail? {
  require history.is_step(message.send, message.receive)
    and history.process(message.send) != history.process(message.receive)
  claim (result is not none)
    == (reaches(history, from, message.receive) and reaches(history, message.send, to))
  claim if result is some(trail) { is_false_trail(history, trail, from, to) }

  (try leg(history, from, message.receive)) + (try leg(history, message.send, to))
}

fn leg(history: History, from: Int, to: Int) -> Chain? {
  if from == to { [from] } else { find_chain(history, from, to) }
}

// The first arrow that a trail goes against.
pub fn reversed_message(history: History, trail: Trail) -> Message? {
  (receive, send) = try steps(trail).first_where(((from, to)) => history.events[from].sender == to)
  Message { send, receive }
}
