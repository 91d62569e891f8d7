// A puzzle is a drawing and two of its events. Most are stretched so that one habit gives the wrong
// answer.
import random { Rng }
import ./chains { are_concurrent, chains_to, concurrent_with, find_chain, message_count, precedes }
import ./clutter { is_clear }
import ./drawing { Drawing, causes_are_to_the_left, lane_gap, message_gap, width }
import ./habits {
  Answer, Habit, diagnose, false_trail, fits, is_true, looks_earlier, picture_answer,
  reversed_message, right_answer, short_trail,
}
import ./history { History, Message }
import ./layout { posed }
import ./levels { Level, random_history }
import ./stretch { clear_stretch, differs, visible_change }

// What's asked: how a puzzle's two events stand, or the second one's clock.
pub type Kind = relations | clocks

// Why a puzzle is asked, and so what its picture promises.
pub type Role =
  // The picture tempts this habit into a wrong answer.
  | trap(Habit)
  // The picture tells the truth. A drill has these so that distrusting every picture is no way to
  // pass.
  | honest
  // The picture promises nothing. A quiz has these where it sets no trap.
  | plain
  // The question at this place in the round is asked again, in its disguise.
  | redraw(original: Int)

// `disguise` is kept back, for when the same question is asked again.
pub data Puzzle { drawing: Drawing, disguise: Drawing, first: Int, second: Int, role: Role }
  where disguise.history == drawing.history
    and drawing.history.has(first)
    and drawing.history.has(second)

// Two events that are this far apart clearly seem to be in order.
const clear_distance = 400

// A trap for position draws its two events at least this far apart.
const least_distance = width / 10

// A chain that's no longer than this looks squeezed.
const squeezed_distance = 300

// An arrow that runs no further right than this looks steep.
const steep_run = 150

// This answer is wrong, and fits this habit and no other.
spec fn tempts(drawing: Drawing, first: Int, second: Int, given: Answer, habit: Habit) -> Bool {
  every other: Habit {
    fits(other, drawing, first, second, given) == (other == habit)
  }
}

// It's a trap or it's honest, and its picture is as that role says, whichever event is named first.
pub spec fn is_baited(puzzle: Puzzle) -> Bool {
  is_baited_in_order(puzzle.drawing, puzzle.first, puzzle.second, puzzle.role)
    or is_baited_in_order(puzzle.drawing, puzzle.second, puzzle.first, puzzle.role)
}

spec fn is_baited_in_order(drawing: Drawing, one: Int, other: Int, role: Role) -> Bool {
  history = drawing.history
  distance = drawing.places[other] - drawing.places[one]
  match role {
    :honest => precedes(history, one, other) and distance >= clear_distance
    :trap(:position) => are_concurrent(history, one, other)
      and distance >= least_distance
      and tempts(drawing, one, other, :before, :position)
    :trap(:backward) => are_concurrent(history, one, other)
      and distance == 0
      and tempts(drawing, one, other, :before, :backward)
    :trap(:indirect) => precedes(history, one, other)
      and distance <= squeezed_distance
      and tempts(drawing, one, other, :concurrent, :indirect)
    :plain | :redraw(_) => false
  }
}

// A clock is about every event, so its picture only tells the truth if just the causes are on the
// left, and all the others are on the right.
pub spec fn shows_true_clock(drawing: Drawing, event: Int) -> Bool {
  every other in 0..drawing.history.size() {
    if other != event {
      if precedes(drawing.history, other, event) {
        looks_earlier(drawing, other, event)
      } else {
        looks_earlier(drawing, event, other)
      }
    }
  }
}

// Counting all that's to the left gives a wrong counter that only position explains. A counter is
// judged by the last event that it takes in.
pub spec fn tempts_a_miscount(drawing: Drawing, event: Int) -> Bool {
  history = drawing.history
  any last in 0..history.size() {
    tempts(drawing, last, event, :before, :position) and every later in last + 1..history.size() {
      if history.process(later) == history.process(last) {
        not looks_earlier(drawing, later, event)
      }
    }
  }
}

// Nothing is nearly level with this event, so everyone sees the same events to its left. A cause
// can come as close as `message_gap`, and nothing else comes closer unless it's exactly level.
pub fn is_plain_around(drawing: Drawing, event: Int) -> Bool {
  drawing.places.all(place => {
    place == drawing.places[event] or (place - drawing.places[event]).abs() >= message_gap
  })
}

// What a puzzle needs besides its bait, if it's to ask for a clock.
pub spec fn suits_a_clock(puzzle: Puzzle) -> Bool {
  Puzzle { drawing, disguise, second, role, .. } = puzzle
  is_plain_around(drawing, second)
    and is_plain_around(disguise, second)
    and (if role == :honest { shows_true_clock(drawing, second) })
    and (if role == :trap(:position) {
      puzzle.distance() >= clear_distance and tempts_a_miscount(drawing, second)
    })
}

// The disguise looks different, and if the events are concurrent it suggests a new order.
pub spec fn is_disguised(puzzle: Puzzle) -> Bool {
  Puzzle { drawing, disguise, first, second, .. } = puzzle
  before = drawing.places[second] - drawing.places[first]
  after = disguise.places[second] - disguise.places[first]
  (after - before).abs() >= visible_change
    and if are_concurrent(drawing.history, first, second) {
      (looks_earlier(disguise, first, second) and before <= 0)
        or (looks_earlier(disguise, second, first) and before >= 0)
    }
}

// Makes a trap or an honest puzzle, whose first event precedes the second, or else is meant to seem
// to. It draws lots until one passes its checks, so the claims don't say that it ever finds one.
pub fn new_puzzle(edit rng: Rng, kind: Kind, level: Level, role: Role) -> Puzzle {
  require role is :trap(_) | :honest
  claim result.role == role and is_baited(result) and is_disguised(result)
  claim is_clear(result.drawing) and is_clear(result.disguise)
  claim if kind == :clocks { suits_a_clock(result) }

  loop {
    history = random_history(edit rng, level)
    (first, second) = rng.choice(suitable_pairs(history, role)) else continue
    drawing = bait(edit rng, kind, history, first, second, role)
    if not is_clear(drawing) { continue }
    apart = if kind == :relations { near_or_far(edit rng) } else { clear_distance }
    disguise = opposite(edit rng, drawing, first, second, apart)
    puzzle = Puzzle { drawing, disguise, first, second, role }
    if is_clear(disguise)
        and puzzle.is_tempting()
        and puzzle.is_well_disguised()
        and (kind == :relations or puzzle.is_fair_to_count()) {
      return puzzle
    }
  }
}

fn suitable_pairs(history: History, role: Role) -> List<(Int, Int)> {
  var pairs = List<(Int, Int)>()
  for second in history.all() {
    // An event that has heard from nobody would have a dull clock.
    if chains_to(history, second).size < history.number(second) { continue }
    for first in history.all() {
      if history.process(first) == history.process(second) { continue }
      if suits(history, first, second, role) { pairs.push((first, second)) }
    }
  }

  pairs
}

pub fn suits(history: History, first: Int, second: Int, role: Role) -> Bool {
  if find_chain(history, first, second) is some(chain) {
    return can_be_squeezed(history, first, second) and match role {
      :honest => chain.size > 2
      :trap(:indirect) => message_count(history, chain) >= 2
      else => false
    }
  }

  if find_chain(history, second, first) is not none { return false }
  match role {
    :trap(:position) =>
      not has_short_trail(history, first, second) and not has_short_trail(history, second, first)
    :trap(:backward) => has_short_trail(history, first, second)
    else => false
  }
}

fn can_be_squeezed(history: History, first: Int, second: Int) -> Bool {
  tightest =
    Drawing(history, List.filled(history.size(), 0)).dragged(first, width).dragged(second, 0)
  tightest.places[second] - tightest.places[first] <= squeezed_distance
}

fn has_short_trail(history: History, from: Int, to: Int) -> Bool {
  false_trail(history, from, to) is some(trail) and trail.size <= short_trail
}

pub fn bait(
  edit rng: Rng,
  kind: Kind,
  history: History,
  first: Int,
  second: Int,
  role: Role,
) -> Drawing {
  claim result.history == history

  match role {
    // All that the clock doesn't count is kept to the right of its event.
    :honest if kind == :clocks => {
      uncounted = concurrent_with(history, second)
      posed(edit rng, history, first, second, far_apart(edit rng), kept_right: uncounted)
    }

    :trap(:position) if kind == :relations =>
      posed(edit rng, history, first, second, near_or_far(edit rng))
    :honest | :trap(:position) => posed(edit rng, history, first, second, far_apart(edit rng))

    // The chain is squeezed until its ends look nearly simultaneous.
    :trap(:indirect) => posed(edit rng, history, first, second, 0)

    // The arrow stands as near upright as it can, so that its direction is easy to miss. The two
    // events are level, so that position can't be what misled.
    :trap(:backward) => {
      arrow = tempting_arrow(history, first, second)
      posed(edit rng, history, first, second, 0, drawn_in: [arrow.send, arrow.receive])
    }

    :plain | :redraw(_) => panic("only a trap or an honest puzzle has a bait")
  }
}

// A distance for two concurrent events. Ordered ones come both squeezed and far apart, so these do
// too, or else the gap would give the answer away.
pub fn near_or_far(edit rng: Rng) -> Int {
  if rng.below(2) == 0 { return far_apart(edit rng) }

  // A squeezed chain is two messages and one, two or three steps along a process. These match those
  // lengths and how often they come, since an even spread lets a cut-off beside one score nearly 7.
  match rng.below(6) {
    0..=2 => 2 * message_gap + lane_gap + rng.between(-30, 30)
    3..=4 => 2 * message_gap + 2 * lane_gap
    else => 2 * message_gap + 3 * lane_gap
  }
}

fn far_apart(edit rng: Rng) -> Int { rng.between(450, 600) }

fn tempting_arrow(history: History, first: Int, second: Int) -> Message {
  trail = false_trail(history, first, second) else panic("the pair has no trail")
  reversed_message(history, trail) else panic("the trail reverses no arrow")
}

// Whether a trap's habit gives a wrong answer that no other habit would, or an honest picture gives
// the right one.
pub fn Puzzle.is_tempting(self) -> Bool {
  claim if result { is_baited(self) }

  // An event that's level with another, or to the right of it, can't precede it.
  prove if precedes(@drawing.history, @second, @first) { @distance() < 0 } by {
    causes_are_to_the_left(@drawing, @second, @first)
  }

  match @role {
    :honest => @answer() == :before and @distance() >= clear_distance
    :trap(:position) => @distance() >= least_distance and @blames(:before, :position)
    :trap(:backward) => {
      arrow = tempting_arrow(@drawing.history, @first, @second)
      is_steep = @drawing.places[arrow.receive] - @drawing.places[arrow.send] <= steep_run
      is_steep and @distance() == 0 and @blames(:before, :backward)
    }
    :trap(:indirect) => 0 < @distance() <= squeezed_distance and @blames(:concurrent, :indirect)
    :plain | :redraw(_) => false
  }
}

fn Puzzle.is_fair_to_count(self) -> Bool {
  claim if result { suits_a_clock(self) }

  is_plain_around(@drawing, @second)
    and is_plain_around(@disguise, @second)
    and (@role != :honest or is_honest_about(@drawing, @second))
    and (@role != :trap(:position)
      or (@distance() >= clear_distance and @blames_count_on_position()))
}

// Someone who counts the first event by position goes on to the last that's left of the second.
fn Puzzle.blames_count_on_position(self) -> Bool {
  claim if result { tempts_a_miscount(@drawing, @second) }

  history = @drawing.history
  last = history.all().find_last_where(event => {
    history.process(event) == history.process(@first)
      and picture_answer(@drawing, event, @second) == :before
  })

  last is some(event) and diagnose(@drawing, event, @second, :before) == [:position]
}

fn is_honest_about(drawing: Drawing, event: Int) -> Bool {
  require drawing.history.has(event)
  claim if result { shows_true_clock(drawing, event) }

  every other in 0..drawing.history.size() {
    is_cause = right_answer(drawing.history, other, event) == :before
    other == event
      or picture_answer(drawing, other, event) == if is_cause { :before } else { :after }
  }
}

pub fn Puzzle.is_well_disguised(self) -> Bool {
  claim if result { is_disguised(self) }

  has_changed_sides = picture_answer(@disguise, @first, @second) == :after and @distance() >= 0
  (@disguised_distance() - @distance()).abs() >= visible_change
    and (has_changed_sides or @answer() != :concurrent)
}

fn Puzzle.blames(self, given: Answer, habit: Habit) -> Bool {
  claim if result { tempts(@drawing, @first, @second, given, habit) }

  diagnose(@drawing, @first, @second, given) == [habit]
}

// How far right of the first event the second is drawn.
pub fn Puzzle.distance(self) -> Int { @drawing.places[@second] - @drawing.places[@first] }

fn Puzzle.disguised_distance(self) -> Int { @disguise.places[@second] - @disguise.places[@first] }

pub fn Puzzle.answer(self) -> Answer {
  claim every answer: Answer {
    (result == answer) == is_true(@drawing.history, @first, @second, answer)
  }

  right_answer(@drawing.history, @first, @second)
}

// The same puzzle, with its events named in the other order.
pub fn Puzzle.swapped(self) -> Puzzle {
  claim result.first == @second and result.second == @first and result.role == @role
  claim is_baited(result) == is_baited(self) and is_disguised(result) == is_disguised(self)

  Puzzle { ..self, first: @second, second: @first }
}

// The same question about the same history, in its other drawing. `original` is the place that this
// puzzle has in its round.
pub fn Puzzle.redrawn(self, original: Int) -> Puzzle {
  Puzzle { ..self, drawing: @disguise, disguise: @drawing, role: :redraw(original) }
}

// Another picture of an answered puzzle. The disguise is given away only if no other is found.
pub fn Puzzle.stretched(self, edit rng: Rng) -> Drawing {
  claim result.history == @drawing.history
  claim if is_clear(@disguise) { is_clear(result) }
  claim if is_disguised(self) { differs(@drawing, result, visible_change) }

  // If concurrent events have no room to change sides by much, the disguise shows what does fit.
  for apart in [clear_distance, @disguised_distance().abs()] {
    found = clear_stretch(@drawing, () => opposite(edit rng, @drawing, @first, @second, apart))
    if found is some(drawing) { return drawing }
  }

  @disguise
}

// A drawing in which two events look as different as they can. Concurrent ones change sides, to
// end so far apart, and a chain that was squeezed is pulled long, or the other way round.
pub fn opposite(edit rng: Rng, drawing: Drawing, first: Int, second: Int, apart: Int) -> Drawing {
  claim result.history == drawing.history

  history = drawing.history
  distance = drawing.places[second] - drawing.places[first]
  (left, right) = if distance >= 0 { (first, second) } else { (second, first) }
  if right_answer(history, first, second) == :concurrent {
    return posed(edit rng, history, right, left, apart)
  }

  posed(edit rng, history, left, right, if distance.abs() <= squeezed_distance { 750 } else { 0 })
}
