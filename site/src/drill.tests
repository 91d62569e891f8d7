import random
import ./chains { find_chain, message_count }
import ./drawing { Drawing }
import ./habits { false_trail, picture_answer }
import ./record { Standing }
import ./simulated { looks, originals_in, sit_drill }

// A student is a way of judging whether one event comes before another. One with no habit is right.
fn believes(habit: Habit?, drawing: Drawing, from: Int, to: Int) -> Bool {
  history = drawing.history
  chain = find_chain(history, from, to)
  match habit {
    none => chain is not none
    some(:position) => picture_answer(drawing, from, to) == :before
    some(:indirect) => chain is some(events) and message_count(history, events) < 2
    some(:backward) => {
      is_concurrent = chain is none and find_chain(history, to, from) is none
      chain is not none
        or (is_concurrent and false_trail(history, from, to) is some(trail) and trail.size <= 4)
    }
  }
}

fn reply_of(habit: Habit?, drill: Drill) -> Reply {
  reply_to(habit, drill.round.kind, drill.round.questions[drill.round.latest()])
}

fn reply_to(habit: Habit?, kind: Kind, puzzle: Puzzle) -> Reply {
  Puzzle { drawing, first, second, .. } = puzzle
  if kind == :clocks {
    return :clock(List.filled_by(drawing.history.process_count, process => {
      lane = drawing.history.lane(process)
      (lane.find_last_where(it => it == second or believes(habit, drawing, it, second)) else -1) + 1
    }))
  }

  if believes(habit, drawing, first, second) { return :relation(:before) }
  :relation(if believes(habit, drawing, second, first) { :after } else { :concurrent })
}

fn sat_by(habit: Habit?, kind: Kind, seed: Int) -> (Drill, Record) {
  sat(kind, seed, drill => reply_of(habit, drill))
}

fn sat(kind: Kind, seed: Int, student: fn(Drill) -> Reply) -> (Drill, Record) {
  var rng = random.new(seed), record = Record {}
  drill = sit_drill(edit rng, kind, Level.all[seed % 3], edit record, student)
  (drill, record)
}

test "a student who follows the chains meets every trap, and is blamed for nothing" {
  (drill, record) = sat_by(none, each(Kind.all), each(0..12))
  expect drill.round.score() == 10 and drill.round.worst_habit() is none
  expect Habit.all.all(habit => record.standing(habit) == :clear)
}

test "a student with one habit is found to have it, and is tempted by it most" {
  (habit, kind) = (each(Habit.all), each(Kind.all))
  var all_roles = List<Role>()
  for seed in 0..24 {
    (drill, record) = sat_by(habit, kind, seed)
    expect record.standing(habit) == :catching and drill.round.worst_habit() == habit
    for other in Habit.all.filter(it => it != habit) {
      expect record.recent(other).count(it => it) < record.recent(habit).count(it => it)
    }

    roles = drill.round.questions.map(it => it.role)
    all_roles.extend(roles)

    // A third trap is left to chance if an honest diagram puts off the first until question 5, or
    // if the redraws don't catch her, as happens when a clock can be counted rightly by position.
    if not roles[..3].has(:trap(habit)) {
      expect roles[4] == :trap(habit) and roles[5] == :trap(habit)
    } else if (habit, kind) != (:position, :clocks) {
      expect is_commonest(habit, roles)
    }
  }

  expect is_commonest(habit, all_roles)
}

fn is_commonest(habit: Habit, roles: [Role]) -> Bool {
  Habit.all.all(
    other => other == habit
      or roles.count(it => it == :trap(other)) < roles.count(it => it == :trap(habit))
  )
}

test "in either drill, a trap catches its habit and an honest picture can be trusted" (seed: u32) {
  var rng = random.new(seed)
  for kind in Kind.all {
    level = Level.all[seed % 3]
    honest = puzzle_for(edit rng, kind, level, :honest)
    expect mistakes(honest, reply_to(:position, kind, honest)).is_empty()
    for habit in Habit.all {
      puzzle = puzzle_for(edit rng, kind, level, :trap(habit))
      expect sure_habits(mistakes(puzzle, reply_to(habit, kind, puzzle))) == [habit]
    }
  }
}

test "a clock's trap for position isn't spoiled by an arrow further along the same process" {
  (seed, level) = each((15, Level.small), (8, Level.medium))
  var rng = random.new(seed)
  puzzle = puzzle_for(edit rng, :clocks, level, :trap(:position))
  expect sure_habits(mistakes(puzzle, reply_to(:position, :clocks, puzzle))) == [:position]
}

// The clock of a student who counts the event itself, and all that's at least so far to its left.
fn counted_by_eye(drill: Drill, least_distance: Int) -> Reply {
  Puzzle { drawing, second, .. } = drill.round.questions[drill.round.latest()]
  :clock(List.filled_by(drawing.history.process_count, process => {
    drawing.history.lane(process).count(event => {
      event == second or drawing.places[event] + least_distance <= drawing.places[second]
    })
  }))
}

test "a student who counts all that's to the left, however slightly, isn't blamed for arrows" {
  (drill, _) = sat(:clocks, each(0..24), it => counted_by_eye(it, 1))
  expect drill.round.slips(:backward) == 0
}

test "however keen a student's eye, each miscount by position is spotted as that" (seed: u32) {
  least_distance = 1 + seed % 30
  (drill, _) = sat(:clocks, seed, it => counted_by_eye(it, least_distance))
  for at in drill.round.answered() {
    expect drill.round.mistakes(at).all(it => it.habits.has(:position))
  }
}

test "a slip is tempted again at once, but not for a third time running" {
  (drill, _) = sat_by(:position, :relations, each(0..12))
  roles = drill.round.questions.filter(it => it.role is not :redraw(_)).map(it => it.role)
  first = roles.find(:trap(:position)) else panic("position wasn't tempted")
  expect roles[first + 1] == :trap(:position) and roles[first + 2] != :trap(:position)
}

test "questions 4, 7 and 10 redraw three different earlier ones" {
  (drill, _) = sat_by(each(none, some(Habit.indirect)), each(Kind.all), each(0..6))
  redraws = drill.round.answered().filter(at => drill.round.questions[at].role is :redraw(_))
  expect redraws == [3, 6, 9]
  originals = originals_in(drill.round)
  expect Set.of(originals).size == 3 and not originals.any(at => redraws.has(at))
  for at, original in originals { expect original < redraws[at] - 1 }
}

test "a redraw catches a student who reads by position changing their answer" {
  (drill, _) = sat_by(:position, :relations, each(0..12))
  missed =
    drill.round.questions.find_where(it => it.role == :trap(:position)) else panic("no such trap")
  redraw = if missed < 2 { 3 } else { 6 }
  expect drill.round.questions[redraw].role == :redraw(missed)
    and drill.round.change(missed, redraw) == :swayed
}

test "a second reply, or a skipped one, changes nothing" {
  var rng = random.new(1)
  var drill = Drill(edit rng, :relations, :small, Record {})
  :trap(habit) = drill.round.questions[0].role else panic("it opens with no trap")
  drill.advance(edit rng, :small, Record {})
  expect drill.round.questions.size == 1
  expect drill.reply(reply_of(none, drill)) == [Meeting { habit, is_slip: false }]
  expect drill.reply(reply_of(habit, drill)).is_empty() and drill.round.score() == 1
}

fn honest_ones(drill: Drill) -> List<Int> {
  drill.round.answered().filter(at => drill.round.questions[at].role == :honest)
}

test "a student who follows the chains meets an honest diagram, but never two running" {
  (drill, _) = sat_by(none, each(Kind.all), each(0..24))
  honest = honest_ones(drill)
  expect 1 <= honest.size <= 3
  for at in honest {
    puzzle = drill.round.questions[at]
    expect looks(puzzle) == puzzle.answer()
    expect not honest.has(if at % 3 == 2 { at + 2 } else { at + 1 })
  }
}

test "a student who always says concurrent averages under four, and misses an honest diagram" {
  set_time_limit(2m)
  size = each(0..3)
  drills = List.filled_by(100, at => sat(:relations, 3 * at + size, _ => :relation(:concurrent)).0)
  expect drills.sum(drill => drill.round.score()) < 4 * drills.size
  for drill in drills {
    expect drill.round.worst_habit() == :indirect
    expect honest_ones(drill).any(at => not drill.round.is_right(at))
  }
}

test "a student who takes every wide gap for a trap is caught out" {
  (drill, _) = sat(:relations, each(0..24), drill => {
    is_wide = drill.round.questions[drill.round.latest()].distance().abs() >= 400
    if is_wide { :relation(:concurrent) } else { reply_of(none, drill) }
  })

  expect drill.round.score() < 10
}

test "a student who always gives one order fails" {
  order = each(Answer.before, :after)
  (drill, _) = sat(:relations, each(0..12), _ => :relation(order))
  expect drill.round.score() < 5
}

test "with no fresh slip to go by, the weaker habits are tempted more often" {
  record = Record {
    meetings: [
      Meeting { habit: :position, is_slip: false },
      Meeting { habit: :backward, is_slip: true },
      Meeting { habit: :indirect, is_slip: true },
      Meeting { habit: :indirect, is_slip: false },
    ],
  }

  var rng = random.new(1)
  roles =
    List.filled_by(100, _ => Drill(edit rng, :relations, :small, record).round.questions[0].role)
  [clear, catching, fading] =
    Habit.all.map(habit => roles.count(it => it == :trap(habit))) else panic("not three habits")
  expect 0 < clear < fading < catching
}

test "an ordered pair is asked either way round" {
  drills = List.filled_by(12, seed => sat_by(none, :relations, seed).0)
  answers = drills.flat_map(drill => drill.round.questions.map(it => it.answer()))
  (before, after) = (answers.count(it => it == :before), answers.count(it => it == :after))
  expect before < 2 * after and after < 2 * before
}

test "first drills that are answered rightly have no order to learn, and set all three traps" {
  set_time_limit(2m)
  kind = each(Kind.all)
  drills = List.filled_by(300, seed => sat_by(none, kind, seed).0)
  for habit in Habit.all {
    expect drills.count(drill => drill.round.questions[0].role == :trap(habit)) >= 50
    expect drills.all(drill => drill.round.questions.any(it => it.role == :trap(habit)))
  }

  for at in 0..10 {
    expect drills.count(drill => honest_ones(drill).first() == at) <= 150
    expect drills.all(
      drill => (drill.round.questions[at].role is :redraw(_)) == [4, 7, 10].has(at + 1)
    )
  }
}

// The reply of a student who has every habit, and otherwise sees no chain at all.
fn slip(drill: Drill) -> Reply {
  puzzle = drill.round.questions[drill.round.latest()]
  for habit in Habit.all {
    reply = reply_of(habit, drill)
    if not mistakes(puzzle, reply).is_empty() { return reply }
  }

  if drill.round.kind == :relations { return :relation(:concurrent) }
  :clock(List.filled(puzzle.drawing.history.process_count, 0))
}

test "after eight slips, question 9 is honest if no other was, and else is aimed at the last slip" {
  kind = each(Kind.all)
  var honest_count = 0, aimed_count = 0
  for seed in 0..60 {
    (drill, _) = sat(kind, seed, it => slip(it))
    expect drill.round.score() == 0
    roles = drill.round.questions.map(it => it.role)
    waiting =
      drill.habits_in(7).filter(habit => roles[5] != :trap(habit) or roles[7] != :trap(habit))
    if honest_ones(drill).all(at => at >= 8) {
      expect roles[8] == :honest
      if not waiting.is_empty() { honest_count += 1 }
    } else if not waiting.is_empty() {
      expect roles[8] is :trap(habit) and waiting.has(habit)
      aimed_count += 1
    }
  }

  expect honest_count > 0 and aimed_count > 0
}

test "whichever habits have been tried, any other may open a drill or follow a right answer" {
  tried = Habit.all.filter(_ => each(false, true))
  record = Record { meetings: tried.map(habit => Meeting { habit, is_slip: false }) }
  var rng = random.new(1)
  openings = List.filled_by(100, _ => {
    var drill = Drill(edit rng, :relations, :small, record)
    meetings = drill.reply(reply_of(none, drill))
    drill.advance(edit rng, :small, Record { meetings: record.meetings + meetings })
    (drill.round.questions[0].role, drill.round.questions[1].role)
  })

  untried = Habit.all.filter(habit => not tried.has(habit))
  for first in untried {
    expect openings.has((:trap(first), :honest))
    for second in untried.filter(it => it != first) {
      expect openings.has((:trap(first), :trap(second)))
    }
  }
}
