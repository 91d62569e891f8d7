// Students who read no arrow, and go by the gap between the two events.
import random
import ./drill { Drill }
import ./habits { Answer }
import ./levels { Level }
import ./puzzles { Puzzle }
import ./record { Record }
import ./simulated { sit_drill }

// She says "concurrent" for level events and on one side of the cut-off, which is in thousandths of
// the width. On the other side she gives the picture's order.
data GapRule { cut_off: Int, is_wide_concurrent: Bool } where 0 <= cut_off <= 1001

fn GapRule.answer(self, puzzle: Puzzle) -> Answer {
  gap = puzzle.drawing.places[puzzle.second] - puzzle.drawing.places[puzzle.first]
  if gap == 0 or (gap.abs() >= @cut_off) == @is_wide_concurrent { return :concurrent }
  if gap > 0 { :before } else { :after }
}

data Course { level: Level, keeps_record: Bool, seed: u32 = 1 }

fn Course.sat(self, count: Int, student: fn(Puzzle) -> Answer) -> List<Drill> {
  var rng = random.new(@seed), record = Record {}
  List.filled_by(count, _ => {
    if not @keeps_record { record = Record {} }
    sit_drill(edit rng, :relations, @level, edit record, drill => {
      :relation(student(drill.round.questions[drill.round.latest()]))
    })
  })
}

fn Course.average(self, count: Int, rule: GapRule) -> F64 {
  F64(@sat(count, puzzle => rule.answer(puzzle)).sum(drill => drill.round.score())) / F64(count)
}

test "calling a gap of 35% or more concurrent averages under 7" {
  set_time_limit(2m)
  course = Course { level: each(Level.all), keeps_record: each(false, true) }
  expect course.average(200, GapRule { cut_off: 350, is_wide_concurrent: true }) < 7.0
}

test "calling a gap concurrent from 15%, 25%, 45% or 55% on averages under 7" {
  set_time_limit(10m)
  course = Course { level: each(Level.all), keeps_record: each(false, true) }
  rule = GapRule { cut_off: each(150, 250, 450, 550), is_wide_concurrent: true }
  expect course.average(200, rule) < 7.0
}

test "calling a gap concurrent under each of those cut-offs averages under 7" {
  set_time_limit(10m)
  course = Course { level: each(Level.all), keeps_record: each(false, true) }
  rule = GapRule { cut_off: each(150, 250, 350, 450, 550), is_wide_concurrent: false }
  expect course.average(200, rule) < 7.0
}

test "a cut-off on either side of a squeezed chain's length averages under 7" {
  set_time_limit(10m)
  course = Course { level: each(Level.all), keeps_record: false }
  rule = GapRule { cut_off: each(210, 211, 285, 286), is_wide_concurrent: each(false, true) }
  expect course.average(100, rule) < 7.0
}

test "no gap rule averages 7" (rule: GapRule, course: Course) {
  set_time_limit(10m)
  expect course.average(60, rule) < 7.0
}

test "concurrent and ordered pairs both come near and far apart, in new questions and in redraws" {
  set_time_limit(2m)
  course = Course { level: each(Level.all), keeps_record: each(false, true) }
  questions = course.sat(200, puzzle => puzzle.answer()).flat_map(drill => drill.round.questions)
  for is_redraw in [false, true] {
    for is_concurrent in [false, true] {
      gaps = questions
        .filter(it => (it.role is :redraw(_)) == is_redraw)
        .filter(it => (it.answer() == :concurrent) == is_concurrent)
        .map(it => it.distance().abs())
      (near, far) = (gaps.count(gap => 0 < gap <= 300), gaps.count(gap => gap >= 400))
      expect near < 4 * far and far < 4 * near
      expect gaps.all(gap => gap == 0 or gap >= 100)
    }
  }
}
