// Students who read no arrow, and go by the gap between the two events.
import random
import ./drill { Drill }
import ./habits { Answer }
import ./levels { Level }
import ./puzzles { Puzzle }
import ./record { Record }

// She says "concurrent" for level events and on one side of the cut-off, which is in thousandths of
// the width. On the other side she gives the picture's order.
data GapRule { cut_off: Int, is_wide_concurrent: Bool }

fn GapRule.answer(self, puzzle: Puzzle) -> Answer {
  gap = puzzle.drawing.places[puzzle.second] - puzzle.drawing.places[puzzle.first]
  if gap == 0 or (gap.abs() >= @cut_off) == @is_wide_concurrent { return :concurrent }
  if gap > 0 { :before } else { :after }
}

data Course { level: Level, keeps_record: Bool, seed: u32 = 1 }

fn Course.sat(self, count: Int, student: fn(Puzzle) -> Answer) -> List<Drill> {
  var rng = random.new(@seed), record = Record {}
  List.filled_by(count, _ => {
    if not @keeps_record { record = Record {} }
    var drill = Drill(edit rng, :relations, @level, record)
    while not drill.is_over() {
      given = student(drill.questions[drill.latest()].puzzle)
      for meeting in drill.reply(:relation(given)) { record.add(meeting) }

      drill.advance(edit rng, @level, record)
    }

    drill
  })
}

fn Course.average(self, count: Int, rule: GapRule) -> F64 {
  F64(@sat(count, puzzle => rule.answer(puzzle)).sum(drill => drill.score())) / F64(count)
}

test "calling a gap of 35% or more concurrent averages under 7" {
  set_time_limit(2m)
  course = Course { level: each(Level.all), keeps_record: each(false, true) }
  expect course.average(200, GapRule { cut_off: 350, is_wide_concurrent: true }) < 7.0
}
