// What the simulated students share. They use the rules alone, and open no page.
import random { Rng }
import ./drill { Drill }
import ./habits { Answer, picture_answer }
import ./levels { Level }
import ./marking { Reply }
import ./puzzles { Kind, Puzzle }
import ./record { Record }
import ./round { Round }

// What someone would say who went by the picture alone.
pub fn looks(puzzle: Puzzle) -> Answer {
  picture_answer(puzzle.drawing, puzzle.first, puzzle.second)
}

// The places of the questions that a round has redrawn, in the order of their redraws.
pub fn originals_in(round: Round) -> List<Int> {
  round.questions.filter_map(it => if it.role is :redraw(original) { some(original) } else { none })
}

// Sits a whole drill, and keeps the record up to date as the page does.
pub fn sit_drill(
  edit rng: Rng,
  kind: Kind,
  level: Level,
  edit record: Record,
  student: fn(Drill) -> Reply,
) -> Drill {
  var drill = Drill(edit rng, kind, level, record)
  while not drill.round.is_over() {
    for meeting in drill.reply(student(drill)) { record.add(meeting) }

    drill.advance(edit rng, level, record)
  }

  drill
}
