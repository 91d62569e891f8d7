// What the simulated students share. They use the rules alone, and open no page.
import random { Rng }
import ./drill { Drill }
import ./habits { Answer, picture_answer }
import ./levels { Level }
import ./marking { Reply }
import ./puzzles { Kind, Puzzle }
import ./record { Record }

// What someone would say who went by the picture alone.
pub fn looks(puzzle: Puzzle) -> Answer {
  picture_answer(puzzle.drawing, puzzle.first, puzzle.second)
}

// Sits a whole drill, and keeps the record up to date as the page does.
pub fn sit_drill(
  edit rng: Rng,
  kind: Kind,
  level: Level,
  edit record: Record,
  student: fn(Drill) -> Reply,
) -> Drill {
  var drill = Drill(edit rng, kind, level, record)
  while not drill.round.is_over() {
    for meeting in drill.reply(student(drill)) { record.add(meeting) }

    drill.advance(edit rng, level, record)
  }

  drill
}
