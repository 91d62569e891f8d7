// The parts of a question that asks how two events stand.
import ./chains { past }
import ./evidence { ClockComparison, Name, Relation }
import ./habits { Answer }
import ./highlights { seemingly_later }
import ./marking { Mistake }
import ./puzzles { Puzzle }

pub view RelationPrompt(puzzle: Puzzle) {
  "Is "
  <Name history={puzzle.drawing.history} event={puzzle.first} is_asked/>
  " before, after or concurrent with "
  <Name history={puzzle.drawing.history} event={puzzle.second} is_asked/>
  "?"
}

pub table choice_label(answer: Answer) -> Str {
  :before     => "Before"
  :after      => "After"
  :concurrent => "Concurrent"
}

pub view RelationChoices(puzzle: Puzzle, on.choose: Answer) {
  history = puzzle.drawing.history
  (first, second) = (history.name(puzzle.first), history.name(puzzle.second))

  <div class="choices">
    for answer in Answer.all {
      <button aria-label={choice_label(answer)} on.click={on.choose(answer)}>
        <b>{choice_label(answer)}</b>
        <small>
          match answer {
            :before => "{first} → {second}"
            :after => "{second} → {first}"
            :concurrent => "{first} ∥ {second}"
          }
        </small>
        <kbd class="wide-only">"{Int(answer) + 1}"</kbd>
      </button>
    }
  </div>
  <p class="hint">
    "One event is before another only if a chain leads to it: rightward along a process, and forward along arrows."
  </p>
}

pub view RelationEvidence(puzzle: Puzzle, mistakes: [Mistake]) {
  history = puzzle.drawing.history

  <div class="note">
    <Relation history={history} first={puzzle.first} second={puzzle.second}/>
    if puzzle.answer() == :concurrent {
      later = seemingly_later(puzzle, mistakes)
      other = if later == puzzle.first { puzzle.second } else { puzzle.first }
      <p>
        if past(history, later).is_empty() {
          "Nothing leads to {history.name(later)}, so {history.name(other)} can’t have happened before it."
        } else {
          "Gold marks what leads to {history.name(later)}, and {history.name(other)} isn’t part of it."
        }
      </p>
    }
    <ClockComparison history={history} first={puzzle.first} second={puzzle.second}/>
  </div>
}
