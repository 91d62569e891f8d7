// What a reply shows about how the student reads a diagram.
import ./chains { find_chain }
import ./drill { Drill, Kind }
import ./evidence { Route }
import ./habits { Habit, Trail, false_trail }
import ./highlights { Highlight }
import ./history { History }
import ./marking { Mistake, reply_text }
import ./puzzles { Puzzle }

// A question about a clock doesn't give away which other event it was built round.
pub fn asked_events(kind: Kind, puzzle: Puzzle) -> List<Int> {
  if kind == :clocks { [puzzle.second] } else { [puzzle.first, puzzle.second] }
}

// Ordered events get their chain. Concurrent ones get the past of the one that seemed later, and a
// clock gets the past that it counts.
pub fn highlight_for(kind: Kind, puzzle: Puzzle, mistakes: [Mistake]) -> Highlight {
  history = puzzle.drawing.history
  trail = mistakes.filter_map(it => trail_of(history, it)).first() else []
  if kind == :clocks { return Highlight { past_of: puzzle.second, trail } }
  (earlier, later) = (min(puzzle.first, puzzle.second), max(puzzle.first, puzzle.second))
  if find_chain(history, earlier, later) is some(chain) { return Highlight { chain, trail } }
  Highlight { past_of: seemingly_later(puzzle, mistakes), trail }
}

// The event that the student put second, or else the one that the picture did.
pub fn seemingly_later(puzzle: Puzzle, mistakes: [Mistake]) -> Int {
  if mistakes is [mistake] { return believed_order(mistake).1 }
  if puzzle.distance() >= 0 { puzzle.second } else { puzzle.first }
}

fn believed_order(mistake: Mistake) -> (Int, Int) {
  if mistake.given == :after {
    (mistake.second, mistake.first)
  } else {
    (mistake.first, mistake.second)
  }
}

fn trail_of(history: History, mistake: Mistake) -> Trail? {
  if not mistake.habits.has(:backward) { return none }
  (from, to) = believed_order(mistake)
  false_trail(history, from, to)
}

pub view Lessons(drill: Drill, at: Int) {
  question = drill.questions[at]
  mistakes = drill.mistakes(at)

  <div class="note">
    if question.original is some(earlier) {
      <Unmasking drill={drill} original={earlier} redraw={at}/>
    }
    for index, mistake in mistakes key index {
      <Diagnosis history={question.puzzle.drawing.history} mistake={mistake} kind={drill.kind}/>
    }
    if mistakes.is_empty() and question.original is none { <Praise trap={question.puzzle.trap}/> }
    <p class="muted">"Drag any event. The picture will change, and the answer won’t."</p>
  </div>
}

// A student only learns that a question was a redraw once they've answered it.
view Unmasking(drill: Drill, original: Int, redraw: Int) {
  said = reply_text(drill.questions[original].puzzle, drill.replies[original])

  <section class="lesson redraw">
    <h3>{drill.change(original, redraw).headline}</h3>
    <p>"This is question {original + 1} again, redrawn. Last time you said {said}."</p>
  </section>
}

view Praise(trap: Habit?) {
  <section class="lesson good">
    if trap is some(habit) {
      <h3>"You saw through it"</h3>
      <p>"This diagram was stretched to tempt you into {habit.title.lower_ascii()}."</p>
    } else {
      <h3>"No trap this time"</h3>
      <p>"Sometimes the picture tells the truth. Only the chains can say when."</p>
    }
  </section>
}

view Diagnosis(history: History, mistake: Mistake, kind: Kind) {
  <section class="lesson bad">
    <h3>{verdict_on(mistake)}</h3>
    <p>
      if kind == :clocks {
        if mistake.given == :concurrent { "You left out " } else { "You counted " }
        "{history.name(mistake.first)}. "
      }
      {explanation(history, mistake)}
    </p>
    if trail_of(history, mistake) is some(trail) {
      <Route history={history} events={trail} class="trail"/>
    }
    if mistake.habits.size > 1 {
      <p class="muted">"It could be either, so neither is held against you."</p>
    }
  </section>
}

fn verdict_on(mistake: Mistake) -> Text {
  if mistake.habits.is_empty() { return "A slip, but not a habit" }
  "Looks like {mistake.habits.map(habit => habit.title.lower_ascii()).join(", or ")}"
}

fn explanation(history: History, mistake: Mistake) -> Text {
  (from, to) = believed_order(mistake)
  (one, other) = (history.name(from), history.name(to))
  if from == to { return "An event’s own clock always counts it." }
  if mistake.habits.is_empty() {
    return if mistake.given == :concurrent {
      "A single step joins {one} and {other}."
    } else {
      "No chain leads from {one} to {other}."
    }
  }

  mistake.habits
    .map(habit => match habit {
      :position => "{one} was drawn to the left of {other}, but no news of it gets there."
      :backward => "This route from {one} to {other} goes against an arrow:"
      :indirect => "No one arrow joins {one} and {other}, but other events pass the news along."
    })
    .join(" ")
}
