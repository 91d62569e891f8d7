// What a reply shows about how the student reads a diagram.
import ./evidence { Route }
import ./history { History }
import ./marking { Mistake, reply_text }
import ./puzzles { Kind, Puzzle }
import ./round { Round }

// A question about a clock doesn't give away which other event it was built round.
pub fn asked_events(kind: Kind, puzzle: Puzzle) -> List<Int> {
  if kind == :clocks { [puzzle.second] } else { [puzzle.first, puzzle.second] }
}

pub view Lessons(round: Round, at: Int) {
  puzzle = round.questions[at]
  mistakes = round.mistakes(at)

  <div class="note">
    match puzzle.role {
      :trap(habit) => if mistakes.is_empty() {
        <Praise title="You saw through it">
          "This diagram was stretched to tempt you into {habit.title.lower_ascii()}."
        </Praise>
      }
      :honest => if mistakes.is_empty() {
        <Praise title="No trap this time">
          "Sometimes the picture tells the truth. Only the chains can say when."
        </Praise>
      }
      :plain => {}
      :redraw(original) => <Unmasking round={round} original={original} redraw={at}/>
    }
    for index, mistake in mistakes key index {
      <Diagnosis history={puzzle.drawing.history} mistake={mistake} kind={round.kind}/>
    }
    <p class="muted">"Drag any event. The picture will change, and the answer won’t."</p>
  </div>
}

// A student only learns that a question was a redraw once they've answered it.
view Unmasking(round: Round, original: Int, redraw: Int) {
  said = reply_text(round.questions[original], round.replies[original])

  <section class="lesson redraw">
    <h3>{round.change(original, redraw).headline}</h3>
    <p>"This is question {original + 1} again, redrawn. Last time you said {said}."</p>
  </section>
}

view Praise(title: Str, children: view()) {
  <section class="lesson good">
    <h3>{title}</h3>
    <p>children()</p>
  </section>
}

view Diagnosis(history: History, mistake: Mistake, kind: Kind) {
  <section class="lesson bad">
    <h3>{verdict_on(mistake)}</h3>
    <p>
      if kind == :clocks {
        if mistake.given == :concurrent { "You left out " } else { "You counted " }
        "{history.name(mistake.first)}. "
      }
      {explanation(history, mistake)}
    </p>
    if mistake.trail(history) is some(trail) {
      <Route history={history} events={trail} class="trail"/>
    }
    if mistake.habits.size > 1 {
      <p class="muted">"It could be either, so neither is held against you."</p>
    }
  </section>
}

fn verdict_on(mistake: Mistake) -> Text {
  if mistake.habits.is_empty() { return "A slip, but not a habit" }
  "Looks like {mistake.habits.map(habit => habit.title.lower_ascii()).join(", or ")}"
}

fn explanation(history: History, mistake: Mistake) -> Text {
  (from, to) = mistake.believed_order()
  (one, other) = (history.name(from), history.name(to))
  if from == to { return "An event’s own clock always counts it." }
  if mistake.habits.is_empty() {
    return if mistake.given == :concurrent {
      "A single step joins {one} and {other}."
    } else {
      "No chain leads from {one} to {other}."
    }
  }

  mistake.habits
    .map(habit => match habit {
      :position => "{one} was drawn to the left of {other}, but no news of it gets there."
      :backward => "This route from {one} to {other} goes against an arrow:"
      :indirect => "No one arrow joins {one} and {other}, but other events pass the news along."
    })
    .join(" ")
}
