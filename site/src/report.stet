// The end of a drill or a quiz: the score, the habits that showed, and each redraw beside its
// original.
import icons { Icon }
import ./clocks { clock_text, clocks }
import ./diagram { Diagram }
import ./feedback { asked_events }
import ./habits { Habit }
import ./highlights { Highlight, highlight_for }
import ./marking { reply_text }
import ./notices { Apology }
import ./puzzles { Kind, Puzzle }
import ./round { Round }
import ./search { shortfall }

// The children go beside the score.
pub view Report(round: Round, on.show: Int, children: view()) {
  <header class="summary">
    <p class="score"><b>"{round.score()}"</b>" of {round.format.size}"</p>
    <div class="finding">
      (headline, detail) = finding(round)
      <h2 id="prompt" tabindex="-1">{headline}</h2>
      <p>{detail}</p>
    </div>
    children()
  </header>
  <h3 class="divider">
    match round.format {
      :drill => "Three histories came up twice"
      :quiz => "Two questions came up twice"
    }
  </h3>
  for redraw, question in round.questions key redraw {
    :redraw(original) = question.role else continue
    <section class="twins">
      <h4>{round.change(original, redraw).headline}</h4>
      <p>"Both times, {solution(round.kind, question)}."</p>
      // The two share their highlights, so that only the stretching differs.
      highlight = highlight_for(round.kind, round.questions[original], [])
      <Thumbnail round={round} at={original} highlight={highlight} on.show={on.show(value)}/>
      <Thumbnail round={round} at={redraw} highlight={highlight} on.show={on.show(value)}/>
    </section>
    <Apology shortfall={shortfall(question.drawing, question.disguise)}/>
  }
}

fn finding(round: Round) -> (Text, Text) {
  if round.worst_habit() is some(habit) {
    count = round.slips(habit).with_noun("wrong answer", "wrong answers")
    return ("Watch for {habit.title.lower_ascii()}", "It explains {count}. {habit.advice}")
  }

  if round.score() == round.format.size {
    return ("No picture fooled you", "You followed the chains every time.")
  }

  ("No one habit stands out", "Go back over the questions that you missed, and trace each chain.")
}

fn solution(kind: Kind, puzzle: Puzzle) -> Text {
  history = puzzle.drawing.history
  (first, second) = (history.name(puzzle.first), history.name(puzzle.second))
  if kind == :clocks {
    return "{second}’s clock is {clock_text(clocks(history)[puzzle.second])}"
  }

  if puzzle.answer() == :concurrent { return "{first} and {second} are concurrent" }
  "{first} is {puzzle.answer().name} {second}"
}

view Thumbnail(round: Round, at: Int, highlight: Highlight, on.show: Int) {
  puzzle = round.questions[at]

  <figure>
    <Diagram
      drawing={puzzle.drawing}
      highlight={highlight}
      asked={asked_events(round.kind, puzzle)}
      is_small
    />
    <figcaption class.right={round.is_right(at)}>
      <Icon name={if round.is_right(at) { icons.check } else { icons.x }}/>
      <button class="link" on.click={on.show(at)}>"Question {at + 1}"</button>
      <span>
        "You said {reply_text(puzzle, round.replies[at])}, {if round.is_right(at) { "rightly" } else { "wrongly" }}."
      </span>
    </figcaption>
  </figure>
}
