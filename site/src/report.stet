// The end of a drill: the score, the habits that showed, and each redraw beside its original.
import icons { Icon }
import ./clocks { clock_text, clocks }
import ./diagram { Diagram }
import ./drill { Drill, question_count }
import ./feedback { asked_events }
import ./habits { Habit }
import ./highlights { Highlight, highlight_for }
import ./marking { reply_text }
import ./puzzles { Kind, Puzzle }
import ./session

pub view Report(drill: Drill) {
  <header class="summary">
    <p class="score"><b>"{drill.score()}"</b>" of {question_count}"</p>
    <div class="finding">
      (headline, detail) = finding(drill)
      <h2 id="prompt" tabindex="-1">{headline}</h2>
      <p>{detail}</p>
    </div>
    <button class="primary" on.click={session.start_again(drill.kind)}>
      <Icon name={icons.rotate_ccw}/>"Ten more"
    </button>
  </header>
  <h3 class="divider">"Three histories came up twice"</h3>
  for redraw, question in drill.questions key redraw {
    original = question.original else continue
    <section class="twins">
      <h4>{drill.change(original, redraw).headline}</h4>
      <p>"Both times, {solution(drill.kind, question.puzzle)}."</p>
      // The two share their highlights, so that only the stretching differs.
      highlight = highlight_for(drill.kind, drill.questions[original].puzzle, [])
      <Thumbnail drill={drill} at={original} highlight={highlight}/>
      <Thumbnail drill={drill} at={redraw} highlight={highlight}/>
    </section>
  }
}

fn finding(drill: Drill) -> (Text, Text) {
  if drill.worst_habit() is some(habit) {
    count = drill.slips(habit).with_noun("wrong answer", "wrong answers")
    return ("Watch for {habit.title.lower_ascii()}", "It explains {count}. {habit.advice}")
  }

  if drill.score() == question_count {
    return ("No picture fooled you", "You followed the chains every time.")
  }

  ("No one habit stands out", "Go back over the questions that you missed, and trace each chain.")
}

fn solution(kind: Kind, puzzle: Puzzle) -> Text {
  history = puzzle.drawing.history
  (first, second) = (history.name(puzzle.first), history.name(puzzle.second))
  if kind == :clocks {
    return "{second}’s clock is {clock_text(clocks(history)[puzzle.second])}"
  }

  if puzzle.answer() == :concurrent { return "{first} and {second} are concurrent" }
  "{first} is {puzzle.answer().name} {second}"
}

view Thumbnail(drill: Drill, at: Int, highlight: Highlight) {
  puzzle = drill.questions[at].puzzle

  <figure>
    <Diagram
      drawing={puzzle.drawing}
      highlight={highlight}
      asked={asked_events(drill.kind, puzzle)}
      is_small
    />
    <figcaption class.right={drill.is_right(at)}>
      <Icon name={if drill.is_right(at) { icons.check } else { icons.x }}/>
      <button class="link" on.click={session.show(drill.kind, at)}>"Question {at + 1}"</button>
      <span>
        "You said {reply_text(puzzle, drill.replies[at])}, {if drill.is_right(at) { "rightly" } else { "wrongly" }}."
      </span>
    </figcaption>
  </figure>
}
