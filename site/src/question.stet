// One question of a drill or a quiz: the prompt, the diagram, and then the reply or how it went.
import icons { Icon }
import ./clock_question { ClockEvidence, ClockForm, ClockPrompt }
import ./dice { new_rng }
import ./draft { Draft }
import ./feedback { Lessons, asked_events }
import ./highlights { Highlight, highlight_for }
import ./marking { Reply, reply_text }
import ./notices { Apology }
import ./quiz_puzzles { best_opposite }
import ./relation_question { RelationChoices, RelationEvidence, RelationPrompt }
import ./round { Round }
import ./search { Shortfall, shortfall }
import ./stretchy { Stretchy }

// Give it a new `key` for each question.
pub view Question(round: Round, at: Int, edit draft: Draft, on.reply: Reply, on.next) {
  live puzzle = round.questions[at]
  live is_answered = at < round.replies.size
  live is_clock = round.kind == :clocks
  live history = @puzzle.drawing.history
  live highlight = if @is_answered {
    highlight_for(round.kind, @puzzle, round.mistakes(at))
  } else {
    Highlight { counted: if @is_clock { @draft.counted(@history) } else { [] } }
  }

  var drawing = @puzzle.drawing
  live is_stretched = @drawing.places != @puzzle.drawing.places

  // Only a quiz's pictures can fall short. A redraw mustn't give itself away before it's answered.
  var last_stretch: Shortfall? = none
  live lacking = @last_stretch else {
    own = shortfall(@puzzle.disguise, @puzzle.drawing)
    is_unmasked = @is_answered and @puzzle.role is :redraw(_)
    Shortfall { ..own, is_unchanged: own.is_unchanged and is_unmasked }
  }

  // A redraw goes back to how its history was first drawn.
  fn stretch() {
    var rng = new_rng()
    if @is_stretched {
      (@drawing, @last_stretch) = (@puzzle.drawing, none)
      return
    }

    @drawing = if @puzzle.role is :redraw(_) {
      @puzzle.disguise
    } else if round.format == :quiz {
      best_opposite(edit rng, @puzzle)
    } else {
      @puzzle.stretched(edit rng)
    }

    @last_stretch = shortfall(@puzzle.drawing, @drawing)
  }

  <header class="prompt">
    <h2 id="prompt" tabindex="-1">
      if @is_clock { <ClockPrompt puzzle={@puzzle}/> } else { <RelationPrompt puzzle={@puzzle}/> }
    </h2>
    <p class="muted wide-only">"Question {at + 1} of {round.format.size}"</p>
  </header>
  <Stretchy
    drawing={edit @drawing}
    highlight={@highlight}
    asked={asked_events(round.kind, @puzzle)}
    stamps={if not @is_clock { :hidden } else if @is_answered { :shown(:vector) } else { :awaited }}
    is_enabled={@is_clock or @is_answered}
    can_drag={@is_answered}
    on.pick={if not @is_answered { @draft.toggle(@history, value) }}
  />
  <Apology shortfall={@lacking}/>
  if @is_answered {
    <Outcome round={round} at={at} on.next={on.next()}>
      <button on.click={stretch()}>
        <Icon name={icons.move_horizontal}/>
        if @is_stretched {
          "Put it back"
        } else if @puzzle.role is :redraw(earlier) {
          "Stretch to question {earlier + 1}"
        } else {
          "Stretch it"
        }
      </button>
    </Outcome>
    <div class="notes">
      match round.replies[at] {
        :relation(_) => <RelationEvidence puzzle={@puzzle} mistakes={round.mistakes(at)}/>
        :clock(given) => <ClockEvidence puzzle={@puzzle} given={given}/>
      }
      <Lessons round={round} at={at}/>
    </div>
  } else if @is_clock {
    <ClockForm puzzle={@puzzle} draft={edit @draft} on.check={on.reply(:clock(value))}/>
  } else {
    <RelationChoices puzzle={@puzzle} on.choose={on.reply(:relation(value))}/>
  }
}

// Next takes the focus, so it ignores an Enter key that's still held down from the reply.
view Outcome(round: Round, at: Int, on.next, children: view()) {
  is_right = round.is_right(at)

  <div class="outcome" class.right={is_right}>
    <p id="outcome">
      <Icon name={if is_right { icons.circle_check } else { icons.circle_x }}/>
      <b>
        if is_right { "Right." } else { "Not quite." }
      </b>
      <span>"You said {reply_text(round.questions[at], round.replies[at])}."</span>
    </p>
    <div class="row">
      children()
      <button
        class="primary"
        id="next"
        aria-describedby="outcome"
        on.keydown.enter={if event.repeat { event.prevent_default() }}
        on.click={on.next()}
      >
        if round.is_over() { "See how you did" } else { "Next" }
        <Icon name={icons.arrow_right}/>
      </button>
    </div>
  </div>
}
