// A diagram with no questions, to poke at.
import icons { Icon }
import ./clutter { is_clear }
import ./diagram { ClockKind }
import ./dice { new_rng }
import ./drawing { Drawing }
import ./editor { Editor }
import ./evidence { EventNotes, PairNotes }
import ./highlights { Highlight }
import ./history { History }
import ./levels { Level }
import ./links { Link }
import ./notation { write_history }
import ./notices { Apology, TooSmall }
import ./poses { Poses }
import ./quizzing { Quizzing }
import ./search { Shortfall, best_picture, best_stretch, shortfall }
import ./session
import ./share { Share, forget_link }
import ./stretchy { Stretchy }

// A student's own history comes with the best picture that was found of it, which may not be clear.
type Source = generated(Poses) | own(Drawing)

var source = Source.generated(fresh(session.level))
var drawing = first_picture(@source)
var lacking = Shortfall {}
var is_quiz_refused = false
var history_count = 1
var picked: List<Int> = []
var clock_kind = ClockKind.vector

// What's in the box, while the history is being edited.
var typed = ""
var is_editing = false

var is_sharing = false

live history = @drawing.history

fn fresh(level: Level) -> Poses {
  var rng = new_rng()
  Poses(edit rng, level)
}

fn first_picture(source: Source) -> Drawing {
  match source {
    :generated(poses) => poses.first
    :own(best) => best
  }
}

fn show(next: Source) {
  @drawing = first_picture(next)
  @source = next
  @lacking = Shortfall { is_cluttered: not is_clear(@drawing) }
  @is_quiz_refused = false
  @history_count += 1
  @picked = []
}

fn start_again() { show(:generated(fresh(session.level))) }

fn new_history() {
  forget_link()
  start_again()
}

// The shared picture is shown just as it is, even if it has been dragged into a mess.
pub fn open(link: Link) {
  var rng = new_rng()
  shared = link.drawing
  show(:own(if is_clear(shared) { shared } else { best_picture(edit rng, shared.history) }))
  @drawing = shared
  (@is_editing, @is_sharing) = (false, false)
  if link.purpose == :quiz { start_quiz() } else { quizzing.stop() }
}

// Cancel and Leave quiz both go back to the picture as it was, so it's kept for them.
pub fn follow_size() {
  if @source is :generated(_) and not (@is_editing or quizzing.is_on) { start_again() }
}

fn begin_editing() {
  @typed = write_history(@history)
  @is_editing = true
  Window.focus("typed")
}

fn end_editing() {
  @is_editing = false
  Window.focus("edit")
}

fn draw(own: History) {
  var rng = new_rng()
  show(:own(best_picture(edit rng, own)))
  forget_link()
  end_editing()
}

fn start_quiz() {
  @is_quiz_refused = not quizzing.start(first_picture(@source))
}

fn leave_quiz() {
  quizzing.stop()
  forget_link()
  Window.focus("quiz")
}

fn stretch() {
  var rng = new_rng()
  after = match @source {
    :generated(poses) => poses.stretched(edit rng, @drawing)
    :own(best) => best_stretch(edit rng, @drawing, best)
  }

  // A stretch may come upon a clear picture that the first search missed.
  if @source is :own(best) and not is_clear(best) { @source = :own(after) }
  @lacking = shortfall(@drawing, after)
  @drawing = after
}

// A second press lets go of an event, and a third event starts a new pair.
fn pick(event: Int) {
  if @picked.has(event) { return @picked.retain(other => other != event) }
  if @picked.size == 2 { @picked.clear() }
  @picked.push(event)
}

live highlight = match @picked {
  [event] => Highlight { past_of: event, future_of: event }
  [first, second] => Highlight { pair: (first, second) }
  else => Highlight {}
}

pub view Explore() {
  if quizzing.is_on { <Quizzing on.leave={leave_quiz()}/> } else { <Sandbox/> }
}

view Sandbox() {
  <header class="prompt">
    <h2>"Pull a history around"</h2>
    if not @is_editing {
      <div class="row">
        <button on.click={stretch()}><Icon name={icons.move_horizontal}/>"Stretch it"</button>
        <button on.click={new_history()}><Icon name={icons.dices}/>"New history"</button>
        <button id="edit" on.click={begin_editing()}>
          <Icon name={icons.pencil}/>"Edit history"
        </button>
        <button id="quiz" on.click={start_quiz()}>
          <Icon name={icons.graduation_cap}/>"Quiz me"
        </button>
        <button on.click={@is_sharing = true}><Icon name={icons.link}/>"Share"</button>
      </div>
    }
  </header>
  if @is_quiz_refused and not @is_editing { <TooSmall/> }
  if @is_editing {
    <Editor text={edit @typed} on.draw={draw(value)} on.cancel={end_editing()}/>
  }
  if @is_sharing {
    <Share drawing={@drawing} on.close={@is_sharing = false}/>
  }
  <ClockSwitch/>
  <Stretchy
    key={@history_count}
    drawing={edit @drawing}
    highlight={@highlight}
    asked={@picked}
    shows_clocks
    clock_kind={@clock_kind}
    on.pick={pick(value)}
  />
  <Apology shortfall={@lacking}/>
  <div class="notes" role="status">
    match @picked {
      [event] => <EventNotes history={@history} event={event} kind={@clock_kind}/>
      [first, second] => {
        <PairNotes history={@history} first={first} second={second} kind={@clock_kind}/>
      }
      else => {
        <p class="note">
          <b>"Pick an event"</b>
          "to light up its past and its future. Pick a second one to relate the two."
        </p>
        <p class="note">
          <b>"Drag an event"</b>
          "and it pushes only those that it’s chained to. Watch the clocks: they never change."
        </p>
      }
    }
  </div>
}

view ClockSwitch() {
  <div class="row clock-switch">
    <span id="clock-kinds" class="muted">"Clocks"</span>
    <div class="segmented" role="group" aria-labelledby="clock-kinds">
      for kind in ClockKind.all {
        <button aria-pressed={kind == @clock_kind} on.click={@clock_kind = kind}>
          {kind.title}
        </button>
      }
    </div>
  </div>
}
