// A diagram with no questions, to poke at.
import icons { Icon }
import ./diagram { ClockKind }
import ./dice { new_rng }
import ./editor { Editor }
import ./evidence { EventNotes, PairNotes }
import ./history { History }
import ./links { Link }
import ./notation { write_history }
import ./notices { Apology, TooSmall }
import ./quizzing { Quizzing }
import ./scene { Scene }
import ./session
import ./share { Share, forget_link }
import ./stretchy { Stretchy }

// The editor holds the text that's in its box.
type Panel = closed | editor(Text) | share

// Only `show` replaces the scene, and it counts them so that the diagram starts afresh too.
var scene = generated_scene()
var scene_count = 1

// This lasts until it's closed, or a link is opened.
var panel = Panel.closed

// This lasts until a reload.
var clock_kind = ClockKind.vector

live history = @scene.drawing.history
live highlight = @scene.highlight()
live is_editing = @panel is :editor(_)

fn generated_scene() -> Scene {
  var rng = new_rng()
  Scene.generated(edit rng, session.level)
}

fn show(take next: Scene) {
  @scene = next
  @scene_count += 1
}

fn new_history() {
  forget_link()
  show(generated_scene())
}

pub fn open(link: Link) {
  var rng = new_rng()
  show(Scene.linked(edit rng, link.drawing))
  @panel = :closed
  if link.purpose == :quiz { start_quiz() } else { quizzing.stop() }
}

// Cancel and Leave quiz both go back to the picture as it was, so it's kept for them.
pub fn follow_size() {
  if @scene.is_generated() and not (@is_editing or quizzing.is_on) { show(generated_scene()) }
}

fn begin_editing() {
  @panel = :editor(write_history(@history))
  Window.focus("typed")
}

fn end_editing() {
  @panel = :closed
  Window.focus("edit")
}

fn draw(own: History) {
  var rng = new_rng()
  show(Scene.typed(edit rng, own))
  forget_link()
  end_editing()
}

fn start_quiz() { @scene.is_quiz_refused = not quizzing.start(@scene.best()) }

fn leave_quiz() {
  quizzing.stop()
  forget_link()
  Window.focus("quiz")
}

fn stretch() {
  var rng = new_rng()
  @scene.stretch(edit rng)
}

pub view Explore() {
  if quizzing.is_on { <Quizzing on.leave={leave_quiz()}/> } else { <Sandbox/> }
}

view Sandbox() {
  <header class="prompt">
    <h2>"Pull a history around"</h2>
    if not @is_editing {
      <div class="row">
        <button on.click={stretch()}><Icon name={icons.move_horizontal}/>"Stretch it"</button>
        <button on.click={new_history()}><Icon name={icons.dices}/>"New history"</button>
        <button id="edit" on.click={begin_editing()}>
          <Icon name={icons.pencil}/>"Edit history"
        </button>
        <button id="quiz" on.click={start_quiz()}>
          <Icon name={icons.graduation_cap}/>"Quiz me"
        </button>
        <button on.click={@panel = :share}><Icon name={icons.link}/>"Share"</button>
      </div>
    }
  </header>
  if @scene.is_quiz_refused and not @is_editing { <TooSmall/> }
  match @panel {
    :closed => {}
    :editor(text) => <Editor text={edit text} on.draw={draw(value)} on.cancel={end_editing()}/>
    :share => <Share drawing={@scene.drawing} on.close={@panel = :closed}/>
  }
  <ClockSwitch/>
  <Stretchy
    key={@scene_count}
    drawing={edit @scene.drawing}
    highlight={@highlight}
    asked={@scene.picked}
    stamps={:shown(@clock_kind)}
    on.pick={@scene.pick(value)}
  />
  <Apology shortfall={@scene.lacking}/>
  <div class="notes" role="status">
    match @scene.picked {
      [event] => <EventNotes history={@history} event={event} kind={@clock_kind}/>
      [first, second] => {
        <PairNotes history={@history} first={first} second={second} kind={@clock_kind}/>
      }
      else => {
        <p class="note">
          <b>"Pick an event"</b>
          "to light up its past and its future. Pick a second one to relate the two."
        </p>
        <p class="note">
          <b>"Drag an event"</b>
          "and it pushes only those that it’s chained to. Watch the clocks: they never change."
        </p>
      }
    }
  </div>
}

view ClockSwitch() {
  <div class="row clock-switch">
    <span id="clock-kinds" class="muted">"Clocks"</span>
    <div class="segmented" role="group" aria-labelledby="clock-kinds">
      for kind in ClockKind.all {
        <button aria-pressed={kind == @clock_kind} on.click={@clock_kind = kind}>
          {kind.title}
        </button>
      }
    </div>
  </div>
}
