import icons { Icon }
import router
import site
import widgets/dialog
import widgets/shortcuts { Command }
import widgets/tabs
import ./sidebar { Habits, Sizes }
import ./diagram { Arrowhead }
import ./explore { Explore }
import ./habits { Answer }
import ./levels { Level }
import ./links { read_link }
import ./notices { BrokenLink }
import ./primer { Primer }
import ./puzzles { Kind }
import ./quizzing
import ./session { Drilling }
import ./share { forget_link }

// The same released files work in any folder.
const config = site.Config { base: "./" }

// A student's habits are only forgotten once they've said that they're sure.
claim before session.forget_habits() { dialog.confirm returned true }

// Only a drill's reply, a new size and forgetting are saved. A quiz or a link saves nothing.
claim never uses Storage.set except [session.reply, session.set_level, session.forget_habits]

table Mode | title: Str       | kind: Kind? {
  relate   | "Relate events"  | :relations
  clocks   | "Fill in clocks" | :clocks
  explore  | "Explore"        | none
}

type Shortcut = answer(Answer) | help

const commands: List<Command<Shortcut>> = [
  Command { id: :answer(:before), label: "Answer “before”", keys: "1" },
  Command { id: :answer(:after), label: "Answer “after”", keys: "2" },
  Command { id: :answer(:concurrent), label: "Answer “concurrent”", keys: "3" },
  Command { id: :help, label: "Show this help", keys: "?" },
]

var mode = Mode.relate
var shows_primer = false
var listener = shortcuts.Listener()
var is_link_broken = false

// A link may also be pasted into a tab that's already open.
task open_link {
  restart on router.fragment()

  @is_link_broken = false
  if router.fragment().is_empty() { return }
  if read_link(router.fragment()) is some(link) {
    explore.open(link)
    @mode = :explore
  } else {
    @is_link_broken = true
    @mode = :relate
  }
}

fn run(shortcut: Shortcut) {
  match shortcut {
    :answer(answer) => match @mode {
      :relate => session.reply(:relations, :relation(answer))
      :clocks => {}
      :explore => quizzing.reply(:relation(answer))
    }
    :help => @shows_primer = true
  }
}

fn resize(level: Level) {
  session.set_level(level)
  explore.follow_size()
}

view Page() {
  <div
    class="page"
    on.keydown={
      // A key that's still held down from one question mustn't answer the next.
      if event.repeat { return }
      if @listener.press(event, commands) is some(shortcut) { run(shortcut) }
    }
  >
    <header class="masthead">
      <hgroup>
        <h1>"Before, After " <em>"or"</em> " Concurrent"</h1>
        <p>"These diagrams are stretched to fool you. Trust the arrows."</p>
      </hgroup>
      <div class="row">
        <tabs.Tabs
          id="modes"
          aria-label="Modes"
          items={Mode.all}
          selected={@mode}
          on.select={@mode = value}
        >
          view label(tab) { {tab.title} }
        </tabs.Tabs>
        <button class="ghost" aria-label="How it works" on.click={@shows_primer = true}>
          <Icon name={icons.circle_question_mark}/><span class="wide-only">"How it works"</span>
        </button>
      </div>
    </header>
    <main>
      <tabs.Panel id="modes" class="sheet">
        if @is_link_broken { <BrokenLink on.dismiss={forget_link()}/> }
        if @mode.kind is some(kind) { <Drilling kind={kind}/> } else { <Explore/> }
      </tabs.Panel>
    </main>
    <aside>
      <Habits/>
      <Sizes on.choose={resize(value)}/>
    </aside>
    if @shows_primer {
      <Primer on.close={@shows_primer = false}>
        <shortcuts.Sheet commands={commands} class="wide-only"/>
      </Primer>
    }
    <Arrowhead/>
    <dialog.ConfirmDialog/>
  </div>
}
