import widgets/dialog
import widgets/tabs
import ./sidebar { Habits, Sizes }
import ./diagram { Arrowhead }
import ./drill { Kind }
import ./explore { Explore }
import ./levels { Level }
import ./progress { Progress }
import ./question { Question }
import ./report { Report }
import ./session

table Mode | title: Str       | kind: Kind? {
  relate   | "Relate events"  | :relations
  clocks   | "Fill in clocks" | :clocks
  explore  | "Explore"        | none
}

var mode = Mode.relate

fn resize(level: Level) {
  session.set_level(level)
  explore.start_again()
}

view Page() {
  <div class="page">
    <header class="masthead">
      <hgroup>
        <h1>"Before, After " <em>"or"</em> " Concurrent"</h1>
        <p>"These diagrams are stretched to fool you. Trust the arrows."</p>
      </hgroup>
      <tabs.Tabs
        id="modes"
        aria-label="Modes"
        items={Mode.all}
        selected={@mode}
        on.select={@mode = value}
      >
        view label(tab) { {tab.title} }
      </tabs.Tabs>
    </header>
    <main>
      <tabs.Panel id="modes" class="sheet">
        if @mode.kind is some(kind) { <Sitting kind={kind}/> } else { <Explore/> }
      </tabs.Panel>
    </main>
    <aside>
      <Habits/>
      <Sizes on.choose={resize(value)}/>
    </aside>
    <Arrowhead/>
    <dialog.ConfirmDialog/>
  </div>
}

view Sitting(kind: Kind) {
  sitting = session.sitting(kind)

  <Progress drill={sitting.drill} shown={sitting.shown}/>
  if sitting.shown is some(at) {
    <Question key="{kind.name} {sitting.number} {at}" drill={sitting.drill} at={at}/>
  } else {
    <Report drill={sitting.drill}/>
  }
}
