import widgets/tabs
import ./drill { Kind }
import ./explore { Explore }
import ./question { Question }
import ./session

table Mode | title: Str      | kind: Kind? {
  relate   | "Relate events" | :relations
  explore  | "Explore"       | none
}

var mode = Mode.relate

view Page() {
  <div class="page">
    <header class="masthead">
      <hgroup>
        <h1>"Before, After " <em>"or"</em> " Concurrent"</h1>
        <p>"These diagrams are stretched to fool you. Trust the arrows."</p>
      </hgroup>
      <tabs.Tabs
        id="modes"
        aria-label="Modes"
        items={Mode.all}
        selected={@mode}
        on.select={@mode = value}
      >
        view label(tab) { {tab.title} }
      </tabs.Tabs>
    </header>
    <main>
      <tabs.Panel id="modes" class="sheet">
        if @mode.kind is some(kind) { <Sitting kind={kind}/> } else { <Explore/> }
      </tabs.Panel>
    </main>
  </div>
}

view Sitting(kind: Kind) {
  sitting = session.sitting(kind)

  <Question
    key="{kind.name} {sitting.number} {sitting.shown}"
    drill={sitting.drill}
    at={sitting.shown}
  />
}
