// The rules in a minute, on a worked example.
import widgets/dialog
import ./clocks { clock_text, clocks }
import ./diagram { Diagram }
import ./drawing { Drawing }
import ./highlights { Highlight }
import ./history { Event, History }
import ./lamport { lamport_numbers }

const example = draw_example()
const a1 = 0
const a2 = 5
const c2 = 4

// A1 sends to B1, and B2 sends to C2. A2 comes too late to be passed on.
fn draw_example() -> Drawing {
  events = [
    Event { process: 0 },
    Event { process: 1, sender: 0 },
    Event { process: 1 },
    Event { process: 2 },
    Event { process: 2, sender: 2 },
    Event { process: 0 },
  ]

  var history = History(3)
  for event in events { _ = history.add(event) }

  Drawing(history, [50, 300, 600, 150, 900, 420])
}

pub view Primer(on.close, children: view()) {
  history = example.history
  numbers = lamport_numbers(history)

  <dialog.Dialog class="primer" aria-label="How it works" on.close={on.close()}>
    <h2 tabindex="-1" autofocus>"How it works"</h2>
    <p>"Each line is a process, each circle is an event, and each arrow is a message."</p>
    <Diagram
      drawing={example}
      highlight={Highlight { pair: (a1, c2) }}
      asked={[a1, c2]}
      stamps={:shown(:vector)}
    />
    <p>
      <b>"A1 is before C2,"</b>
      " because the green chain leads there. A chain may go right along a process, and forward along an arrow."
    </p>
    <p>
      <b>"A2 and C2 are concurrent,"</b>
      " because no chain leads either way. A2 is drawn further left, but it could as well be drawn further right."
    </p>
    <p>
      <b>"C2’s vector clock is {clock_text(clocks(history)[c2])}."</b>
      " It counts the events of A, B and C that have a chain to C2, and C2 itself."
    </p>
    <p>
      <b>"C2’s Lamport number is {numbers[c2]},"</b>
      " one more than the larger of the previous event’s and, for a receive, its send’s. "
      "Numbers rise along a chain, but a smaller one doesn’t mean “before”: "
      "A2 has {numbers[a2]}, and is concurrent with C2."
    </p>
    children()
    <footer><button class="primary" on.click={on.close()}>"Got it"</button></footer>
  </dialog.Dialog>
}
