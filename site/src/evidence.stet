// The notes that show how one event stands to all the others, or why two stand as they do.
import ./chains { Chain, concurrent_with, future, past, relate }
import ./clocks { clock_text, clocks, is_below }
import ./diagram { ClockKind }
import ./history { History }
import ./lamport { compare, lamport_numbers, sources }

pub view Name(history: History, event: Int, is_asked: Bool = false) {
  <b class="name" class.asked={is_asked}>{history.name(event)}</b>
}

pub view EventNotes(history: History, event: Int, kind: ClockKind) {
  <Horizons history={history} event={event}/>
  match kind {
    :vector => <VectorNote history={history} event={event}/>
    :lamport => <LamportNote history={history} event={event}/>
  }
}

view Horizons(history: History, event: Int) {
  name = history.name(event)

  <dl class="note horizons">
    <Group title="Before {name}" history={history} events={past(history, event)} class="past"/>
    <Group title="After {name}" history={history} events={future(history, event)} class="future"/>
    <Group
      title="Concurrent"
      history={history}
      events={concurrent_with(history, event)}
      class="rest"
    />
  </dl>
}

view Group(title: Str, history: History, events: [Int], ...div) {
  <div ...>
    <dt>{title}</dt>
    <dd>
      for event in events.sorted_by(it => history.process(it)) {
        <Name history={history} event={event}/>
      }
      if events.is_empty() { "Nothing" }
    </dd>
  </div>
}

view VectorNote(history: History, event: Int) {
  name = history.name(event)

  <p class="note">
    <b>"{name}’s clock is {clock_text(clocks(history)[event])}."</b>
    if past(history, event).is_empty() {
      "Nothing leads to {name}, so it counts only {name} itself."
    } else {
      "It counts the gold events on each process, and {name} itself."
    }
    " Pick another event to relate the two."
  </p>
}

view LamportNote(history: History, event: Int) {
  numbers = lamport_numbers(history)
  terms = sources(history, event).map(source => "{history.name(source)}’s {numbers[source]}")

  <p class="note numbers">
    <b>"{history.name(event)}’s Lamport number is {numbers[event]}."</b>
    match terms {
      [] => "The count starts here."
      [only] => "It’s one more than {only}."
      else => "It’s one more than the larger of {terms.join(" and ")}."
    }
    " Pick another event to relate the two."
  </p>
}

pub view PairNotes(history: History, first: Int, second: Int, kind: ClockKind) {
  <div class="note"><Relation history={history} first={first} second={second}/></div>
  <div class="note">
    match kind {
      :vector => <ClockComparison history={history} first={first} second={second}/>
      :lamport => <LamportComparison history={history} first={first} second={second}/>
    }
  </div>
}

// One sentence, with the chain spelled out below it if there is one.
pub view Relation(history: History, first: Int, second: Int) {
  (one, other) = (history.name(first), history.name(second))

  match relate(history, first, second) {
    :before(chain) => {
      <p class="fact">"{one} happened before {other}, by this chain:"</p>
      <Route history={history} events={chain} class="chain"/>
    }
    :after(chain) => {
      <p class="fact">"{one} happened after {other}, by this chain:"</p>
      <Route history={history} events={chain} class="chain"/>
    }
    :concurrent => <p class="fact">
      "{one} and {other} are concurrent. No chain leads from either to the other."
    </p>
  }
}

// A chain or a false trail, with a word on each hop.
pub view Route(history: History, events: Chain, ...ol) {
  <ol class="route" ...>
    for at, event in events key at {
      <li>
        if at > 0 {
          hop = hop_between(history, events[at - 1], event)
          <small class="via" class.broken={hop.is_broken}>{hop.word}</small>
        }
        <Name history={history} event={event}/>
      </li>
    }
  </ol>
}

// How a route gets from one event to the next. A broken hop is one that no chain could take.
table Hop  | word: Str  | is_broken: Bool {
  local    | "then"     | false
  message  | "sends"    | false
  earlier  | "earlier"  | true
  reversed | "backward" | true
}

fn hop_between(history: History, from: Int, to: Int) -> Hop {
  is_local = history.process(from) == history.process(to)
  if history.is_step(from, to) {
    return if is_local { :local } else { :message }
  }

  if is_local { :earlier } else { :reversed }
}

// What this says comes from the two clocks alone, and not from the chains.
pub view ClockComparison(history: History, first: Int, second: Int) {
  all = clocks(history)
  (one, other) = (history.name(first), history.name(second))

  <div class="comparison">
    <span>
      <Name history={history} event={first}/><Counters clock={all[first]} rival={all[second]}/>
    </span>
    <span>
      <Name history={history} event={second}/><Counters clock={all[second]} rival={all[first]}/>
    </span>
    <p>
      if is_below(all[first], all[second]) {
        "The clocks agree: {one}’s is nowhere ahead of {other}’s."
      } else if is_below(all[second], all[first]) {
        "The clocks agree: {other}’s is nowhere ahead of {one}’s."
      } else {
        "The clocks agree: each is ahead somewhere."
      }
    </p>
  </div>
}

view LamportComparison(history: History, first: Int, second: Int) {
  numbers = lamport_numbers(history)
  pair = compare(history, first, second)
  (one, other) = (history.name(pair.lower), history.name(pair.upper))
  both = "{one} has {numbers[pair.lower]} and {other} has {numbers[pair.upper]}."

  <p class="numbers">
    match pair.reading {
      :ordered => "{both} {one} happened before {other}."
      :tied => "{one} and {other} both have {numbers[pair.lower]}, so they’re concurrent."
      :misleading => "{both} But they’re concurrent, which these numbers can’t show: a smaller number doesn’t mean that there’s a chain."
    }
  </p>
}

// A clock, with each counter marked that's larger than its rival's.
pub view Counters(clock: [Int], rival: [Int]) {
  <span class="counters">
    "["
    for process, counter in clock key process {
      if process > 0 { ", " }
      <span class.ahead={counter > rival[process]}>"{counter}"</span>
    }
    "]"
  </span>
}
