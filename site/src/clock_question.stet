// The parts of a question that asks for an event's vector clock.
import ./chains { find_chain }
import ./clocks { Clock, clock_text, clocks }
import ./draft { Draft }
import ./evidence { Name, Route }
import ./history { History, process_name }
import ./puzzles { Puzzle }

pub view ClockPrompt(puzzle: Puzzle) {
  "What is the vector clock of "
  <Name history={puzzle.drawing.history} event={puzzle.second} is_asked/>
  "?"
}

pub view ClockForm(puzzle: Puzzle, edit draft: Draft, on.check: Clock) {
  live history = puzzle.drawing.history
  var has_tried = false
  live complaint = @draft.complaint(@history)
    else if @has_tried and @draft.clock(@history) is none {
      "Give every process a counter, even if it’s 0."
    } else {
      ""
    }

  fn check() {
    @has_tried = true
    if @draft.clock(@history) is some(clock) { on.check(clock) }
  }

  <form class="clock-form" on.submit={check()}>
    <div class="vector">
      for process in 0..@history.process_count {
        <label>
          {process_name(process)}
          <input
            inputmode="numeric"
            autocomplete="off"
            placeholder="?"
            value={@draft.fields[process]}
            on.input={@draft.fields[process] = value}
          />
        </label>
      }
    </div>
    <button class="primary">"Check"</button>
  </form>
  <p class="hint danger" role="alert">{@complaint}</p>
  <p class="hint">
    "Count {@history.name(puzzle.second)} itself, and each event with a chain to it. "
    "Type the counts, or press each process’s last such event."
  </p>
}

pub view ClockEvidence(puzzle: Puzzle, given: [Int]) {
  history = puzzle.drawing.history
  clock = clocks(history)[puzzle.second]

  <div class="note">
    <p class="fact">"{history.name(puzzle.second)}’s clock is {clock_text(clock)}."</p>
    for process, counter in clock key process {
      <div class="reason" class.missed={counter != given[process]}>
        <span class="count">
          "{process_name(process)}: {counter}"
          if counter != given[process] { <em>", not {given[process]}"</em> }
        </span>
        <Reason history={history} event={puzzle.second} process={process} counter={counter}/>
      </div>
    }
  </div>
}

// A counter is borne out by a chain from the last event that it counts.
view Reason(history: History, event: Int, process: Int, counter: Int) {
  if counter == 0 {
    <p>"No chain leads from {process_name(process)} to {history.name(event)}."</p>
  } else if find_chain(history, history.lane(process)[counter - 1], event) is some(chain) {
    <Route history={history} events={chain} class="past"/>
  } else {
    <p>"It counts {process_name(process)}’s events up to and including itself."</p>
  }
}
