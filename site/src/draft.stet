// A clock that's being filled in. It has the text of one field for each process.
import ./clocks { Clock }
import ./history { History, max_processes, process_name }
import ./marking { is_possible_clock }

pub data Draft { fields: List<Text> = List.filled(max_processes, "") }

pub fn Draft.is_blank(self) -> Bool { @fields.all(field => field.is_blank()) }

pub fn Draft.counter(self, history: History, process: Int) -> Int? {
  counter = try @fields[process].trim().parse_digits(10)
  if counter <= history.lane(process).size { counter } else { none }
}

// The whole clock, or none if a field is blank or makes no sense.
pub fn Draft.clock(self, history: History) -> Clock? {
  // What's typed is what's marked, and it's always a clock that can be marked.
  claim (result is none)
    == any process in 0..history.process_count { @counter(history, process) is none }
  claim if result is some(clock) {
    is_possible_clock(history, clock)
      and every process, counter in clock { @counter(history, process) == counter }
  }

  var clock = Clock()
  for process in 0..history.process_count { clock.push(try @counter(history, process)) }

  clock
}

// What's wrong with the first field that makes no sense. A blank one is just unfinished.
pub fn Draft.complaint(self, history: History) -> Text? {
  for process in 0..history.process_count {
    if @fields[process].is_blank() or @counter(history, process) is not none { continue }
    return "{process_name(process)}’s counter has to be a number from 0 to {history.lane(process).size}."
  }

  none
}

// Counts a process's events up to this one. If it was already the last counted, it's taken off.
pub fn Draft.toggle(edit self, history: History, event: Int) {
  (process, number) = (history.process(event), history.number(event))
  @fields[process] = "{if @counter(history, process) == number { number - 1 } else { number }}"
}

pub fn Draft.counted(self, history: History) -> List<Int> {
  history.all().filter(
    event => @counter(history, history.process(event)) is some(counter)
      and history.number(event) <= counter
  )
}
