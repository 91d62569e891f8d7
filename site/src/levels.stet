// Random histories, in three sizes.
import json { Json }
import random { Rng }
import ./history { Event, History }

pub table Level | title: Str | process_count: Int | event_count: Int | message_count: Int {
  small         | "Small"    | 3                  | 9                | 3
  medium        | "Medium"   | 3                  | 12               | 5
  large         | "Large"    | 4                  | 14               | 6
}

pub Level is Json

pub fn random_history(edit rng: Rng, level: Level) -> History {
  loop {
    history = simulate(edit rng, level)
    if is_balanced(history, level) { return history }
  }
}

// Runs the processes a step at a time. Each step sends, receives or does something local.
fn simulate(edit rng: Rng, level: Level) -> History {
  var history = History(level.process_count)
  var in_flight = List<Event>()
  var unsent = level.message_count
  for at in 0..level.event_count {
    local_count = level.event_count - at - 2 * unsent - in_flight.size
    choice = rng.below(local_count + unsent + 3 * in_flight.size)
    var event = Event { process: rng.below(level.process_count) }
    if choice < unsent {
      unsent -= 1
      in_flight.push(Event { process: addressee(edit rng, level, event.process), sender: at })
    } else if choice >= unsent + local_count {
      event = in_flight.remove(rng.below(in_flight.size))
    }

    if not history.add(event) { panic("a simulated event was refused") }
  }

  history
}

// Most messages go to a neighbor, since an arrow that crosses other lanes is harder to read.
fn addressee(edit rng: Rng, level: Level, sender: Int) -> Int {
  loop {
    process = rng.below(level.process_count)
    distance = (process - sender).abs()
    if distance > 0 and rng.below(distance * distance) == 0 { return process }
  }
}

// Every process takes part, and no lane is too crowded to stretch.
fn is_balanced(history: History, level: Level) -> Bool {
  talkers =
    history.messages().flat_map(it => [history.process(it.send), history.process(it.receive)])
  every process in 0..level.process_count {
    talkers.has(process) and 2 <= history.lane(process).size <= 5
  }
}
