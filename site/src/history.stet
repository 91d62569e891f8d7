// A history says what happened and who told whom. It has no times, so nothing that is worked out
// from it can depend on how it's drawn.

pub const max_processes = 4
pub const max_events = 16

// An event that receives a message names the event that sent it.
pub data Event { process: Int, sender: Int? = none }
pub data Message { key send: Int, receive: Int }

// An event is known by its place in `events`, where every cause comes before its effects. Two
// events of different processes are in no meaningful order there.
pub type History { pub readonly process_count: Int, pub readonly events: List<Event> }
  claim 1 <= @process_count <= max_processes and @events.size <= max_events
  claim every event in @events { 0 <= event.process < @process_count }
  // A message comes from an event that has already happened, on another process.
  claim every at, event in @events {
    if event.sender is some(send) { 0 <= send < at and @events[send].process != event.process }
  }
  // No message is received twice.
  claim every at, event in @events {
    every earlier in 0..at {
      event.sender is none or @events[earlier].sender != event.sender
    }
  }

pub fn History.new(process_count: Int) -> History {
  require 1 <= process_count <= max_processes
  claim result.process_count == process_count and result.events.is_empty()

  History { process_count, events: [] }
}

// There's room for the event, and any message that it receives is in flight from another process.
spec fn can_come_next(history: History, event: Event) -> Bool {
  history.events.size < max_events
    and 0 <= event.process < history.process_count
    and if event.sender is some(send) {
      0 <= send < history.events.size
        and history.events[send].process != event.process
        and every other in history.events { other.sender != send }
    }
}

// Returns false if the event can't come next.
pub fn History.add(edit self, event: Event) -> Bool {
  claim result == can_come_next(old self, event)
  claim @process_count == old @process_count
  claim @events == if result { old @events + [event] } else { old @events }

  if @events.size == max_events or not 0 <= event.process < @process_count { return false }
  if event.sender is some(send) {
    if not @has(send) or @process(send) == event.process { return false }
    if @receiver(send) is not none { return false }
  }

  @events.push(event)
  true
}

pub fn History.size(self) -> Int { @events.size }
pub fn History.has(self, event: Int) -> Bool { 0 <= event < @events.size }
pub fn History.process(self, event: Int) -> Int { @events[event].process }

pub fn History.all(self) -> List<Int> {
  claim result.size == @events.size and every at, event in result { event == at }

  List.filled_by(@events.size, event => event)
}

// The events in the order of their names, which is the same however they're listed.
pub fn History.by_name(self) -> List<Int> { @all().sorted_by(event => @process(event)) }

pub fn History.receiver(self, send: Int) -> Int? {
  claim every receive, event in @events { (result == receive) == (event.sender == send) }

  @events.find_where(event => event.sender == send)
}

// The event just before this one on its process.
pub fn History.previous(self, event: Int) -> Int? {
  require @has(event)
  claim if result is some(before) {
    @is_step(before, event) and @process(before) == @process(event)
  }

  claim every other in 0..event {
    if @process(other) == @process(event) { result is some(before) and other <= before }
  }

  @events[..event].find_last_where(other => other.process == @process(event))
}

// The arrows of a diagram. They are just the steps that lead from one process to another.
pub fn History.messages(self) -> List<Message> {
  claim every arrow in result { @is_crossing(arrow.send, arrow.receive) }
  claim every receive in 0..@size() {
    every send in 0..@size() {
      if @is_crossing(send, receive) { result.has(Message { send, receive }) }
    }
  }

  // The page tells arrows apart by their sends, so two with the same one couldn't both be drawn.
  claim every at, arrow in result {
    every earlier in 0..at { result[earlier].send != arrow.send }
  }

  @all().filter_map(receive => Message { send: try @events[receive].sender, receive })
}

// One link of a chain: on to a later event of the same process, or along a message.
pub fn History.is_step(self, from: Int, to: Int) -> Bool {
  0 <= from < to < @events.size
    and (@events[from].process == @events[to].process or @events[to].sender == from)
}

pub spec fn History.is_crossing(self, from: Int, to: Int) -> Bool {
  @is_step(from, to) and @process(from) != @process(to)
}

// The events of one process, in order.
pub fn History.lane(self, process: Int) -> List<Int> {
  claim result.size == @count_before(@size(), process)
  claim every at, event in result {
    @has(event) and @process(event) == process and @number(event) == at + 1
  }

  var lane = List<Int>()
  for at, event in @events {
    if event.process == process { lane.push(at) }
  }

  lane
}

// How many events of this process are listed before `end`.
pub fn History.count_before(self, end: Int, process: Int) -> Int {
  @events[..end].count(event => event.process == process)
}

// An event's place among those of its process, counting from 1.
pub fn History.number(self, event: Int) -> Int { @count_before(event, @process(event)) + 1 }

pub fn process_name(process: Int) -> Str { ["A", "B", "C", "D"][process] }

// The second event of the first process is "A2".
pub fn History.name(self, event: Int) -> Text { "{process_name(@process(event))}{@number(event)}" }

// On each process, the events before `end` are those with the lowest numbers.
pub proof fn numbers_follow_order(history: History, end: Int) {
  require 0 <= end <= history.size()
  claim every other in 0..history.size() {
    (history.number(other) <= history.count_before(end, history.process(other))) == (other < end)
  }
}

// Numbers go up along a process, so no two of its events share one.
pub proof fn numbers_follow_steps(history: History, one: Int, other: Int) {
  require history.has(one) and history.has(other)
  require history.process(one) == history.process(other)
  claim (history.number(one) < history.number(other)) == history.is_step(one, other)
  claim 1 <= history.number(one) <= history.count_before(history.size(), history.process(one))

  numbers_follow_order(history, other)
}
