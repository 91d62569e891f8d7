// A history says what happened and who told whom. It has no times, so nothing that is worked out
// from it can depend on how it's drawn.

pub const max_processes = 4
pub const max_events = 14

// An event that receives a message names the event that sent it.
pub data Event { process: Int, sender: Int? = none }
pub data Message { key send: Int, receive: Int }

// An event is known by its place in `events`, where every cause comes before its effects. Two
// events of different processes are in no meaningful order there.
pub type History { pub readonly process_count: Int, pub readonly events: List<Event> }
  claim 1 <= @process_count <= max_processes and @events.size <= max_events
  claim every event in @events { 0 <= event.process < @process_count }
  // A message comes from an event that has already happened, on another process.
  claim every at, event in @events {
    if event.sender is some(send) { 0 <= send < at and @events[send].process != event.process }
  }

pub fn History.new(process_count: Int) -> History {
  require 1 <= process_count <= max_processes

  History { process_count, events: [] }
}

// Returns false if the event can't come next.
pub fn History.add(edit self, event: Event) -> Bool {
  claim @events == if result { old @events + [event] } else { old @events }

  if @events.size == max_events or not 0 <= event.process < @process_count { return false }
  if event.sender is some(send) {
    if not @has(send) or @process(send) == event.process { return false }
    if @receiver(send) is not none { return false }
  }

  @events.push(event)
  true
}

pub fn History.size(self) -> Int { @events.size }
pub fn History.has(self, event: Int) -> Bool { 0 <= event < @events.size }
pub fn History.process(self, event: Int) -> Int { @events[event].process }
pub fn History.all(self) -> List<Int> { List.filled_by(@events.size, event => event) }

pub fn History.receiver(self, send: Int) -> Int? {
  @events.find_where(event => event.sender == send)
}

pub fn History.messages(self) -> List<Message> {
  @all().filter_map(receive => Message { send: try @events[receive].sender, receive })
}

// One link of a chain: on to a later event of the same process, or along a message.
pub fn History.is_step(self, from: Int, to: Int) -> Bool {
  0 <= from < to < @events.size
    and (@events[from].process == @events[to].process or @events[to].sender == from)
}

// The events of one process, in order.
pub fn History.lane(self, process: Int) -> List<Int> {
  @all().filter(event => @process(event) == process)
}

// How many events of this process are listed before `end`.
pub fn History.count_before(self, end: Int, process: Int) -> Int {
  @events[..end].count(event => event.process == process)
}

// An event's place among those of its process, counting from 1.
pub fn History.number(self, event: Int) -> Int { @count_before(event, @process(event)) + 1 }

pub fn process_name(process: Int) -> Str { ["A", "B", "C", "D"][process] }

// The second event of the first process is "A2".
pub fn History.name(self, event: Int) -> Text { "{process_name(@process(event))}{@number(event)}" }
