// A history as someone writes it down: how many events each process has, and its messages, in any
// order. Unlike a `History`, an outline may make no sense.
import ./history { Event, History, max_events, max_processes, numbers_follow_steps, process_name }

pub const max_lane_events = 8

// B3 is number 3 of process 1.
pub data Label { process: Int, number: Int }
pub data Lane { process: Int, count: Int }
pub data Arrow { from: Label, to: Label }
pub data Outline { lanes: List<Lane> = [], arrows: List<Arrow> = [] }

pub type LaneFault = unknown | repeated | miscounted | after_a_gap
pub type ArrowFault = unlisted | local | shares(Label)

// A lane or an arrow is blamed by its place in its list.
pub type Flaw =
  | too_few_processes
  | too_many_events
  | lane(at: Int, fault: LaneFault)
  | arrow(at: Int, fault: ArrowFault)
  | circular(List<Label>)

pub fn Label.name(self) -> Text { "{process_name(@process)}{@number}" }

pub fn label_of(history: History, event: Int) -> Label {
  Label { process: history.process(event), number: history.number(event) }
}

fn Outline.has(self, label: Label) -> Bool {
  @lanes.any(lane => lane.process == label.process and 1 <= label.number <= lane.count)
}

fn Outline.sender(self, receive: Label) -> Label? {
  @arrows.first_where(arrow => arrow.to == receive)?.from
}

// There are two to four processes, once each, from A with none skipped. Each has 1 to 8 events,
// with at most 16 in all.
spec fn Outline.has_lawful_lanes(self) -> Bool {
  2 <= @lanes.size <= 4
    and every lane in @lanes { 0 <= lane.process < @lanes.size and 1 <= lane.count <= 8 }
    and every at, lane in @lanes {
      every earlier in 0..at { @lanes[earlier].process != lane.process }
    }
    and @lanes.sum(lane => lane.count) <= 16
}

// Each message joins listed events on different processes, and no event is an end of two.
spec fn Outline.has_lawful_arrows(self) -> Bool {
  every at, arrow in @arrows {
    @has(arrow.from)
      and @has(arrow.to)
      and arrow.from.process != arrow.to.process
      and every earlier in 0..at {
        other = @arrows[earlier]
        other.from != arrow.from
          and other.from != arrow.to
          and other.to != arrow.from
          and other.to != arrow.to
      }
  }
}

spec fn Outline.is_step(self, from: Label, to: Label) -> Bool {
  @has(from)
    and @has(to)
    and ((from.process == to.process and from.number + 1 == to.number)
      or @arrows.has(Arrow { from, to }))
}

// Each of these events leads to the next, and the last leads back to the first.
spec fn Outline.is_loop(self, events: [Label]) -> Bool {
  events.size > 0
    and @is_step(events[events.size - 1], events[0])
    and every at in 1..events.size { @is_step(events[at - 1], events[at]) }
}

// The history has just these processes, events and messages.
spec fn Outline.describes(self, history: History) -> Bool {
  history.process_count == @lanes.size
    and every lane in @lanes {
      history.count_before(history.size(), lane.process) == lane.count
    }
    and every receive in 0..history.size() {
      every send in 0..history.size() {
        history.is_crossing(send, receive)
          == @arrows.has(Arrow { from: label_of(history, send), to: label_of(history, receive) })
      }
    }
}

// The processes are in order, and the messages are in the order of their sends' names.
pub fn outline_of(history: History) -> Outline {
  claim result.describes(history)

  proof labels_differ(history)
  arrows = history.messages().map(message => {
    Arrow { from: label_of(history, message.send), to: label_of(history, message.receive) }
  })

  Outline {
    lanes: List.filled_by(history.process_count, process => {
      Lane { process, count: history.lane(process).size }
    }),
    arrows: arrows.sorted_by(arrow => (arrow.from.process, arrow.from.number)),
  }
}

pub fn Outline.history(self) -> History fails Flaw {
  claim if succeeds {
    @has_lawful_lanes() and @has_lawful_arrows() and @describes(result)
  }

  // It's only refused if it breaks a rule, and a loop that's blamed is really there.
  claim if fails flaw {
    match flaw {
      :circular(events) => @is_loop(events)
      :arrow(_, _) => not @has_lawful_arrows()
      else => not @has_lawful_lanes()
    }
  }

  @check_lanes()
  @check_arrows()
  @played()
}

fn Outline.check_lanes(self) fails Flaw {
  claim succeeds == @has_lawful_lanes()
  claim if fails flaw { flaw is :too_few_processes | :too_many_events | :lane(_, _) }

  for at, lane in @lanes {
    if not 0 <= lane.process < max_processes { fail :lane(at, :unknown) }
    if @lanes[..at].any(other => other.process == lane.process) { fail :lane(at, :repeated) }
    if not 1 <= lane.count <= max_lane_events { fail :lane(at, :miscounted) }
  }

  if @lanes.size < 2 { fail :too_few_processes }
  if @lanes.find_where(lane => lane.process >= @lanes.size) is some(at) {
    fail :lane(at, :after_a_gap)
  }

  if @lanes.sum(lane => lane.count) > max_events { fail :too_many_events }
}

fn Outline.check_arrows(self) fails Flaw {
  claim succeeds == @has_lawful_arrows()
  claim if fails flaw { flaw is :arrow(_, _) }

  for at, arrow in @arrows {
    if not (@has(arrow.from) and @has(arrow.to)) { fail :arrow(at, :unlisted) }
    if arrow.from.process == arrow.to.process { fail :arrow(at, :local) }
    if @arrows[..at].any(it => it.touches(arrow.from)) { fail :arrow(at, :shares(arrow.from)) }
    if @arrows[..at].any(it => it.touches(arrow.to)) { fail :arrow(at, :shares(arrow.to)) }
  }
}

fn Arrow.touches(self, event: Label) -> Bool { @from == event or @to == event }

// Runs the processes, each of which waits for a message that hasn't been sent yet. They take turns
// in a fixed way, so the order of an outline's items makes no difference.
fn Outline.played(self) -> History fails Flaw {
  proved require @has_lawful_lanes() and @has_lawful_arrows()
  claim if succeeds { @describes(result) }
  claim if fails flaw { flaw is :circular(events) and @is_loop(events) }

  var history = History(@lanes.size)
  loop {
    invariant @begins_with(history)

    due = @lanes.map(lane => next_on(history, lane.process)).filter(label => @has(label))
    if due.is_empty() {
      proof labels_differ(history)
      return history
    }

    next = due
        .filter(label => @awaited(history, label) is none)
        .min_by(it => (it.number, it.process))
      else fail :circular(@loop_behind(history, due[0]))
    @play(edit history, next)
  }
}

// The history has only listed events, and each of them receives just what the outline says.
spec fn Outline.begins_with(self, history: History) -> Bool {
  history.process_count == @lanes.size
    and every lane in @lanes {
      history.count_before(history.size(), lane.process) <= lane.count
    }
    and every at, event in history.events {
      @sender(label_of(history, at)) == event.sender.map(send => label_of(history, send))
    }
}

proof fn labels_differ(history: History) {
  claim every one in 0..history.size() {
    every other in 0..history.size() {
      if label_of(history, one) == label_of(history, other) { one == other }
    }
  } by {
    numbers_follow_steps(history, one, other)
  }
}

fn Outline.play(self, edit history: History, next: Label) {
  proved require @has_lawful_lanes() and @begins_with(history)
  proved require @has(next) and next == next_on(history, next.process)
  claim @begins_with(history)

  sender = @sender(next).map(send => history.lane(send.process)[send.number - 1])
  if not history.add(Event { process: next.process, sender }) { panic("a due event was refused") }
}

fn next_on(history: History, process: Int) -> Label {
  Label { process, number: history.count_before(history.size(), process) + 1 }
}

fn has_happened(history: History, event: Label) -> Bool {
  event.number < next_on(history, event.process).number
}

// The send that this event is still waiting for.
fn Outline.awaited(self, history: History, event: Label) -> Label? {
  send = try @sender(event)
  if has_happened(history, send) { none } else { send }
}

// Every process is stuck, so each event that's still to come waits for another. Going back from
// one to the next has to come round.
fn Outline.loop_behind(self, history: History, start: Label) -> List<Label> {
  proved require @has_lawful_arrows() and @has(start) and not has_happened(history, start)
  proved require every lane in @lanes {
    next = next_on(history, lane.process)
    if @has(next) { @awaited(history, next) is not none }
  }

  claim @is_loop(result)

  var trail: List<Label> = [start]
  loop {
    invariant trail.size > 0 and @has(trail[0]) and not has_happened(history, trail[0])
    invariant every at in 1..trail.size { @is_step(trail[at - 1], trail[at]) }

    event = trail[0]
    cause = @awaited(history, event) else Label { ..event, number: event.number - 1 }
    if trail.find(cause) is some(at) { return [cause] + trail[..at] }
    trail.insert(0, cause)
  }
}
