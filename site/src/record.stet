// What the page remembers of a student's habits.
import json { Json }
import ./habits { Habit }

// Only so many meetings with each habit are kept, so that old slips are forgiven.
pub const memory = 8

// A meeting with a habit: the student either slipped into it, or saw through a trap for it.
pub data Meeting { habit: Habit, is_slip: Bool }
pub data Record { meetings: List<Meeting> = [] }
pub Record is Json

// Whether each of the latest meetings with this habit was a slip, oldest first.
pub fn Record.recent(self, habit: Habit) -> List<Bool> {
  all = @meetings.filter(it => it.habit == habit)
  all[max(all.size - memory, 0)..].map(it => it.is_slip)
}

pub fn Record.add(edit self, meeting: Meeting) {
  @meetings.push(meeting)
  if @meetings.count(it => it.habit == meeting.habit) > memory {
    _ = @meetings.remove(@meetings.find_where(it => it.habit == meeting.habit) else return)
  }
}

// `weight` is how often a trap is set for a habit, against the others.
pub table Standing | label: Str        | weight: Int {
  untested         | "No sign yet"     | 3
  catching         | "Catches you"     | 6
  fading           | "Improving"       | 3
  clear            | "Not fooling you" | 1
}

// A slip is behind the student once they've seen through three traps in a row.
pub fn Record.standing(self, habit: Habit) -> Standing {
  claim (result == :untested) == every meeting in @meetings { meeting.habit != habit }

  recent = @recent(habit)
  if recent.is_empty() { return :untested }
  match recent.reversed().find(true) {
    some(0) => :catching
    some(1) | some(2) => :fading
    else => :clear
  }
}
