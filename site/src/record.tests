// Reads meetings such as "xoo", where an x is a slip.
fn after(meetings: Str) -> Record {
  var record = Record {}
  for letter in meetings.bytes {
    record.add(Meeting { habit: :position, is_slip: letter == 'x' })
  }

  record
}

test "a habit is cleared by three good answers in a row" {
  expect after("").standing(:position) == :untested
  expect after("ooox").standing(:position) == :catching
  expect after("xxo").standing(:position) == :fading
  expect after("xoo").standing(:position) == :fading
  expect after("xooo").standing(:position) == :clear
  expect after("x").standing(:backward) == :untested
}

test "only the oldest meeting with the same habit is forgotten" {
  var record = Record {
    meetings: [Meeting { habit: :indirect, is_slip: true }] + after("xoooooox").meetings,
  }

  record.add(Meeting { habit: :position, is_slip: false })
  expect record.recent(:position) == after("ooooooxo").recent(:position)
  expect record.recent(:indirect) == [true] and record.meetings.size == 9
}

// `saved` is what a record held when it was loaded, which may be more than the page would keep.
test "a record has the last eight meetings with each habit" (
  saved: List<Meeting>,
  added: List<Meeting>,
) {
  var record = Record { meetings: copy saved }
  for meeting in added + added + added { record.add(meeting) }

  for habit in Habit.all {
    var latest = List<Bool>()
    for meeting in saved + added + added + added {
      if meeting.habit == habit { latest.push(meeting.is_slip) }
      if latest.size > 8 { _ = latest.remove(0) }
    }

    expect record.recent(habit) == latest
    expect record.meetings.count(it => it.habit == habit) <= max(8, saved.size)
  }
}
