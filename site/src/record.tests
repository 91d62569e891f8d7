// Reads meetings such as "xoo", where an x is a slip.
fn after(meetings: Str) -> Record {
  var record = Record {}
  for letter in meetings.bytes {
    record.add(Meeting { habit: :position, is_slip: letter == 'x' })
  }

  record
}

test "a habit is cleared by three good answers in a row" {
  expect after("").standing(:position) == :untested
  expect after("ooox").standing(:position) == :catching
  expect after("xxo").standing(:position) == :fading
  expect after("xoo").standing(:position) == :fading
  expect after("xooo").standing(:position) == :clear
  expect after("x").standing(:backward) == :untested
}

test "only the oldest meeting with the same habit is forgotten" {
  var record = Record {
    meetings: [Meeting { habit: :indirect, is_slip: true }] + after("xoooooox").meetings,
  }

  record.add(Meeting { habit: :position, is_slip: false })
  expect record.recent(:position) == after("ooooooxo").recent(:position)
  expect record.recent(:indirect) == [true] and record.meetings.size == 9
}
