import ./samples { named, names, relay }

test "a draft is a clock once every process has a count that's possible" {
  expect Draft { fields: ["3", " 04 ", "0", "junk"] }.clock(relay()) == [3, 4, 0]
  expect Draft { fields: ["3", "", "0", ""] }.clock(relay()) is none
  expect Draft { fields: ["3", "", "0", ""] }.complaint(relay()) is none
}

test "a count that makes no sense is complained of" {
  draft = Draft { fields: ["1", each("5", "-1", "1.5", "two", "99999999999999999999999"), "0", ""] }
  expect draft.clock(relay()) is none
  expect draft.complaint(relay()) == "B’s counter has to be a number from 0 to 4."
}

test "pressing an event counts up to it, and pressing it again takes it off" {
  var draft = Draft {}
  draft.toggle(relay(), named(relay(), "B3"))
  draft.toggle(relay(), named(relay(), "A1"))
  expect names(relay(), draft.counted(relay())) == "A1 B1 B2 B3"
  draft.toggle(relay(), named(relay(), "A1"))
  expect draft.fields == ["0", "3", "", ""]
}
