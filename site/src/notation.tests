import random
import ./clocks { clocks }
import ./habits { right_answer }
import ./levels { Level, random_history }
import ./samples { described, named, textbook }

fn clock_of(history: History, name: Str) -> List<Int> { clocks(history)[named(history, name)] }

fn refusal(text: Str) -> Text {
  _ = read_history(text) catch refused { return refused.reason }
  "accepted"
}

test "the textbook history is read" {
  history = read_history(textbook)
  expect history.size() == 15 and history.messages().size == 5
  expect ["A4", "B7", "C4"].map(it => clock_of(history, it)) == [[4, 5, 0], [1, 7, 2], [1, 4, 4]]
  expect right_answer(history, named(history, "A3"), named(history, "B3")) == :concurrent
  expect write_history(history) == textbook.replace(", ", "\n")
}

test "order, case, spaces and empty items are ignored" {
  text = each("b1->a2, B:2,, a : 2, A1 -> B2", "\r\n\tb 1 - > a 2\r\nB:\u{a0}2\ra:02\n, ,\nA1->b2,")

  expect write_history(read_history(text)) == "A: 2\nB: 2\nA1 -> B2\nB1 -> A2"
}

test "the smallest and largest histories are accepted" {
  expect refusal(each("A: 1, B: 1", "A: 8, B: 8, A8 -> B1", "D: 1, C: 1, B: 6, A: 8")) == "accepted"
}

test "a loop is spelled out" {
  expect refusal("A: 2, B: 2, C: 2, A2 -> B1, B2 -> C1, C2 -> A1")
    == "A message would arrive before it’s sent, because these events make a loop: A1, A2, B1, B2, C1, C2."
}

test "a refusal gives its reason, and quotes the item as it was typed" {
  (text, start) = each(
    ("", "A history needs at least two processes"),
    (" ,\n,", "A history needs at least two processes"),
    ("A: 3", "A history needs at least two processes"),
    ("A: 2, C: 2", "“C: 2” skips a process"),
    ("B: 2, c :2", "“c :2” skips a process"),
    ("A: 2, B: 2, A: 2", "“A: 2” lists a process for the second time"),
    ("A: 1, B: 1, C: 1, D: 1, E: 1", "“E: 1” goes beyond D"),
    ("A: 9, B: 1", "“A: 9” is out of range"),
    ("A: 0, B: 2", "“A: 0” is out of range"),
    ("A: 8, B: 8, C: 1", "That’s 17 events in all"),
    ("A: 99999999999999999999, B: 1", "“A: 99999999999999999999” is out of range"),
    ("A: -1, B: 2", "“A: -1” is neither"),
    ("A: 2 B: 2", "“A: 2 B: 2” is neither"),
    ("É: 2, B: 2", "“É: 2” is neither"),
  )

  expect refusal(text).starts_with(start)
}

test "a message that makes no sense is refused" {
  (messages, start) = each(
    ("A3 -> B1", "“A3 -> B1” names an event that no listed process has"),
    ("A1 -> B0", "“A1 -> B0” names an event"),
    ("A1 -> z1", "“A1 -> z1” names an event"),
    ("A1 -> B99999999999999999999", "“A1 -> B99999999999999999999” names an event"),
    ("A1 -> A2", "“A1 -> A2” stays on one process"),
    ("A1 => B2", "“A1 => B2” is neither"),
    ("A1 ->", "“A1 ->” is neither"),
    ("A1 -> B1 -> A2", "“A1 -> B1 -> A2” is neither"),
    ("A1 -> B1, B1 -> A2", "“B1 -> A2” uses B1 again"),
    ("A1 -> B1, A2 -> B1", "“A2 -> B1” uses B1 again"),
    ("A1 -> B1, a1->b1", "“a1->b1” uses A1 again"),
  )

  expect refusal("A: 2, B: 2, {messages}").starts_with(start)
}

// Each event's name, with its clock and its sender, which between them say all that there is.
fn facts(history: History) -> List<Text> { described(history, event => "{clocks(history)[event]}") }

test "a history that's written out reads back the same" (seed: u32, level: Level) {
  var rng = random.new(seed)
  history = random_history(edit rng, level)
  again = read_history(write_history(history))
  expect facts(again) == facts(history) and read_history(write_history(again)) == again
}

test "a slip of the keys gives a refusal, or a history with an item for each that was typed" (
  at: u8,
  slip: Text,
) {
  cut = Int(at) % textbook.size
  text = "{textbook[..cut]}{slip}{textbook[cut + 1..]}"
  history = read_history(text) catch refused {
    expect refused.reason.ends_with(".")
    return
  }

  expect history.process_count == text.bytes.count(it => it == ':')
  expect history.messages().size == text.bytes.count(it => it == '>')
}
