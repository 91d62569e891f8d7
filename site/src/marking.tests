import ./drawing { Drawing }
import ./samples { named, relay }

// The relay's events are listed as A1 B1 C1 A2 B2 B3 C2 A3 B4 C3.
fn asking(first: Str, second: Str) -> Puzzle {
  drawing = Drawing(relay(), [100, 50, 20, 200, 300, 400, 800, 500, 900, 950])
  Puzzle {
    drawing,
    disguise: drawing,
    first: named(relay(), first),
    second: named(relay(), second),
    role: :plain,
  }
}

fn marked(event: Str, clock: Clock) -> List<Text> {
  mistakes(asking("A1", event), :clock(clock)).map(it => {
    "{relay().name(it.first)} {it.given.name}: {it.habits.map(habit => habit.name).join(" ")}"
  })
}

test "a right reply has no mistakes" {
  expect mistakes(asking("A1", "C2"), :relation(:before)).is_empty()
  expect marked("C2", [2, 3, 2]).is_empty()
}

test "a counter that's too high or too low is blamed on the event that it's wrong about" {
  expect marked("C2", [3, 3, 2]) == ["A3 before: position"]
  expect marked("C2", [0, 3, 2]) == ["A2 concurrent: indirect"]
  expect marked("B3", [2, 3, 2]) == ["C2 before: backward"]
}

test "position is only blamed for the count that the picture suggests" {
  expect marked("A3", [3, 3, 0]) == ["B3 before: position"]
  expect marked("A3", [3, 0, 1]) == ["C1 before: position"]
  expect marked("A3", [3, 2, 0]) == ["B2 before: backward"]
}

test "a wrong count of the event's own process, or a missed arrow, is no habit" {
  expect marked("C2", [2, 3, 1]) == ["C2 concurrent: "]
  expect marked("C2", [2, 0, 3]) == ["B3 concurrent: ", "C3 before: "]
}

test "each wrong counter of any possible clock is one mistake" {
  given = [each(0..=3), each(0..=4), each(0..=3)]
  for (event, right) in [("A1", [1, 0, 0]), ("B3", [2, 3, 0]), ("C3", [2, 3, 3])] {
    expect marked(event, given).size == [0, 1, 2].count(at => given[at] != right[at])
  }
}

test "a clock can't count events that don't exist" {
  expect is_possible_clock(relay(), [3, 4, 0])
  expect not is_possible_clock(relay(), each<List<Int>>([4, 4, 0], [0, -1, 0], [0, 0]))
}

test "a mistake that fits two habits makes neither sure" {
  expect sure_habits(mistakes(asking("B1", "A3"), :relation(:before))).is_empty()
  expect sure_habits(mistakes(asking("A1", "C2"), :clock([3, 3, 2]))) == [:position]
}
