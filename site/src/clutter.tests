import ./samples { history_of }

test "an arrow that runs through another event is clutter" {
  history = history_of(3, "A B C<A1")
  expect clutter(history, [100, 200, 300]) > 0
  expect clutter(history, [100, 600, 300]) == 0
}
