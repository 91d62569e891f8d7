import ./samples { history_of }

test "a stretch whose goal isn't clear stops short of it" {
  history = history_of(3, "A B C<A1")
  (from, goal) = (Drawing(history, [100, 900, 300]), Drawing(history, [100, 200, 300]))
  found = clear_stretch(from, () => copy goal) else panic("there's no milder stretch")
  expect 250 <= found.places[1] <= 300
  expect clear_stretch(from, () => copy from) is none
}
