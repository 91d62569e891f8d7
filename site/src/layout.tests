import random
import ./samples { history_of, named, relay }

fn distance_when_posed(seed: u32, first_name: Str, second_name: Str, distance: Int) -> Int {
  var rng = random.new(seed)
  (first, second) = (named(relay(), first_name), named(relay(), second_name))
  places = posed(edit rng, relay(), first, second, distance).places
  places[second] - places[first]
}

test "concurrent events can be posed in either order, or level" (seed: u8) {
  distance = each(-400, 0, 400)
  expect distance_when_posed(seed, "A3", "C2", distance) == distance
}

test "a chain can be squeezed no shorter than its steps" (seed: u8) {
  expect distance_when_posed(seed, "A2", "C2", -400) == 30 + 75 + 30
  expect distance_when_posed(seed, "A2", "C2", 600) == 600
}

test "a scattered drawing keeps its arrows clear" (seed: u8) {
  var rng = random.new(seed)
  history = history_of(3, "A B B C<A1 B")
  expect clutter(history, scattered(edit rng, history).places) == 0
}
