import random
import ./samples { dragged_at_random, history_of, named, relay }

fn distance_when_posed(seed: u32, first_name: Str, second_name: Str, distance: Int) -> Int {
  var rng = random.new(seed)
  (first, second) = (named(relay(), first_name), named(relay(), second_name))
  places = posed(edit rng, relay(), first, second, distance).places
  places[second] - places[first]
}

test "concurrent events can be posed in either order, or level" (seed: u8) {
  distance = each(-400, 0, 400)
  expect distance_when_posed(seed, "A3", "C2", distance) == distance
}

test "a chain can be squeezed no shorter than its steps" (seed: u8) {
  expect distance_when_posed(seed, "A2", "C2", -400) == 30 + 75 + 30
  expect distance_when_posed(seed, "A2", "C2", 600) == 600
}

test "an arrow that runs through another event is clutter" {
  history = history_of(3, "A B C<A1")
  expect clutter(history, [100, 200, 300]) > 0
  expect clutter(history, [100, 600, 300]) == 0
}

test "a scattered drawing keeps its arrows clear" (seed: u8) {
  var rng = random.new(seed)
  history = history_of(3, "A B B C<A1 B")
  expect clutter(history, scattered(edit rng, history).places) == 0
}

test "a stretch whose goal isn't clear stops short of it" {
  history = history_of(3, "A B C<A1")
  (from, goal) = (Drawing(history, [100, 900, 300]), Drawing(history, [100, 200, 300]))
  found = clear_stretch(from, () => copy goal) else panic("there's no milder stretch")
  expect 250 <= found.places[1] <= 300
  expect clear_stretch(from, () => copy from) is none
}

test "a picture that's been dragged anyhow stretches to a clear one" (
  seed: u32,
  level: Level,
  drags: List<(u8, u16)>,
) {
  var rng = random.new(seed)
  poses = Poses(edit rng, level)
  from = dragged_at_random(poses.first, drags)
  after = poses.stretched(edit rng, from)
  expect after.history == from.history and is_clear(after)
  expect from.history.all().any(event => (after.places[event] - from.places[event]).abs() >= 50)
}
