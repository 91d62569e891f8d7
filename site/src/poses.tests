import random
import ./samples { dragged_at_random }

test "a picture that's been dragged anyhow stretches to a clear one" (
  seed: u32,
  level: Level,
  drags: List<(u8, u16)>,
) {
  var rng = random.new(seed)
  poses = Poses(edit rng, level)
  from = dragged_at_random(poses.first, drags)
  after = poses.stretched(edit rng, from)
  expect after.history == from.history and is_clear(after)
  expect from.history.all().any(event => (after.places[event] - from.places[event]).abs() >= 50)
}
