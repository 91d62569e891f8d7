import random

test "a random history has its level's size, and every process talks" (seed: u32, level: Level) {
  var rng = random.new(seed)
  history = random_history(edit rng, level)
  expect history.size() == level.event_count
  expect history.messages().size == level.message_count

  // No event is the end of two arrows.
  ends = history.messages().flat_map(it => [it.send, it.receive])
  expect Set.of(ends).size == 2 * level.message_count
  expect Set.of(ends.map(event => history.process(event))).size == level.process_count
}
