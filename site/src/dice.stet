import random { Rng }

// The rules take a generator, so that a test can give them a seed. The page's come from here.
pub fn new_rng() -> Rng { random.new(Random.below(1_000_000_000_000)) }
