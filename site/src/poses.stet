// A generated history for Explore, which can always be stretched.
import random { Rng }
import ./clutter { is_clear }
import ./drawing { Drawing }
import ./layout { scattered }
import ./levels { Level, random_history }
import ./stretch { clear_stretch, differs, visible_change }

// Two clear drawings of one history. They're so unlike that no picture, however it's been dragged,
// looks like both, so there's always somewhere to stretch to.
pub type Poses { pub readonly first: Drawing, spare: Drawing }
  claim @spare.history == @first.history and is_clear(@first) and is_clear(@spare)
  claim differs(@first, @spare, 2 * visible_change)

// Draws histories until one has two such drawings.
pub fn Poses.new(edit rng: Rng, level: Level) -> Poses {
  loop {
    history = random_history(edit rng, level)
    first = scattered(edit rng, history)
    spare = scattered(edit rng, history)
    if is_clear(first) and is_clear(spare) and differs(first, spare, 2 * visible_change) {
      return Poses { first, spare }
    }
  }
}

pub fn Poses.stretched(self, edit rng: Rng, from: Drawing) -> Drawing {
  require from.history == @first.history
  claim result.history == from.history
    and is_clear(result)
    and differs(from, result, visible_change)

  clear_stretch(from, () => scattered(edit rng, from.history))
    else if differs(from, @first, visible_change) { @first } else { @spare }
}
