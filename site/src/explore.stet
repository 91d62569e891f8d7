// A diagram with no questions, to poke at.
import random
import ./diagram { Diagram }
import ./drawing { Drawing }
import ./highlights { Highlight }
import ./levels { Level, random_history }
import ./stretch { scattered }

fn fresh(level: Level) -> Drawing {
  var rng = random.new(Random.below(1_000_000_000))
  scattered(edit rng, random_history(edit rng, level))
}

var drawing = fresh(:medium)
var picked: Int? = none

pub view Explore() {
  <Diagram
    drawing={@drawing}
    highlight={Highlight { past_of: @picked, future_of: @picked }}
    asked={if @picked is some(event) { [event] } else { [] }}
    shows_clocks
    can_pick
    on.pick={@picked = value}
  />
}
