// A diagram with no questions, to poke at.
import icons { Icon }
import random { Rng }
import ./drawing { Drawing }
import ./highlights { Highlight }
import ./levels { Level, random_history }
import ./stretch { scattered }
import ./stretchy { Stretchy }

fn new_rng() -> Rng { random.new(Random.below(1_000_000_000)) }

fn fresh(level: Level) -> Drawing {
  var rng = new_rng()
  scattered(edit rng, random_history(edit rng, level))
}

var drawing = fresh(:medium)
var picked: Int? = none

fn stretch() {
  var rng = new_rng()
  @drawing = scattered(edit rng, @drawing.history)
}

pub view Explore() {
  <Stretchy
    drawing={edit @drawing}
    highlight={Highlight { past_of: @picked, future_of: @picked }}
    asked={if @picked is some(event) { [event] } else { [] }}
    shows_clocks
    on.pick={@picked = value}
  />
  <button on.click={stretch()}><Icon name={icons.move_horizontal}/>"Stretch it"</button>
}
