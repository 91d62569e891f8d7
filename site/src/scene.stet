// All that Explore knows of the history that it's showing. Each new history gets a new scene, so
// nothing here outlasts it.
import random { Rng }
import ./clutter { is_clear }
import ./drawing { Drawing }
import ./highlights { Highlight }
import ./history { History }
import ./levels { Level }
import ./poses { Poses }
import ./search { Shortfall, best_picture, best_stretch, shortfall }

// A student's own history comes with the best picture that was found of it, which may not be clear.
type Source = generated(Poses) | own(Drawing)

pub type Scene {
  source: Source,
  pub drawing: Drawing,
  pub readonly lacking: Shortfall,
  pub readonly picked: List<Int> = [],
  pub is_quiz_refused: Bool = false,
}

pub fn Scene.generated(edit rng: Rng, level: Level) -> Scene {
  scene_of(:generated(Poses(edit rng, level)))
}

pub fn Scene.typed(edit rng: Rng, history: History) -> Scene {
  scene_of(:own(best_picture(edit rng, history)))
}

// The shared picture is shown just as it is, even if it has been dragged into a mess.
pub fn Scene.linked(edit rng: Rng, shared: Drawing) -> Scene {
  best = if is_clear(shared) { shared } else { best_picture(edit rng, shared.history) }
  Scene { ..scene_of(:own(best)), drawing: shared }
}

fn scene_of(take source: Source) -> Scene {
  drawing = source.best()
  Scene { source, drawing, lacking: Shortfall { is_cluttered: not is_clear(drawing) } }
}

fn Source.best(self) -> Drawing {
  match self {
    :generated(poses) => poses.first
    :own(best) => best
  }
}

// The best picture that's been found of the history, however its events have since been dragged.
pub fn Scene.best(self) -> Drawing { @source.best() }

pub fn Scene.is_generated(self) -> Bool { @source is :generated(_) }

pub fn Scene.stretch(edit self, edit rng: Rng) {
  after = match @source {
    :generated(poses) => poses.stretched(edit rng, @drawing)
    :own(best) => best_stretch(edit rng, @drawing, best)
  }

  // A stretch may come upon a clear picture that the first search missed.
  if @source is :own(best) and not is_clear(best) { @source = :own(after) }
  @lacking = shortfall(@drawing, after)
  @drawing = after
}

// A second press lets go of an event, and a third event starts a new pair.
pub fn Scene.pick(edit self, event: Int) {
  if @picked.has(event) { return @picked.retain(other => other != event) }
  if @picked.size == 2 { @picked.clear() }
  @picked.push(event)
}

pub fn Scene.highlight(self) -> Highlight {
  match @picked {
    [event] => Highlight { past_of: event, future_of: event }
    [first, second] => Highlight { pair: (first, second) }
    else => Highlight {}
  }
}
