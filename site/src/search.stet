// The best pictures that can be found of a history that the page didn't choose. A generated history
// that can't be drawn well is thrown away, but this one has to be shown, so each search is bounded.
import random { Rng }
import ./clutter { clutter, is_clear }
import ./drawing { Drawing, width }
import ./history { History }
import ./layout { scattered }
import ./stretch { differs, visible_change }

// A search for one picture starts afresh this many times, and tries so many drags after each.
const full_search = 12
const drags = 200

// What the page has to own up to, when it shows its best.
pub data Shortfall { is_cluttered: Bool = false, is_unchanged: Bool = false }

pub fn shortfall(before: Drawing, after: Drawing) -> Shortfall {
  claim result.is_cluttered != is_clear(after)
  claim result.is_unchanged != differs(before, after, visible_change)

  Shortfall { is_cluttered: not is_clear(after), is_unchanged: change_lacking(before, after) > 0 }
}

// How far a stretch is from being visible.
pub fn change_lacking(before: Drawing, after: Drawing) -> Int {
  moves = List.filled_by(before.places.size, event => after.places[event] - before.places[event])
  max(visible_change - ((moves.max() else 0) - (moves.min() else 0)), 0)
}

// Lower is better, and the first field that differs decides. A picture whose arrows aren't clear
// seems to show another history, which is worse than anything else that it may lack.
pub data Cost {
  is_cluttered: Bool,
  // How far the picture is from whatever else its search wants, such as a visible change.
  lack: Int,
  clutter: Int,
}

pub Cost is Ordered

const perfect = Cost { is_cluttered: false, lack: 0, clutter: 0 }

pub fn cost_of(drawing: Drawing, lack: Int = 0) -> Cost {
  mess = clutter(drawing.history, drawing.places)
  Cost { is_cluttered: mess > 0, lack, clutter: mess }
}

// Drags events at random, and keeps each drag that lowers the cost and is allowed.
pub fn improved(
  edit rng: Rng,
  start: Drawing,
  cost: fn(Drawing) -> Cost,
  allows: fn(Drawing) -> Bool,
) -> Drawing {
  claim result.history == start.history

  var best = start, least = cost(start)
  for _ in 0..drags {
    if least == perfect { break }
    event = rng.below(best.history.size())
    limit = if rng.below(2) == 0 { width / 10 } else { width / 2 }
    tried = best.dragged(event, best.places[event] + rng.between(-limit, limit))
    price = cost(tried)
    if price < least and allows(tried) { (best, least) = (tried, price) }
  }

  best
}

// Improves one fresh start after another, until one is perfect. Failing that, it makes what it can
// of the best of them, or of a picture that's `known` already.
pub fn cheapest(
  edit rng: Rng,
  known: Drawing,
  start: fn(edit Rng) -> Drawing,
  cost: fn(Drawing) -> Cost,
  starts: Int = full_search,
) -> Drawing {
  claim result.history == known.history

  var best = known
  for _ in 0..starts {
    tried = improved(edit rng, Drawing(known.history, start(edit rng).places), cost, _ => true)
    if cost(tried) == perfect { return tried }
    if cost(tried) < cost(best) { best = tried }
  }

  improved(edit rng, best, cost, _ => true)
}

pub fn best_picture(edit rng: Rng, history: History) -> Drawing {
  claim result.history == history

  known = scattered(edit rng, history)
  cheapest(edit rng, known, (edit dice) => scattered(edit dice, history), it => cost_of(it))
}

// If `known` is clear then so is the stretch, however `from` has been dragged.
pub fn best_stretch(edit rng: Rng, from: Drawing, known: Drawing) -> Drawing {
  require known.history == from.history
  claim result.history == from.history

  cheapest(
    edit rng,
    known,
    (edit dice) => scattered(edit dice, from.history),
    it => { cost_of(it, lack: change_lacking(from, it)) },
  )
}
