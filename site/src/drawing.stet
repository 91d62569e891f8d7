// A drawing gives each event of a history a place from left to right. Every drawing that the page
// shows, even for one frame, is of this type.
import ./chains { precedes, precedes_is_transitive, relate }
import ./clocks { clocks }
import ./history { History, max_events }

part proofs/drawing

pub const width = 1000

// The least distances between two events of one process, and between the ends of a message.
pub const lane_gap = 75
pub const message_gap = 30

// This takes the place of `lane_gap` in a crowded history, so that the longest chain still fits.
const crowded_gap = width / (max_events - 1)

pub type Drawing { pub readonly history: History, pub readonly places: List<Int> }
  claim is_spaced(@history, @places) and is_on_paper(@places)
  // No message arrives before it's sent.
  claim every receive, event in @history.events {
    if event.sender is some(send) { @places[send] < @places[receive] }
  }

// Its events wouldn't all fit in a row. No generated history has so many.
pub fn is_crowded(history: History) -> Bool { (history.size() - 1) * lane_gap > width }

fn gap_along_lane(history: History) -> Int {
  if is_crowded(history) { crowded_gap } else { lane_gap }
}

pub fn gap(history: History, from: Int, to: Int) -> Int {
  if history.process(from) == history.process(to) { gap_along_lane(history) } else { message_gap }
}

pub spec fn is_spaced(history: History, places: [Int]) -> Bool {
  places.size == history.size() and every to in 0..places.size {
    every from in 0..to {
      if history.is_step(from, to) { places[from] + gap(history, from, to) <= places[to] }
    }
  }
}

pub spec fn is_on_paper(places: [Int]) -> Bool {
  every place in places { 0 <= place <= width }
}

// No event is further right in the first list than in the second.
spec fn is_left_of(places: [Int], bounds: [Int]) -> Bool {
  places.size == bounds.size and every event, place in places { place <= bounds[event] }
}

// Puts each event where it's wished, and moves those that would break a rule.
pub fn Drawing.new(history: History, wishes: [Int]) -> Drawing {
  require wishes.size == history.size()
  claim result.history == history
  claim if is_spaced(history, wishes) and is_on_paper(wishes) { result.places == wishes }

  Drawing { history: copy history, places: pulled_earlier(history, pushed_later(history, wishes)) }
}

// An event is where it was wished, or else further right and hard up against a cause.
spec fn is_pushed(history: History, wishes: [Int], places: [Int], to: Int) -> Bool {
  wish = wishes[to].clamp(0, width)
  places[to] == wish
    or (places[to] > wish and any from in 0..to {
      history.is_step(from, to) and places[to] == places[from] + gap(history, from, to)
    })
}

// An event is where it was wished, or else further left and hard up against an effect.
spec fn is_pulled(history: History, wishes: [Int], places: [Int], from: Int) -> Bool {
  wish = min(wishes[from], width)
  places[from] == wish
    or (places[from] < wish and any to in from + 1..places.size {
      history.is_step(from, to) and places[from] == places[to] - gap(history, from, to)
    })
}

// Moves each event right until it's on the paper, and clear of its causes.
fn pushed_later(history: History, wishes: [Int]) -> List<Int> {
  require wishes.size == history.size()
  claim is_spaced(history, result) and every place in result { place >= 0 }
  claim if is_spaced(history, wishes) and is_on_paper(wishes) { result == wishes }
  claim every event in 0..wishes.size { is_pushed(history, wishes, result, event) }
  claim every bound: Drawing {
    if bound.history == history and is_left_of(wishes, bound.places) {
      is_left_of(result, bound.places)
    }
  } by {
    pushed_no_further(history, wishes, result, bound.places, wishes.size)
  }

  var places = List<Int>()
  for to, wish in wishes {
    var place = wish.clamp(0, width)
    for from in 0..to {
      if history.is_step(from, to) { place = max(place, places[from] + gap(history, from, to)) }
    }

    places.push(place)
  }

  places
}

// Moves each event left until it's clear of its effects, and of the paper's right edge.
fn pulled_earlier(history: History, wishes: [Int]) -> List<Int> {
  require wishes.size == history.size()
  claim is_spaced(history, result)
  claim every event, place in result {
    place <= width
      and if is_spaced(history, wishes) { place >= min(wishes[event], safe_place(history, event)) }
  }

  claim if is_spaced(history, wishes) and is_on_paper(wishes) { result == wishes }
  claim every event in 0..wishes.size { is_pulled(history, wishes, result, event) }
  claim every bound: Drawing {
    if bound.history == history and is_left_of(bound.places, wishes) {
      is_left_of(bound.places, result)
    }
  } by {
    // An event is only pulled by an effect, which has kept to the bound itself.
    pulled_no_further(history, wishes, result, bound.places, 0)
  }

  var places = wishes.map(wish => min(wish, width))
  for from in reverse 0..wishes.size {
    invariant every event in 0..from { places[event] == min(wishes[event], width) }

    for to in from + 1..wishes.size {
      if history.is_step(from, to) {
        places[from] = min(places[from], places[to] - gap(history, from, to))
      }
    }
  }

  places
}

// An event that's this far left leaves room for all those that are listed after it.
spec fn safe_place(history: History, event: Int) -> Int {
  width - (history.size() - 1 - event) * gap_along_lane(history)
}

// The nearest that an event can come to the left edge and to the right.
pub fn Drawing.reach(self, event: Int) -> (Int, Int) {
  (leftmost(@history).places[event], rightmost(@history).places[event])
}

fn leftmost(history: History) -> Drawing {
  claim result.history == history
  claim every other: Drawing {
    if other.history == history { is_left_of(result.places, other.places) }
  }

  Drawing(history, List.filled(history.size(), 0))
}

fn rightmost(history: History) -> Drawing {
  claim result.history == history
  claim every other: Drawing {
    if other.history == history { is_left_of(other.places, result.places) }
  }

  Drawing(history, List.filled(history.size(), width))
}

// Drags one event as near to a place as it can go. It pushes along only the events that are in
// its way, which are those that it has a chain to or from.
pub fn Drawing.dragged(self, event: Int, place: Int) -> Drawing {
  require @history.has(event)
  claim result.history == @history

  // No drawing of this history has the event nearer to that place.
  claim every other: Drawing {
    if other.history == @history {
      (result.places[event] - place).abs() <= (other.places[event] - place).abs()
    }
  }

  // Only its effects go right with it, and only its causes go left.
  claim every other, was in @places {
    other == event
      or result.places[other] == was
      or if place < @places[event] {
        result.places[other] < was and precedes(@history, other, event)
      } else {
        result.places[other] > was and precedes(@history, event, other)
      }
  }

  (low, high) = @reach(event)
  var wishes = copy @places
  wishes[event] = place.clamp(low, high)
  if place < @places[event] {
    pulled = pulled_earlier(@history, wishes)
    proof pulls_only_causes(self, event, wishes, pulled, 0)
    return Drawing(@history, pulled)
  }

  pushed = pushed_later(@history, wishes)
  proof pushes_only_effects(self, event, wishes, pushed, wishes.size)
  Drawing(@history, pushed)
}

// One frame of the move to another drawing of the same history.
pub fn Drawing.toward(self, goal: Drawing, per_mille: Int) -> Drawing {
  require goal.places.size == @places.size
  claim result.history == @history
  claim if per_mille == 0 { result.places == @places }
  claim if per_mille == 1000 and goal.history == @history { result.places == goal.places }

  Drawing(@history, List.filled_by(@places.size, event => {
    (@places[event] * (1000 - per_mille) + goal.places[event] * per_mille) / 1000
  }))
}

// A cause is always drawn to the left of its effects. The drill is about why the converse is false.
pub proof fn causes_are_to_the_left(drawing: Drawing, from: Int, to: Int) {
  require precedes(drawing.history, from, to)
  claim drawing.places[from] < drawing.places[to]
}

pub proof fn stretching_changes_no_answer(
  drawing: Drawing,
  wishes: [Int],
  first: Int,
  second: Int,
) {
  require wishes.size == drawing.history.size()
  require drawing.history.has(first) and drawing.history.has(second)
  claim if Drawing(drawing.history, wishes) returns stretched {
    relate(stretched.history, first, second) == relate(drawing.history, first, second)
      and clocks(stretched.history) == clocks(drawing.history)
  }
}
