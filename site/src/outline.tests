import random
import ./levels { Level, random_history }

// Few enough processes and events that generated items often make sense, or nearly.
type Few = Int where 0 <= it <= 4
type Counts = List<Few> where it.size <= 5
type Ends = List<(Few, Few, Few, Few)> where it.size <= 6

fn outlined(counts: [Int], arrows: List<Arrow>) -> Outline {
  lanes = List.filled_by(counts.size, process => Lane { process, count: counts[process] })
  Outline { lanes, arrows }
}

fn arrow(from: Str, to: Str) -> Arrow {
  Arrow {
    from: Label { process: from[0] - 'A', number: from[1] - '0' },
    to: Label { process: to[0] - 'A', number: to[1] - '0' },
  }
}

test "a send is put before its receive, whatever their numbers" {
  history = outlined([2, 2], [arrow("B2", "A1")]).history()
  expect history.all().map(event => history.name(event)).join(" ") == "B1 B2 A1 A2"
  expect history.events[2].sender == 1
}

test "a loop is listed without the events that only wait for it" {
  outline = outlined([1, 4, 2], [arrow("B4", "A1"), arrow("B3", "C1"), arrow("C2", "B1")])
  _ = outline.history() catch :circular(events) {
    expect events.map(it => it.name()).join(" ") == "B3 C1 C2 B1 B2"
    return
  }

  panic("the loop was accepted")
}

// Whether a chain of at most so many messages leads from one event to another, or they're the same.
fn reaches(arrows: [Arrow], from: Label, to: Label, hops: Int) -> Bool {
  (from.process == to.process and from.number <= to.number)
    or (hops > 0
      and arrows.any(
        it => reaches(arrows, from, it.from, 0) and reaches(arrows, it.to, to, hops - 1)
      ))
}

// The rules, worked out the slow way.
fn is_acceptable(counts: [Int], arrows: [Arrow]) -> Bool {
  ends = arrows.flat_map(it => [it.from, it.to])
  2 <= counts.size <= 4
    and counts.all(count => 1 <= count <= 8)
    and counts.sum() <= 16
    and ends.all(end => 1 <= end.number <= (counts.get(end.process) else 0))
    and Set.of(ends).size == ends.size
    and arrows.all(it => it.from.process != it.to.process)
    and not arrows.any(it => reaches(arrows, it.to, it.from, arrows.size))
}

fn expect_judged_rightly(counts: [Int], arrows: List<Arrow>) -> Bool {
  history = outlined(counts, arrows).history() catch _ {
    expect not is_acceptable(counts, arrows)
    return false
  }

  expect is_acceptable(counts, arrows)
  expect outline_of(history) == outlined(counts, arrows.sorted_by(it => it.from.name()))
  true
}

test "an outline is accepted just when the rules say, with just its events and arrows" (
  counts: Counts,
  ends: Ends,
) {
  _ = expect_judged_rightly(counts, ends.map(((a, b, c, d)) => {
    Arrow { from: Label { process: a, number: b }, to: Label { process: c, number: d } }
  }))
}

test "events that are paired off at random are accepted just when there's no loop" {
  var rng = random.new(1), accepted = 0
  for _ in 0..2000 {
    counts = List.filled_by(rng.between(2, 4), _ => rng.between(1, 4))
    var events = outlined(counts, []).lanes.flat_map(lane => {
      List.filled_by(lane.count, at => Label { process: lane.process, number: at + 1 })
    })

    rng.shuffle(edit events)
    pairs =
      List.filled_by(events.size / 2, at => Arrow { from: events[2 * at], to: events[2 * at + 1] })
    if expect_judged_rightly(counts, pairs.filter(it => it.from.process != it.to.process)) {
      accepted += 1
    }
  }

  expect 500 < accepted < 1900
}

test "the order of an outline's items makes no difference" (seed: u32, level: Level) {
  var rng = random.new(seed)
  outline = outline_of(random_history(edit rng, level))
  var shuffled = copy outline
  rng.shuffle(edit shuffled.lanes)
  rng.shuffle(edit shuffled.arrows)
  expect shuffled.history() == outline.history() and outline_of(outline.history()) == outline
}
