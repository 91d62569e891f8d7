// The drills in progress, and what's saved between visits.
import storage
import ./dice { new_rng }
import ./draft { Draft }
import ./drill { Drill }
import ./history { History }
import ./levels { Level }
import ./marking { Reply }
import ./puzzles { Kind }
import ./record { Record }

live saved_record = storage.slot("record", Record {})
pub live record = @saved_record.value
live saved_level = storage.slot("level", Level.small)
pub live level = @saved_level.value

// `number` tells one drill from the next. `shown` is the question that's on the screen, or none for
// the report.
pub data Sitting { number: Int, drill: Drill, shown: Int? = 0 }

// There's one of each kind, so a student can leave a drill for another tab and come back to it.
var sittings = Kind.all.map(kind => new_sitting(kind, 1))

// The clock that's being filled in.
pub var draft = Draft {}

fn new_sitting(kind: Kind, number: Int) -> Sitting {
  var rng = new_rng()
  Sitting { number, drill: Drill(edit rng, kind, @level, @record) }
}

pub fn sitting(kind: Kind) -> Sitting { @sittings[Int(kind)] }

pub fn start_again(kind: Kind) {
  replace_drill(kind)
  Window.focus("prompt")
}

fn replace_drill(kind: Kind) {
  if kind == :clocks { @draft = Draft {} }
  @sittings[Int(kind)] = new_sitting(kind, @sittings[Int(kind)].number + 1)
}

// A drill that's under way keeps its waiting question, so this is no way to dodge one.
pub fn set_level(level: Level) {
  @saved_level.set(level)
  for kind in Kind.all {
    if not is_under_way(kind) { replace_drill(kind) }
  }
}

fn is_under_way(kind: Kind) -> Bool {
  not sitting(kind).drill.round.replies.is_empty() or (kind == :clocks and not @draft.is_blank())
}

pub fn forget_habits() { @saved_record.set(Record {}) }

// Replies to the question on the screen, if that's still waiting.
pub fn reply(kind: Kind, given: Reply) {
  edit current = @sittings[Int(kind)]
  if current.shown != current.drill.round.replies.size { return }
  if kind == :clocks { @draft = Draft {} }
  meetings = current.drill.reply(given)
  @saved_record.change(it => for meeting in meetings { it.add(meeting) })
  Window.focus("next")
}

pub fn type_counter(process: Int, text: Str) { @draft.fields[process] = text }
pub fn count_up_to(history: History, event: Int) { @draft.toggle(history, event) }

pub fn show(kind: Kind, at: Int) {
  @sittings[Int(kind)].shown = at
  Window.focus("prompt")
}

// Goes on from any answered question to where the drill has got to.
pub fn next(kind: Kind) {
  var rng = new_rng(), current = sitting(kind)
  current.drill.advance(edit rng, @level, @record)
  current.shown = if current.drill.round.is_over() { none } else { current.drill.round.latest() }
  @sittings[Int(kind)] = current
  Window.focus("prompt")
}
