// The drills in progress, and what's saved between visits.
import icons { Icon }
import storage
import ./dice { new_rng }
import ./drill { Drill }
import ./levels { Level }
import ./marking { Reply }
import ./puzzles { Kind }
import ./record { Record }
import ./sitting { Sitting, SittingView }

live saved_record = storage.slot("record", Record {})
pub live record = @saved_record.value
live saved_level = storage.slot("level", Level.small)
pub live level = @saved_level.value

// There's one of each kind, so a student can leave a drill for another tab and come back to it.
var sittings = Kind.all.map(kind => new_sitting(kind, 1))

fn new_sitting(kind: Kind, number: Int) -> Sitting<Drill> {
  var rng = new_rng()
  Sitting(Drill(edit rng, kind, @level, @record), number)
}

fn start_again(kind: Kind) {
  replace_drill(kind)
  Window.focus("prompt")
}

fn replace_drill(kind: Kind) {
  @sittings[Int(kind)] = new_sitting(kind, @sittings[Int(kind)].number + 1)
}

// A drill that's under way keeps its waiting question, so this is no way to dodge one.
pub fn set_level(level: Level) {
  @saved_level.set(level)
  for kind in Kind.all {
    if not @sittings[Int(kind)].is_under_way() { replace_drill(kind) }
  }
}

pub fn forget_habits() { @saved_record.set(Record {}) }

pub fn reply(kind: Kind, given: Reply) {
  var current = @sittings[Int(kind)]
  current.reply((edit drill) => {
    meetings = drill.reply(given)
    @saved_record.change(it => for meeting in meetings { it.add(meeting) })
  })

  @sittings[Int(kind)] = current
}

fn next(kind: Kind) {
  var rng = new_rng()
  @sittings[Int(kind)].next((edit drill) => drill.advance(edit rng, @level, @record))
}

pub view Drilling(kind: Kind) {
  // allow(old-index): each kind's sitting always has the same place in the list.
  <SittingView
    sitting={edit @sittings[Int(kind)]}
    on.reply={reply(kind, value)}
    on.next={next(kind)}
  >
    <button class="primary" on.click={start_again(kind)}>
      <Icon name={icons.rotate_ccw}/>"Ten more"
    </button>
  </SittingView>
}
