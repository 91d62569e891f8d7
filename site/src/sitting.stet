// Sitting a round, which is the same for a drill and a quiz. Nothing here is saved. Whoever owns a
// sitting says what a reply does, and how the next question is asked.
import ./draft { Draft }
import ./marking { Reply }
import ./progress { Progress }
import ./question { Question }
import ./report { Report }
import ./round { Exercise }

pub type Sitting<T: Exercise> {
  pub readonly exercise: T,
  // This tells one sitting from the one that it replaced.
  pub readonly number: Int,
  // The question that's on the screen, or none for the report.
  shown: Int? = 0,
  // What's been filled in, if the waiting question asks for a clock.
  draft: Draft = Draft {},
}

pub fn Sitting.new(take exercise: T, number: Int) -> Sitting<T> { Sitting { exercise, number } }

pub fn Sitting.is_under_way(self) -> Bool {
  not (@exercise.so_far().replies.is_empty() and @draft.is_blank())
}

// Has `mark` reply to the question on the screen, if that's still waiting.
pub fn Sitting.reply(edit self, mark: fn(edit T)) {
  if @shown != @exercise.so_far().replies.size { return }
  @draft = Draft {}
  mark(edit @exercise)
  Window.focus("next")
}

// Goes on from any answered question to where the round has got to, once `advance` has asked any
// question that's due.
pub fn Sitting.next(edit self, advance: fn(edit T)) {
  advance(edit @exercise)
  @show(if @exercise.so_far().is_over() { none } else { @exercise.so_far().latest() })
}

fn Sitting.show(edit self, at: Int?) {
  @shown = at
  Window.focus("prompt")
}

// The children go in the report.
pub view SittingView<T: Exercise>(
  edit sitting: Sitting<T>,
  on.reply: Reply,
  on.next,
  children: view(),
) {
  live round = @sitting.exercise.so_far()

  <Progress round={@round} shown={@sitting.shown} on.show={@sitting.show(value)}/>
  if @sitting.shown is some(at) {
    <Question
      key="{@round.kind.name} {@sitting.number} {at}"
      round={@round}
      at={at}
      draft={edit @sitting.draft}
      on.reply={on.reply(value)}
      on.next={on.next()}
    />
  } else {
    <Report round={@round} on.show={@sitting.show(value)}>children()</Report>
  }
}
