// A row of ten marks. Each question that has been asked can be gone back to.
import ./drill { Drill, question_count }
import ./session

pub view Progress(drill: Drill, shown: Int?) {
  <nav class="progress" aria-label="Questions">
    for at in 0..question_count {
      state = state_of(drill, at)
      <button
        class="plain {state.name}"
        aria-label="Question {at + 1}, {state.name}"
        aria-current={if shown == at { "step" } else { "false" }}
        disabled={state == :unasked}
        on.click={session.show(drill.kind, at)}
      >
        "{at + 1}"
      </button>
    }
  </nav>
}

type State = right | wrong | waiting | unasked

fn state_of(drill: Drill, at: Int) -> State {
  if at > drill.latest() { return :unasked }
  if at == drill.replies.size { return :waiting }
  if drill.is_right(at) { :right } else { :wrong }
}
