// A row of marks. Each question that has been asked can be gone back to.
import ./round { Round }

pub view Progress(round: Round, shown: Int?, on.show: Int) {
  <nav class="progress" aria-label="Questions">
    for at in 0..round.format.size {
      state = state_of(round, at)
      <button
        class="plain {state.name}"
        aria-label="Question {at + 1}, {state.name}"
        aria-current={if shown == at { "step" } else { "false" }}
        disabled={state == :unasked}
        on.click={on.show(at)}
      >
        "{at + 1}"
      </button>
    }
  </nav>
}

type State = right | wrong | waiting | unasked

fn state_of(round: Round, at: Int) -> State {
  if at > round.latest() { return :unasked }
  if at == round.replies.size { return :waiting }
  if round.is_right(at) { :right } else { :wrong }
}
