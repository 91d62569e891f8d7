// The quiz that's under way in Explore, if there is one. Unlike a drill, it saves nothing.
import icons { Icon }
import ./dice { new_rng }
import ./drawing { Drawing }
import ./habits { Habit }
import ./marking { Reply }
import ./quiz { Quiz, new_quiz }
import ./sitting { Sitting, SittingView }

var sitting: Sitting<Quiz>? = none

pub live is_on = @sitting is not none

// Returns false if the history is too small.
pub fn start(known: Drawing) -> Bool {
  claim never uses Storage

  var rng = new_rng()
  quiz = new_quiz(edit rng, known) else return false
  @sitting = Sitting(quiz, (@sitting?.number else 0) + 1)
  Window.focus("prompt")
  true
}

pub fn stop() { @sitting = none }

pub fn reply(given: Reply) {
  claim never uses Storage

  if edit @sitting is some(current) { current.reply((edit quiz) => quiz.reply(given)) }
}

fn next() {
  claim never uses Storage

  if edit @sitting is some(current) { current.next((edit quiz) => quiz.advance()) }
}

pub view Quizzing(on.leave) {
  <div class="banner">
    <button class="ghost small" on.click={on.leave()}>
      <Icon name={icons.arrow_left}/>"Leave quiz"
    </button>
    <p class="muted">"A quiz doesn’t count toward your habits."</p>
  </div>
  if @sitting is some(current) {
    <SittingView sitting={edit current} on.reply={reply(value)} on.next={next()}>
      <Untempted habits={current.exercise.untempted()}/>
    </SittingView>
  }
}

view Untempted(habits: [Habit]) {
  if habits.is_empty() { return }

  titles = habits.map(habit => habit.title.lower_ascii())

  <p class="untempted muted">
    if titles is [one, two, three] {
      "None of the three habits could be tempted with this history: {one}, {two} or {three}."
    } else {
      "With this history, the quiz couldn’t tempt you into {titles.join(" or ")}."
    }
  </p>
}
