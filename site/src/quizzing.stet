// The quiz that's under way in Explore, if there is one.
import icons { Icon }
import ./dice { new_rng }
import ./drawing { Drawing }
import ./habits { Answer, Habit }
import ./progress { Progress }
import ./question { Question }
import ./quiz { Quiz, new_quiz }
import ./report { Report }

// `shown` is the question that's on the screen, or none for the report.
data Sitting { quiz: Quiz, shown: Int? = 0 }

var sitting: Sitting? = none
var quiz_count = 0

pub live is_on = @sitting is not none

// Returns false if the history is too small.
pub fn start(known: Drawing) -> Bool {
  var rng = new_rng()
  quiz = new_quiz(edit rng, known) else return false
  @sitting = Sitting { quiz }
  @quiz_count += 1
  Window.focus("prompt")
  true
}

pub fn stop() { @sitting = none }

// Replies to the question on the screen, if that's still waiting.
pub fn reply(given: Answer) {
  claim never uses Storage

  if edit @sitting is some(current) and current.shown == current.quiz.round.replies.size {
    current.quiz.reply(given)
    Window.focus("next")
  }
}

fn show(at: Int?) {
  if edit @sitting is some(current) { current.shown = at }
  Window.focus("prompt")
}

// Goes on from any answered question to where the quiz has got to.
fn next() {
  if edit @sitting is some(current) {
    current.quiz.advance()
    current.shown = if current.quiz.round.is_over() { none } else { current.quiz.round.latest() }
  }

  Window.focus("prompt")
}

pub view Quizzing(on.leave) {
  current = @sitting else return
  round = current.quiz.round

  <div class="banner">
    <button class="ghost small" on.click={on.leave()}>
      <Icon name={icons.arrow_left}/>"Leave quiz"
    </button>
    <p class="muted">"A quiz doesn’t count toward your habits."</p>
  </div>
  <Progress round={round} shown={current.shown} on.show={show(value)}/>
  if current.shown is some(at) {
    <Question
      key="{@quiz_count} {at}"
      round={round}
      at={at}
      on.answer={reply(value)}
      on.next={next()}
    />
  } else {
    <Report round={round} on.show={show(value)}>
      <Untempted habits={current.quiz.untempted()}/>
    </Report>
  }
}

view Untempted(habits: [Habit]) {
  if habits.is_empty() { return }

  titles = habits.map(habit => habit.title.lower_ascii())

  <p class="untempted muted">
    if titles is [one, two, three] {
      "None of the three habits could be tempted with this history: {one}, {two} or {three}."
    } else {
      "With this history, the quiz couldn’t tempt you into {titles.join(" or ")}."
    }
  </p>
}
