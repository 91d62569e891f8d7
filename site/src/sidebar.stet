// How each habit is going, and the size of the diagrams.
import widgets/dialog
import ./habits { Habit }
import ./levels { Level }
import ./session

pub view Habits() {
  <section aria-labelledby="habits">
    <h2 id="habits">"Your habits"</h2>
    for habit in Habit.all { <HabitCard habit={habit}/> }
    if session.record.meetings.is_empty() {
      <p class="muted small-print">
        "Each answer shows how you read a diagram. New ones are stretched to tempt your weak spots."
      </p>
    } else {
      <button
        class="link small-print"
        on.click={
          is_sure = await dialog.confirm(
            "Forget your habits?",
            detail: "The page will start learning them again.",
            accept: "Forget",
            is_destructive: true,
          )
          if is_sure { session.forget_habits() }
        }
      >
        "Forget my habits"
      </button>
    }
  </section>
}

view HabitCard(habit: Habit) {
  standing = session.record.standing(habit)
  recent = session.record.recent(habit)

  <article class="habit {standing.name}" data-habit={habit.name}>
    <Glyph habit={habit}/>
    <h3>{habit.title}</h3>
    <p class="standing">{standing.label}</p>
    if not recent.is_empty() {
      <p class="tally">
        <span class="pips" aria-hidden="true">
          for at, is_slip in recent key at { <i class.slip={is_slip}></i> }
        </span>
        "Fooled {recent.count(is_slip => is_slip)} of {recent.size}"
      </p>
    }
    if standing == :catching { <p class="advice">{habit.advice}</p> }
  </article>
}

// A tiny diagram of each habit, with the misread part dotted.
view Glyph(habit: Habit) {
  <svg class="glyph" viewBox="0 0 48 40" aria-hidden="true">
    match habit {
      :position => {
        <path class="lanes" d="M2 10H46M2 30H46"/>
        <path class="misread" d="M10 10L38 30"/>
        <path class="dots" d="M10 10h0M38 30h0"/>
      }
      :backward => {
        <path class="lanes" d="M2 10H46M2 30H46"/>
        <path d="M13 10L27 26M21 25L27 26L27 20"/>
        <path class="misread" d="M38 24L27 12"/>
        <path class="dots" d="M13 10h0M31 30h0"/>
      }
      :indirect => {
        <path class="lanes" d="M2 7H46M2 20H46M2 33H46"/>
        <path d="M8 7L18 20H29"/>
        <path class="misread" d="M29 20L40 33"/>
        <path class="dots" d="M8 7h0M40 33h0"/>
      }
    }
  </svg>
}

pub view Sizes(on.choose: Level) {
  <section aria-labelledby="sizes">
    <h2 id="sizes">"Size of new diagrams"</h2>
    <div class="segmented" role="group" aria-labelledby="sizes">
      for level in Level.all {
        <button
          aria-pressed={level == session.level}
          on.click={if level != session.level { on.choose(level) }}
        >
          {level.title}
        </button>
      }
    </div>
    <p class="muted small-print">
      "{session.level.process_count} processes, {session.level.event_count} events and {session.level.message_count} messages"
    </p>
  </section>
}
