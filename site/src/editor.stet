// The box that a history is typed in.
import ./history { History }
import ./notation { read_history }

pub view Editor(edit text: Text, on.draw: History, on.cancel) {
  var complaint: Text? = none

  fn submit() {
    history = read_history(@text) catch refusal {
      @complaint = refusal.reason
      return
    }

    on.draw(history)
  }

  <form class="editor" on.submit={submit()}>
    <label>
      "History"
      <textarea
        id="typed"
        aria-describedby="notation"
        aria-invalid={@complaint is not none}
        autocapitalize="characters"
        autocomplete="off"
        spellcheck="false"
        value={edit @text}
      ></textarea>
    </label>
    <div class="guide">
      <p id="notation" class="muted">
        <code>"A: 4"</code>" gives process A four events, and "<code>"A1 -> B2"</code>
        " is a message. Put a comma or a line break between items. "
        "There can be two to four processes, with up to 8 events each and 16 in all."
      </p>
      if @complaint is some(reason) { <p class="alert danger" role="alert">{reason}</p> }
      <div class="row">
        <button class="primary">"Draw it"</button>
        <button type="button" on.click={on.cancel()}>"Cancel"</button>
      </div>
    </div>
  </form>
}
