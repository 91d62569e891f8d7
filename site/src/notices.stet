// What the page says when it can't do all that it was asked.
import ./search { Shortfall }

pub view Apology(shortfall: Shortfall) {
  if shortfall.is_cluttered {
    <p class="alert warning" role="status">
      "The page couldn’t find a clear picture of this history, so an arrow may pass under an event that it doesn’t touch."
    </p>
  }
  if shortfall.is_unchanged {
    <p class="alert warning" role="status">
      "The page couldn’t find room to stretch this history visibly."
    </p>
  }
}

pub view TooSmall() {
  <p class="alert warning" role="status">
    "This history is too small for a quiz, which needs six pairs of events on different processes."
  </p>
}

pub view BrokenLink(on.dismiss) {
  <div class="alert warning row" role="alert">
    <span>"That link is cut short or damaged, so the shared diagram couldn’t be opened."</span>
    <button class="small end" on.click={on.dismiss()}>"Dismiss"</button>
  </div>
}
