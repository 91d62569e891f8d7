// What the page says when it can't do all that it was asked.
import ./search { Shortfall }

pub view Apology(shortfall: Shortfall) {
  if shortfall.is_cluttered {
    <p class="alert warning" role="status">
      "The page couldn’t find a clear picture. This is its best, and an arrow may pass under an event that it doesn’t touch."
    </p>
  }
  if shortfall.is_unchanged {
    <p class="alert warning" role="status">
      "The page couldn’t find room to stretch this picture visibly."
    </p>
  }
}
