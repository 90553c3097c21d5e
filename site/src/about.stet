// The dialog that explains the fair.
import widgets/dialog
import ./board { ribbon_count }
import ./fair { closing_seconds }
import ./game
import ./words

pub view About() {
  var is_open = false

  <button class="link" on.click={@is_open = true}>"How it works"</button>
  if @is_open {
    <dialog.Dialog class="about" aria-label="How it works" on.close={@is_open = false}>
      // On a phone the dialog scrolls, and would open at its end if the button had the focus.
      <h2 tabindex="-1" autofocus>"How it works"</h2>
      <Explanation/>
      <footer>
        <button class="primary" on.click={@is_open = false}>
          if game.is_drawing { "Back to the drawing board" } else { "Back to the fair" }
        </button>
      </footer>
    </dialog.Dialog>
  }
}

view Explanation() {
  <p>
    <b>"Tickets wander. "</b>
    "Every few seconds, each one leaves its stall by a sign that it picks at random. Now and then "
    "the wind drops it at any stall instead, and at a stall with no signs the wind takes them all."
  </p>
  <p>
    <b>"Rings predict. "</b>
    "No ticket knows where it's going, yet each heap settles at a size that can be calculated from "
    "the signs and the wind alone. That's its ring. Search engines rank pages this way, as "
    "PageRank: a sign from a busy stall is worth more than many from quiet ones."
  </p>
  <p>
    <b>"Try both ends of the wind. "</b>
    "In a near calm the signs are almost everything, though the heaps are slow to settle. In a gale, "
    "many signs from quiet stalls beat a few from busy ones, and at 100% the signs count for nothing."
  </p>
  <p>
    <b>"Rivals scheme. "</b>
    "A rival alters its own signs only when that will grow its ring. Soon they close circles, hung "
    "with bunting, that pass tickets round and never out."
  </p>
  <p>
    <b>"You have {ribbon_count} ribbons. "</b>
    "Each holds one signpost however you set it, and nobody else can touch it. Break into a circle, or "
    "close one of your own, and try for first place. Press a stall's name to play as that stall, "
    "or hold a heap to blow its tickets off course. With a keyboard, hold G on its name."
  </p>
  <p>
    <b>"The bell decides. "</b>
    "When it rings, the stall that has the golden ticket wins, so your share is your chance. Then "
    "the warden repaints most of the signs that have no ribbon."
  </p>
  <p>
    <b>"Entries close at {words.clock(closing_seconds)}. "</b>
    "The stall that you're playing then is your entry, and the win is yours if it has the golden "
    "ticket at the bell. Changing stalls later doesn't change your entry. Each raffle takes a new one."
  </p>
  <p>
    <b>"Draw your own. "</b>
    "Draw sets the fair aside and opens a drawing board, where you set as many posts as you like, "
    "with no ribbons, rivals or bell. Clear signs takes them all down, and Undo takes back each "
    "change of signs. Cancel brings the fair back as you left it."
  </p>
  <p>
    <b>"Watch it settle. "</b>
    "On the drawing board, Tip all here puts every ticket at your stall. The line under the table "
    "counts those that are out of place: the fewest that would have to move for every heap to match "
    "its ring."
  </p>
  <p>
    <b>"Hand it on. "</b>
    "Open the fair replaces the old fair with your drawing, whose signs the warden puts back after "
    "each bell. Its link is then in the address, short enough for a blackboard, and opens the same "
    "fair for everyone. In any fair, Copy link copies the address that opens it from its start."
  </p>
}
