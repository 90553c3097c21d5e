// The drawing board's own controls.
import icons { Icon }
import ./game

pub view DrawingTools() {
  <section id="drawing-tools" class="tools" tabindex="-1" aria-label="Drawing board">
    <div class="row">
      <button class="small" on.click={game.clear_signs()}>"Clear signs"</button>
      <button class="small" disabled={not game.can_undo} on.click={game.undo()}>"Undo"</button>
      <button class="small" on.click={game.tip_all()}>"Tip all here"</button>
    </div>
    <div class="row">
      <button class="small" on.click={game.cancel_drawing()}>"Cancel"</button>
      <button class="small primary" on.click={game.open_drawing()}>"Open the fair"</button>
    </div>
  </section>
}

// This stays in view however the page is scrolled.
pub view DrawingBadge() {
  <p class="drawing-badge"><Icon name={icons.pencil}/>"Drawing board"</p>
}
