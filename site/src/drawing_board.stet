// The drawing board's own controls, and the ways to it and back.
import icons { Icon }
import ./display
import ./game
import ./gusts
import ./links

pub view DrawButton() {
  <button id="draw" class="small" disabled={not display.is_green_shown} on.click={start()}>
    "Draw"
  </button>
}

pub view DrawingTools() {
  <section id="drawing-tools" class="tools" tabindex="-1" aria-label="Drawing board">
    <div class="row">
      <button class="small" on.click={game.clear_signs()}>"Clear signs"</button>
      <button class="small" disabled={not game.can_undo} on.click={game.undo()}>"Undo"</button>
      <button class="small" on.click={game.tip_all()}>"Tip all here"</button>
    </div>
    <div class="row">
      <button class="small" on.click={cancel()}>"Cancel"</button>
      <button class="small primary" on.click={open_drawn_fair()}>"Open the fair"</button>
    </div>
  </section>
}

// This stays in view however the page is scrolled.
pub view DrawingBadge() {
  <p class="drawing-badge"><Icon name={icons.pencil}/>"Drawing board"</p>
}

fn start() {
  game.start_drawing()
  go_on_from("drawing-tools")
}

fn cancel() {
  game.cancel_drawing()
  go_on_from("draw")
}

fn open_drawn_fair() {
  game.open_drawing()
  links.put_drawing_in_address()
  go_on_from("draw")
}

// The button that was pressed has gone, so the focus needs a new place. A heap that was being held
// has gone too, and its gust mustn't pass to the one that's there now.
fn go_on_from(id: Literal) {
  gusts.let_go_of_all()
  Window.focus(id)
}
