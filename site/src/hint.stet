// The Hint button, which opens the menu that has the best single change.
import widgets/toasts
import ./advice
import ./display
import ./game
import ./post_menu

pub view HintButton() {
  <button class="small end" disabled={not display.is_green_shown} on.click={give_hint()}>
    "Hint"
  </button>
}

fn give_hint() {
  match advice.hint(game.board) {
    some(choice) => post_menu.open_at_hint(choice)
    none if game.board.wind == 100 =>
      toasts.show("The wind takes every ticket, so no sign matters.")
    none if game.is_drawing => toasts.show("No single change would help.")
    none => toasts.show("No single change would help. Try untying a ribbon.")
  }
}
