// The page.
import browser
import widgets/toasts
import ./board { Board }
import ./copier { BrowserCopier, Copier }
import ./crier { Bell, Entry, Gains }
import ./display
import ./drawing_board { DrawingBadge }
import ./easel
import ./fair { Fair }
import ./frames
import ./game
import ./gusts
import ./overlay { Overlay }
import ./panel { Panel }

with Copier = BrowserCopier {}

// No handler or task goes around the fair's rules. Only a step of the fair plays for a rival or the
// warden, and only opening a fair, or the drawing board, makes a new board.
claim never uses Board.consider except [Fair.step]
claim never uses Board.repaint except [Fair.step]
claim never uses Board.new except [Fair.new, Fair.drawn, easel.with_signs]

view Page() {
  // A key's release is heard here, since the name that it was pressed on goes if the GPU does.
  <main class="dark" class.drawing={game.is_drawing} on.keyup={gusts.let_go_of_key()}>
    <div class="green">
      <canvas
        role="img"
        aria-label="Twelve stalls on a village green, with streams of raffle tickets between them."
        on.mount={frames.show_on(element)}
        on.pointerdown={if event.button == 0 { gusts.press(event) }}
        on.pointermove={gusts.move_pointer(event)}
        on.pointerup={gusts.let_go(event)}
        on.pointercancel={gusts.let_go(event)}
        on.pointerleave={gusts.let_go(event)}
        // A mouse's menu hides the release from the page. A finger sends this just by holding on.
        on.contextmenu={if not event.touch { gusts.let_go(event) }}
      ></canvas>
      if display.is_green_shown {
        <Overlay/>
        <Gains/>
        if not game.is_drawing {
          <Bell/>
          <Entry/>
        }
      }
      if display.has_gpu == false { <p class="no-gpu">"This page needs WebGPU."</p> }
    </div>
    if game.is_drawing { <DrawingBadge/> }
    <Panel/>
    <toasts.ToastList/>
  </main>
}
