// The page.
import browser
import ./game

view Page() {
  <main>
    <div class="green">
      <canvas
        role="img"
        aria-label="Twelve stalls on a village green, with streams of raffle tickets between them."
        on.mount={game.show_on(element)}
      ></canvas>
      if game.has_gpu == false { <p class="no-gpu">"This page needs WebGPU."</p> }
    </div>
  </main>
}
