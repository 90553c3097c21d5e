// The panel beside the green.
import ./about { About }
import ./crier { NewsList }
import ./display
import ./drawing_board { DrawButton, DrawingTools }
import ./game
import ./ledger { Ledger }
import ./links
import ./session { Pace }
import ./your_stall { YourStall }

pub view Panel() {
  <aside>
    <header>
      <h1>"A Raffle of Wanderers"</h1>
      if game.is_drawing {
        <p>"You're drawing. " <strong>"Set any signposts."</strong>" "</p>
      } else {
        <p>
          "100,000 tickets follow the signs. Each ring is the share that its heap will settle on. "
          <strong>"Press a signpost"</strong>" to lift your stall. "
        </p>
      }
      <About/>
      if not game.is_drawing { <FairButtons/> }
    </header>
    if game.is_drawing { <DrawingTools/> }
    <YourStall/>
    <Ledger/>
    <Controls/>
    if not game.is_drawing { <NewsList/> }
  </aside>
}

view FairButtons() {
  <div class="row">
    <DrawButton/>
    <button class="small" on.click={links.copy_link()}>"Copy link"</button>
  </div>
}

view Controls() {
  <section class="controls">
    <label class="wind">
      <span>"The wind takes {game.board.wind}%"</span>
      <input
        type="range"
        aria-label="Wind"
        min="1"
        max="100"
        value={game.board.wind}
        on.input={game.set_wind(value)}
      />
    </label>
    <div class="row">
      <div class="segmented" role="group" aria-label="Pace">
        for pace in Pace.all {
          <button class="small" aria-pressed={game.pace == pace} on.click={game.set_pace(pace)}>
            {pace.label}
          </button>
        }
      </div>
      <label class="end">
        <input
          type="checkbox"
          role="switch"
          checked={game.are_rivals_resting}
          on.change={game.rest_rivals(checked)}
        />
        "Rivals rest"
      </label>
    </div>
  </section>
}
