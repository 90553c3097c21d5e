// The panel beside the green.
import icons { Icon }
import ./about { About }
import ./advice
import ./board { Board, ribbon_count }
import ./crier { NewsList }
import ./display
import ./drawing_board { DrawButton, DrawingTools }
import ./game
import ./hint { HintButton }
import ./ledger { Ledger }
import ./links
import ./overlay { Dot }
import ./places
import ./session { Pace }
import ./stalls
import ./words

pub view Panel() {
  <aside>
    <header>
      <h1>"A Raffle of Wanderers"</h1>
      if game.is_drawing {
        <p>"You're drawing. " <strong>"Set any signposts."</strong>" "</p>
      } else {
        <p>
          "100,000 tickets follow the signs. Each ring is the share that its heap will settle on. "
          <strong>"Press a signpost"</strong>" to lift your stall. "
        </p>
      }
      <About/>
      if not game.is_drawing { <FairButtons/> }
    </header>
    if game.is_drawing { <DrawingTools/> }
    <YourStall/>
    <Ledger/>
    <Controls/>
    if not game.is_drawing { <NewsList/> }
  </aside>
}

view FairButtons() {
  <div class="row">
    <DrawButton/>
    <button class="small" on.click={links.copy_link()}>"Copy link"</button>
  </div>
}

view YourStall() {
  live player = game.board.player
  live place = places.place_of(game.board.shares, @player)
  live spare = ribbon_count - game.board.ribbons.size

  <section class="yours" class.first={@place == 1} aria-label="Your stall">
    <div class="row">
      <h2><Dot stall={@player}/>{stalls.name(@player)}</h2>
      <b class="place end">
        if places.is_joint(game.board.shares, @player) { "joint " }
        {words.ordinal(@place)}
      </b>
    </div>
    <p class="due">"Due {game.board.shares[@player].with_commas()} tickets in the long run"</p>
    <div class="sources-room" data-room={sources_to_fit(game.board)}>
      <p class="sources muted">{words.sources(advice.sources(game.board))}</p>
    </div>
    <div class="row">
      if not game.is_drawing {
        <span class="ribbons" role="img" aria-label="{@spare.with_noun("ribbon", "ribbons")} left">
          for k in 0..ribbon_count {
            <span class.used={k >= @spare}><Icon name={icons.ribbon}/></span>
          }
        </span>
      }
      <HintButton/>
      if not game.is_drawing {
        <button class="small" disabled={@spare == ribbon_count} on.click={game.untie_all()}>
          "Untie all"
        </button>
      }
    </div>
  </section>
}

// In a gale the sources' figures get short, and at last their stalls go unnamed. The line keeps the
// room that it takes in a near calm, or the wind's slider would jump as it was moved.
fn sources_to_fit(take board: Board) -> Text {
  if board.wind <= 60 { return "" }
  board.set_wind(1)
  words.sources(advice.sources(board))
}

view Controls() {
  <section class="controls">
    <label class="wind">
      <span>"The wind takes {game.board.wind}%"</span>
      <input
        type="range"
        aria-label="Wind"
        min="1"
        max="100"
        value={game.board.wind}
        on.input={game.set_wind(value)}
      />
    </label>
    <div class="row">
      <div class="segmented" role="group" aria-label="Pace">
        for pace in Pace.all {
          <button class="small" aria-pressed={game.pace == pace} on.click={game.set_pace(pace)}>
            {pace.label}
          </button>
        }
      </div>
      <label class="end">
        <input
          type="checkbox"
          role="switch"
          checked={game.are_rivals_resting}
          on.change={game.rest_rivals(checked)}
        />
        "Rivals rest"
      </label>
    </div>
  </section>
}
