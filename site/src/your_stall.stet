// The panel's box about the stall that's being played.
import icons { Icon }
import ./advice
import ./board { Board, ribbon_count }
import ./game
import ./hint { HintButton }
import ./overlay { Dot }
import ./places
import ./stalls
import ./words

pub view YourStall() {
  live player = game.board.player
  live place = places.place_of(game.board.shares, @player)

  <section class="yours" class.first={@place == 1} aria-label="Your stall">
    <div class="row">
      <h2><Dot stall={@player}/>{stalls.name(@player)}</h2>
      <b class="place end">
        if places.is_joint(game.board.shares, @player) { "joint " }
        {words.ordinal(@place)}
      </b>
    </div>
    <p class="due">"Due {game.board.shares[@player].with_commas()} tickets in the long run"</p>
    <Sources/>
    <div class="row">
      if not game.is_drawing { <Ribbons/> }
      <HintButton/>
      if not game.is_drawing { <UntieAllButton/> }
    </div>
  </section>
}

// ## Where its tickets come from

// In a gale the sources' figures get short, and at last their stalls go unnamed. If their line
// shrank too, the wind's slider would jump as it was moved. So in a gale the line lies over a
// hidden copy of what it says in a near calm, which holds its room. The slider is then in one place
// at both ends.
view Sources() {
  <div class="sources-room">
    <p class="sources muted">{sources_line(game.board)}</p>
    if game.board.wind > gale_above {
      <div class="stand-in">{line_in_near_calm(game.board)}</div>
    }
  </div>
}

// The slider once ended here, and up to here the line still takes only the room that it needs. That
// also spares those winds the shares in a near calm, which are the slowest to calculate.
const gale_above = 60

const near_calm = 1

fn sources_line(board: Board) -> Text { words.sources(advice.sources(board)) }

// The line's length depends on its figures, so only the real shares will do.
fn line_in_near_calm(take board: Board) -> Text {
  board.set_wind(near_calm)
  sources_line(board)
}

// ## Its ribbons

view Ribbons() {
  live spare = ribbon_count - game.board.ribbons.size

  <span class="ribbons" role="img" aria-label="{@spare.with_noun("ribbon", "ribbons")} left">
    for k in 0..ribbon_count {
      <span class.used={k >= @spare}><Icon name={icons.ribbon}/></span>
    }
  </span>
}

view UntieAllButton() {
  <button class="small" disabled={game.board.ribbons.is_empty()} on.click={game.untie_all()}>
    "Untie all"
  </button>
}
