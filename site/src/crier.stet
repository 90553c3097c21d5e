// What the town crier tells the player: the time to the bell, their entry, and what has just
// happened.
import icons { Icon }
import shading { vec2 }
import ./display
import ./fair { closing_seconds }
import ./game
import ./overlay { Pinned }
import ./stalls
import ./words

pub view Bell() {
  <p class="bell" class.rung={game.winner is not none}>
    <Icon name={icons.bell}/>
    if game.winner is some(winner) {
      <b>
        if game.has_player_won {
          "You win the raffle!"
        } else {
          "{stalls.name(winner)} wins the raffle"
        }
      </b>
    } else {
      <b role="timer">{words.clock(game.seconds_to_bell)}</b>
      <span>"The golden ticket is at {stalls.name(game.golden_stall)}"</span>
    }
  </p>
}

pub view Entry() {
  <p class="entry">
    if game.entry is some(stall) {
      "Your entry is " <b>{stalls.name(stall)}</b>
    } else {
      "Entries close " <b>"at {words.clock(closing_seconds)}"</b>
    }
  </p>
}

// A rival's gain floats up from its tent. The style sheet fades it away.
pub view Gains() {
  for news in game.news {
    :moved(move) = news.event else continue
    <Pinned at={display.plan.place(move.rival) + vec2(0, -10)}>
      <b class="gain" aria-hidden="true">{words.signed(move.gain)}</b>
    </Pinned>
  }
}

pub view NewsList() {
  <ul class="news" aria-label="News">
    for news in game.news { <li>{words.event(news.event)}</li> }
    if game.news.is_empty() { <li>"The rivals are eyeing the signposts."</li> }
  </ul>
}
