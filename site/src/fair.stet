// The fair as time passes: the tickets wander, the rivals take turns, and now and then a bell ends
// the raffle. There are no graphics here.
import random { Rng }
import ./board { Board, is_lawful_turn, keeps_ribbons }
import ./circles { Circle }
import ./crowd { Crowd, TicketId, batch_size, is_due_move, round_steps }
import ./drawing { Drawing }
import ./rivals { Move, is_pass_or_one_move }
import ./village { Amounts, Exits, PathId, Signs, Stall, Way, path_count, stall_count }

// This leaves guards only on counts, such as that of the steps.
must only panic explicitly

pub const steps_per_second = 60
pub const raffle_steps = 16 * round_steps

// A fair that wasn't drawn opens in this wind.
const opening_wind = 15

// Entries close as the clock turns to this many seconds.
pub const closing_seconds = 30
const closing_step = raffle_steps - closing_seconds * steps_per_second

// The warden waits for the fireworks to finish.
const warden_delay = 5 * steps_per_second

// After a rival's move there's time to watch the heaps follow. If a rival passes, the next one's
// turn comes quickly.
const pause_after_move = 5 * steps_per_second
const pause_after_pass = 12

// This ticket is in a batch that makes its last hop just before the bell.
pub const golden_ticket: TicketId = 100 * batch_size

const most_news = 6

pub type Event = moved(Move) | circle_closed(Circle) | won(Stall) | repainted | drawing_put_back
pub data News { key id: Int, step: Size, event: Event }

// `gust` is a stall whose tickets are all being blown away. `news` has the latest first.
// `entry` is the stall that the player had when entries closed, and is none while they're open.
// `has_player_won` is about the latest bell. `drawn_signs` is none unless the fair was drawn.
pub type Fair {
  pub board: Board,
  pub gust: Stall? = none,
  pub are_rivals_resting: Bool = false,
  pub readonly crowd: Crowd,
  pub readonly wins: Amounts,
  pub readonly entry: Stall? = none,
  pub readonly has_player_won: Bool = false,
  pub readonly news: List<News> = [],
  pub readonly steps: Size = 0,
  pub readonly drawn_signs: Signs?,
  news_count: Size = 0,
  next_rival: Stall = 0,
  next_turn_at: Int = pause_after_move,
  rng: Rng,
}
  // The tickets keep time with the fair, so the bell always finds them at the same point.
  claim @crowd.turn == @steps % round_steps
  // The bell always finds an entry, and it's never left over from the raffle before.
  claim (@entry is none) == (@steps % raffle_steps < closing_step)

// The player starts with the stall that has most to gain.
pub fn Fair.new(seed: Int) -> Fair {
  claim every share in result.board.shares { share >= result.board.shares[result.board.player] }
  claim is_just_opened(result) and result.drawn_signs is none

  var rng = random.new(seed), signs: Signs = [Way.bare; path_count]
  for edit way in signs { way = random_way(edit rng) }

  var board = Board(signs, 0, opening_wind)
  least = board.shares.min() else panic("there are stalls")
  board.choose(board.shares.find(least) else panic("some stall has the least"))
  open(board, none, rng)
}

// Its luck comes from the drawing alone, so it runs the same way for everyone.
pub fn Fair.drawn(drawing: Drawing) -> Fair {
  claim result.board.signs == drawing.signs and result.drawn_signs == drawing.signs
  claim result.board.wind == drawing.wind and result.board.player == drawing.player
  claim result.are_rivals_resting == drawing.are_rivals_resting and is_just_opened(result)

  board = Board(drawing.signs, drawing.player, drawing.wind)
  var fair = open(board, drawing.signs, random.new(drawing.number()))
  fair.are_rivals_resting = drawing.are_rivals_resting
  fair
}

// It has all its ribbons, a full clock, and no wins, news or gust.
pub spec fn is_just_opened(fair: Fair) -> Bool {
  fair.board.ribbons.size == 0
    and fair.steps == 0
    and fair.wins.all(count => count == 0)
    and fair.news.is_empty()
    and fair.gust is none
}

// The tickets are dealt and wander for a round, so that some are already in the air.
fn open(take board: Board, drawn_signs: Signs?, take rng: Rng) -> Fair {
  var crowd = Crowd()
  exits = village.exits(board.signs)
  for done in 0..round_steps {
    invariant crowd.turn == done % round_steps

    crowd.step(exits, board.wind, edit rng)
  }

  Fair { board, crowd, wins: List.filled(stall_count, 0), drawn_signs, rng }
}

fn random_way(edit rng: Rng) -> Way {
  match rng.below(9) {
    0 => :bare
    1..=4 => :onward
    else => :back
  }
}

pub fn Fair.step(edit self) {
  // A panic would stop the fair. This covers all that a step calls, in any module.
  claim never panics except [count_one]

  // What the player has set stays as it is.
  claim keeps_ribbons(old @board, @board)
  claim @board.wind == (old @board).wind and @board.player == (old @board).player
  claim @gust == old @gust and @are_rivals_resting == old @are_rivals_resting

  // Apart from the warden's round, five seconds after a bell, only one rival's turn alters signs.
  claim if @steps < raffle_steps or @steps % raffle_steps != warden_delay {
    is_lawful_turn(old @board, @board, old @next_rival)
      and is_pass_or_one_move(old @board, @board, old @next_rival)
  }

  claim if @are_rivals_resting { identical(@board, old @board) }

  // In a drawn fair, the warden leaves the drawing's sign on every post that has no ribbon.
  claim @drawn_signs == old @drawn_signs
  claim if @steps > raffle_steps and @steps % raffle_steps == warden_delay {
    if @drawn_signs is some(drawn) and not @are_rivals_resting {
      every id: PathId { @board.ribbons.has(id) or @board.signs[id] == drawn[id] }
    }
  }

  // A ticket that sets off follows a sign out of its stall, unless it's blown. In a gust it is.
  claim every id, ticket in @crowd.tickets {
    if @crowd.age_of(id) == 0 and not ticket.is_blown {
      @gust != ticket.stall
        and village.exits_from((old @board).signs, ticket.stall).has(ticket.bound_for)
    }
  }

  claim if @board.wind == 100 { @crowd.are_all_leavers_blown() }

  // Nothing else moves a ticket, such as the bell or the warden.
  claim every id: TicketId {
    is_due_move((old @crowd).tickets[id], @crowd.tickets[id], @crowd.age_of(id), old @open_exits())
  }

  // The stall that's being played as the clock turns to 0:30 is the entry, from then until the
  // bell.
  claim if @seconds_to_bell() > 30 {
    @entry is none
  } else if old @seconds_to_bell() > 30 {
    @entry == @board.player
  } else {
    @entry == old @entry
  }

  // At the bell, the stall that has the golden ticket gets one more win. The ticket has landed.
  claim @steps == old @steps + 1
  claim if @steps % raffle_steps == 0 {
    winner = @crowd.tickets[golden_ticket].stall
    @wins == (old @wins).with_item_at(winner, (old @wins)[winner] + 1)
      and @crowd.age_of(golden_ticket) >= crowd.flight_steps
      and @has_player_won == (old @entry == winner)
  } else {
    @wins == old @wins and @has_player_won == old @has_player_won
  }

  @crowd.step(@open_exits(), @board.wind, edit @rng)
  count_one(edit @steps)
  if @steps % raffle_steps == closing_step { @entry = @board.player }
  if @steps % raffle_steps == 0 { @ring_bell(@entry.take()) }
  if @are_rivals_resting { return }

  if @steps > raffle_steps and @steps % raffle_steps == warden_delay { @send_warden() }
  if @steps >= @next_turn_at { @give_rival_a_turn() }
}

fn Fair.open_exits(self) -> Exits { village.open_exits(@board.signs, @gust) }

pub fn Fair.golden_stall(self) -> Stall { @crowd.tickets[golden_ticket].stall }

pub fn Fair.seconds_to_bell(self) -> Int {
  (raffle_steps - @steps % raffle_steps).ceil_div(steps_per_second)
}

// The stall that has just won, for as long as it's celebrating.
pub fn Fair.winner(self) -> Stall? {
  for news in @news {
    if news.event is :won(stall) and @steps - news.step < warden_delay { return stall }
  }

  none
}

fn Fair.ring_bell(edit self, entry: Stall?) {
  winner = @golden_stall()
  count_one(edit @wins[winner])
  @has_player_won = entry == winner
  @announce(:won(winner))
}

// Left alone, the rivals would soon run out of moves. So most of the posts are repainted for each
// new raffle, or in a drawn fair are put back as they were drawn.
fn Fair.send_warden(edit self) {
  if @drawn_signs is some(drawn) {
    for id in 0..path_count { @board.repaint(id, drawn[id]) }

    @announce(:drawing_put_back)
  } else {
    for id in 0..path_count {
      if @rng.below(4) > 0 { @board.repaint(id, random_way(edit @rng)) }
    }

    @announce(:repainted)
  }

  @next_turn_at = @steps + pause_after_move
}

fn Fair.give_rival_a_turn(edit self) {
  // Five has no factor in common with twelve, so the turns jump about but reach everyone.
  rival = @next_rival
  @next_rival = (rival + 5) % stall_count
  @next_turn_at = @steps + pause_after_pass

  circles_before = circles.find(@board.signs)
  move = rivals.take_turn(edit @board, rival) else return
  @next_turn_at = @steps + pause_after_move
  @announce(:moved(move))
  for circle in circles.find(@board.signs) {
    if not circles_before.has(circle) { @announce(:circle_closed(circle)) }
  }
}

fn Fair.announce(edit self, event: Event) {
  count_one(edit @news_count)
  @news.insert(0, News { id: @news_count, step: @steps, event })
  @news.truncate(most_news)
}

// At five times its pace, the fair would take millions of years to overflow a count.
fn count_one(edit count: Size) { count += 1 }
