// The session that's being played. Only this file can change it, so each control comes through
// here.
import browser
import ./address
import ./session { Pace, Session }
import ./village { PathId, Stall, Way, Wind }

pub var session =
  Session(address.opening_at(Window.address()) else :numbered(Random.below(1_000_000)))

// The session changes at every step, so the views read these parts of it, which change less often.
pub live board = @session.board()
pub live news = @session.fair.news
pub live seconds_to_bell = @session.fair.seconds_to_bell()
pub live golden_stall = @session.fair.golden_stall()
pub live entry = @session.fair.entry
pub live winner = @session.fair.winner()
pub live has_player_won = @session.fair.has_player_won
pub live wins = @session.fair.wins
pub live are_rivals_resting = @session.are_rivals_resting()
pub live pace = @session.pace()
pub live is_drawing = @session.is_drawing()
pub live can_undo = @session.easel?.can_undo() else false

// ## The tickets

// Numbers that changed at every step couldn't be read, so the heaps are counted a few times a
// second.
pub var counted_heaps = @session.crowd().heaps

// Counts the times that the tickets have been moved other than by a step.
pub var ticket_jumps = 0

// Only a step reads the gust, so this is the one place that has to set it.
pub fn step(gust: Stall?) {
  @session.set_gust(gust)
  @session.step()
}

task count_heaps {
  loop {
    await sleep(250ms)
    @counted_heaps = @session.crowd().heaps
  }
}

fn show_jump() {
  @ticket_jumps += 1
  @counted_heaps = @session.crowd().heaps
}

// ## The controls

pub fn choose(stall: Stall) { @session.choose(stall) }

pub fn set_pace(chosen: Pace) { @session.set_pace(chosen) }

pub fn set_wind(wind: Wind) { @session.set_wind(wind) }

pub fn rest_rivals(should_rest: Bool) { @session.rest_rivals(should_rest) }

pub fn point(id: PathId, way: Way) { @session.point(id, way) }

pub fn untie(id: PathId) { @session.untie(id) }

pub fn untie_all() {
  for id in @session.board().ribbons.keys() { untie(id) }
}

// ## The drawing board

pub fn start_drawing() { @session.draw() }

pub fn clear_signs() { @session.clear_signs() }

pub fn undo() { @session.undo() }

pub fn tip_all() {
  @session.tip_all()
  show_jump()
}

pub fn cancel_drawing() {
  @session.cancel()
  show_jump()
}

pub fn open_drawing() {
  @session.open_drawing()
  show_jump()
}
