// The page's state, and the loop that steps the fair and draws it.
import browser
import gpu
import graphics
import ./address
import ./fair { steps_per_second }
import ./gusts
import ./layout { Layout }
import ./links
import ./post_menu
import ./scene { Scene }
import ./session { Pace, Session }
import ./village { Amounts, PathId, Stall, Way, Wind }

// A hidden tab gets no frames, and the fair waits for it to come back.
const longest_frame_seconds = 0.25

var today = Session(address.opening_at(Window.address()) else :numbered(Random.below(1_000_000)))
pub var plan = Layout(1.3)
pub var has_gpu: Bool? = none
var screen: HTMLCanvasElement? = none

pub live is_green_shown = @has_gpu == true

// The fair changes at every step, so the views read these parts of it, which change less often.
pub live board = @today.board()
pub live opening = @today.opening
pub live news = @today.fair.news
pub live seconds_to_bell = @today.fair.seconds_to_bell()
pub live golden_stall = @today.fair.golden_stall()
pub live entry = @today.fair.entry
pub live winner = @today.fair.winner()
pub live has_player_won = @today.fair.has_player_won
pub live prizes = @today.fair.prizes
pub live are_rivals_resting = @today.are_rivals_resting()
pub live pace = @today.pace()
pub live is_drawing = @today.is_drawing()
pub live can_undo = @today.easel?.can_undo() else false

// Numbers that changed at every step couldn't be read, so the heaps are counted a few times a
// second.
pub var counted_heaps = @today.crowd().heaps

// Counts the times that the tickets have been moved other than by a step.
var ticket_jumps = 0

pub fn show_on(canvas: HTMLCanvasElement) { @screen = canvas }

pub fn heaps() -> Amounts { @today.crowd().heaps }

// Only a step reads the gust, so this is the one place that has to set it.
fn step(gust: Stall?) {
  @today.set_gust(gust)
  @today.step()
}

pub fn choose(stall: Stall) { @today.choose(stall) }

pub fn set_pace(chosen: Pace) { @today.set_pace(chosen) }

pub fn set_wind(wind: Wind) { @today.set_wind(wind) }

pub fn rest_rivals(should_rest: Bool) { @today.rest_rivals(should_rest) }

pub fn point(id: PathId, way: Way) { @today.point(id, way) }

pub fn untie(id: PathId) { @today.untie(id) }

pub fn untie_all() {
  for id in @today.board().ribbons.keys() { untie(id) }
}

pub fn start_drawing() {
  gusts.let_go_of_all()
  @today.draw()
  Window.focus("drawing-tools")
}

pub fn clear_signs() { @today.clear_signs() }

pub fn undo() { @today.undo() }

pub fn tip_all() {
  @today.tip_all()
  show_jump()
}

pub fn cancel_drawing() {
  @today.cancel()
  return_to_fair()
}

pub fn open_drawing() {
  @today.open_drawing()
  links.put_drawing_in_address()
  return_to_fair()
}

fn return_to_fair() {
  gusts.let_go_of_all()
  show_jump()
  Window.focus("draw")
}

fn show_jump() {
  @ticket_jumps += 1
  @counted_heaps = @today.crowd().heaps
}

// A browser may take its GPU away, as after a long sleep, and then have none for a while.
task find_gpu {
  loop {
    @has_gpu = await gpu.start()
    if @has_gpu == true {
      await gpu.lost()
      @has_gpu = none
    }

    await sleep(2s)
  }
}

task count_heaps {
  loop {
    await sleep(250ms)
    @counted_heaps = @today.crowd().heaps
  }
}

task play {
  run while @is_green_shown and @screen is some(canvas)

  // Starting part of the way through a step keeps a frame's jitter from skipping one.
  var picture = Scene(@today), steps_due = 0.25, jumps_seen = @ticket_jumps
  var last_frame = await Window.next_frame()
  loop {
    now = await Window.next_frame()
    seconds = min((now - last_frame) / 1000.0, longest_frame_seconds)
    last_frame = now
    steps_due += seconds * @pace.speed * F64(steps_per_second)
    while steps_due >= 1.0 {
      step(gusts.gust)
      steps_due -= 1.0
    }

    graphics.resize_to_display(canvas)
    @plan = Layout(F32(max(canvas.width, 1)) / F32(max(canvas.height, 1)))
    if jumps_seen != @ticket_jumps { picture.reload_tickets(@today) }
    jumps_seen = @ticket_jumps
    picture.follow(@today, gusts.touch, F32(seconds))
    picture.draw(canvas, @today, @plan, post_menu.preview)
  }
}
