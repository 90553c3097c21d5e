// The loop that steps the fair and draws it, once for each of the browser's frames.
import browser
import ./display
import ./fair { steps_per_second }
import ./game
import ./gusts
import ./post_menu
import ./scene { Scene }

// A hidden tab gets no frames, and the fair waits for it to come back.
const longest_frame_seconds = 0.25

var screen: HTMLCanvasElement? = none

pub fn show_on(canvas: HTMLCanvasElement) { @screen = canvas }

task play {
  run while display.is_green_shown and @screen is some(canvas)

  // Starting part of the way through a step keeps a frame's jitter from skipping one.
  var picture = Scene(game.session), steps_due = 0.25, jumps_seen = game.ticket_jumps
  var last_frame = await Window.next_frame()
  loop {
    now = await Window.next_frame()
    seconds = min((now - last_frame) / 1000.0, longest_frame_seconds)
    last_frame = now
    steps_due += seconds * game.pace.speed * F64(steps_per_second)
    while steps_due >= 1.0 {
      game.step(gusts.gust)
      steps_due -= 1.0
    }

    display.fit_to(canvas)
    if jumps_seen != game.ticket_jumps { picture.reload_tickets(game.session) }
    jumps_seen = game.ticket_jumps
    picture.follow(game.session, gusts.touch, F32(seconds))
    picture.draw(canvas, game.session, display.plan, post_menu.preview)
  }
}
