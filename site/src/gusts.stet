// The pointers and keys on the green. Pressing on a heap raises a gust there, for as long as it's
// held. The frame loop reads `gust` and `touch`, which both follow from the hands.
import browser
import shading { Vec2, vec2 }
import ./display
import ./game
import ./hands { Hand, Hands }
import ./village { Stall }

var hands = Hands()

pub live gust = @hands.gust()
pub live touch = @hands.touch

// ## Pointers

pub fn press(event: PointerEvent) {
  @hands.press(hand_of(event), place_under(event), heap_under(event))
}

pub fn move_pointer(event: PointerEvent) {
  @hands.move(hand_of(event), place_under(event), heap_under(event))
}

pub fn let_go(event: PointerEvent) { @hands.release(hand_of(event)) }

fn hand_of(event: PointerEvent) -> Hand {
  if event.touch or event.pen { :contact(event.id) } else { :mouse }
}

fn place_under(event: PointerEvent) -> Vec2 {
  uv = vec2(F32(event.x / max(event.width, 1.0)), F32(event.y / max(event.height, 1.0)))
  display.plan.from_picture(uv)
}

fn heap_under(event: PointerEvent) -> Stall? {
  display.plan.stall_at(place_under(event), game.session.crowd().heaps)
}

// ## Keys

// G holds a heap at its middle.
pub fn press_key(event: KeyEvent, stall: Stall) {
  if is_gust_key(event) { @hands.press(:keyboard, display.plan.place(stall), stall) }
}

pub fn let_go_of_key() {
  if @hands.is_down(:keyboard) { @hands.release(:keyboard) }
}

fn is_gust_key(event: KeyEvent) -> Bool {
  event.key.lower_ascii() == "g" and not (event.ctrl or event.alt or event.meta)
}

// ## Letting go of everything

pub fn let_go_of_all() { @hands = Hands() }

// The page isn't told of a release that comes while another window or tab is in front.
task let_go_on_leaving {
  loop {
    await Window.wait_for(["blur", "visibilitychange"])
    let_go_of_all()
  }
}
