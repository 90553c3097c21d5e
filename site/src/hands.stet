// What's being held down on the green, and so where the gust is.
import shading { Vec2 }
import ./breeze { Touch }
import ./village { Stall }

// A `contact` is a finger or a pen, by the browser's number for it.
pub type Hand = mouse | contact(Int) | keyboard

// `down` has each hand that's down, in the order that they were pressed, with the heap under it if
// there's one. `touch` is where the latest hand to move is stirring the picture.
pub type Hands { down: Map<Hand, Stall?> = Map(), pub readonly touch: Touch? = none }

pub fn Hands.new() -> Hands { Hands {} }

pub fn Hands.press(edit self, hand: Hand, at: Vec2, heap: Stall?) {
  @down[hand] = heap
  @touch = Touch { at, is_pressed: true }
}

pub fn Hands.move(edit self, hand: Hand, at: Vec2, heap: Stall?) {
  if @is_down(hand) { @down[hand] = heap }
  @touch = Touch { at, is_pressed: @is_down(hand) }
}

pub fn Hands.release(edit self, hand: Hand) {
  @down.retain((other, _) => other != hand)
  @touch = none
}

pub fn Hands.is_down(self, hand: Hand) -> Bool { @down.has(hand) }

// There's only one gust, so if several heaps are held, it goes to the one that was pressed last.
pub fn Hands.gust(self) -> Stall? { @down.values().filter_map(heap => heap).last() }
