// What's being held down on the green, and so where the gust is.
import ./village { Stall }

// A `contact` is a finger or a pen, by the browser's number for it.
pub type Hand = mouse | contact(Int)

pub type Hands { is_pressed: Bool = false, heap: Stall? = none }

pub fn Hands.new() -> Hands { Hands {} }

// `heap` is the one under that hand, if there is one.
pub fn Hands.press(edit self, _hand: Hand, heap: Stall?) { (@is_pressed, @heap) = (true, heap) }

pub fn Hands.move(edit self, hand: Hand, heap: Stall?) {
  if @is_down(hand) { @heap = heap }
}

pub fn Hands.release(edit self, _hand: Hand) { (@is_pressed, @heap) = (false, none) }

pub fn Hands.is_down(self, _hand: Hand) -> Bool { @is_pressed }

pub fn Hands.gust(self) -> Stall? { @heap }
