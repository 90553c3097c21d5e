// What's being held down on the green, and so where the gust is.
import ./village { Stall }

// A `contact` is a finger or a pen, by the browser's number for it.
pub type Hand = mouse | contact(Int) | keyboard

// Each hand that's down, in the order that they were pressed, with the heap under it if there's
// one.
pub type Hands { down: Map<Hand, Stall?> = Map() }

pub fn Hands.new() -> Hands { Hands {} }

pub fn Hands.press(edit self, hand: Hand, heap: Stall?) { @down[hand] = heap }

pub fn Hands.move(edit self, hand: Hand, heap: Stall?) {
  if @is_down(hand) { @down[hand] = heap }
}

pub fn Hands.release(edit self, hand: Hand) { @down.retain((other, _) => other != hand) }

pub fn Hands.is_down(self, hand: Hand) -> Bool { @down.has(hand) }

// There's only one gust, so if several heaps are held, it goes to the one that was pressed last.
pub fn Hands.gust(self) -> Stall? { @down.values().filter_map(heap => heap).last() }
