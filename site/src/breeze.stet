// The whirl of air round the pointer. It only moves tickets in the picture.
import shading { Vec2, direction, exp, mix, sin }

const reach: F32 = 7

// `at` is a place on the green.
pub data Touch { at: Vec2, is_pressed: Bool }

pub data Breeze { at: Vec2 = Vec2.zero(), strength: F32 = 0 }

pub fn Breeze.ease(edit self, touch: Touch?, amount: F32) {
  wanted: F32 = match touch {
    some(seen) => if seen.is_pressed { 1 } else { 0.2 }
    none => 0
  }

  // A breeze that has died away starts afresh, and doesn't sweep across from where it was.
  if touch is some(seen) {
    @at = @at.mix(seen.at, if @strength < 0.02 { 1 } else { min(amount * 2, 1) })
  }

  @strength = mix(@strength, wanted, amount)
}

// Tickets are swung round the pointer and thrown outward. `lightness` runs from 0 to 1, and sets
// how readily this one goes.
pub fn Breeze.stir(self, place: Vec2, lightness: F32, time: F32) -> Vec2 {
  offset = place - @at
  pull = @strength * exp(-offset.length_squared() / (reach * reach))
  swung = offset.rotate(direction(pull * (2 + lightness * 3 + sin(time * 3 + lightness * 6))))
  @at + swung + swung.normalize_or_zero() * (pull * (2.5 + lightness.powi(4) * 9))
}
