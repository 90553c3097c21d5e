// The big wheel is the fair's clock. Its lamps light one by one, and the bell rings at the last.
import gpu
import graphics { RenderPass }
import math { tau }
import shading {
  Quad, Rgb, Rgba, Vec2, abs, black, direction, exp, fract, rgb, round, smoothstep, vec2,
}
import ./paint { Paint, to_box, to_ellipse, to_segment }
import ./piles { Pile }
import ./stage { Stage }

pub const place = vec2(57, 40)

const radius: F32 = 9
const lamp_count = 36
const iron = rgb(0.2, 0.19, 0.22)
const lamp = rgb(3, 1.9, 0.6)

// `elapsed` runs from 0 to 1 over a raffle. There's a car in the color of each stall.
pub fn draw(edit pass: RenderPass, elapsed: F32, piles: gpu.Buffer<Pile>, stage: Stage) {
  pass.draw_quads(
    gpu.Buffer.of([stage.plan.turn(place)]),
    :premultiplied,
    hub => Quad.square(hub, 15),
    (pixel, hub) => wheel(pixel.position_2d() - hub, elapsed, piles.items(), stage),
  )
}

fn wheel(at: Vec2, elapsed: F32, piles: [Pile], stage: Stage) -> Rgba {
  var pixel = Paint { pixel: stage.pixel }
  pixel.wash(black, smoothstep(1, -1.5, to_ellipse(at - vec2(0, 12.3), vec2(8, 1.7))) * 0.6)
  pixel.fill(min(abs(at.length() - radius) - 0.16, abs(at.length() - 5.5) - 0.08), iron)
  for number, pile in piles {
    pivot = direction((F32(number) / F32(piles.size) + elapsed * 2) * tau) * radius
    pixel.fill(to_segment(at, Vec2.zero(), pivot) - 0.08, iron)
    paint_car(edit pixel, at - pivot, pile.color)
  }

  legs = to_segment(vec2(abs(at.x), at.y), Vec2.zero(), vec2(4.6, 12.2)) - 0.28
  pixel.fill(min(legs, to_box(at - vec2(0, 12.2), vec2(5.8, 0.35))), iron * 1.3)
  pixel.fill(at.length() - 0.8, lamp * 0.3)
  pixel.glow(lamplight(at, elapsed))
  pixel.color
}

fn paint_car(edit pixel: Paint, at: Vec2, color: Rgb) {
  body = (at - vec2(0, 1.3)).length() - 1.15
  pixel.fill(body, color * 0.55)
  pixel.fill(max(body + 0.15, abs(at.y - 1.1) - 0.25), lamp * 0.25)
}

// The lamps go clockwise from the top.
fn lamplight(at: Vec2, elapsed: F32) -> Rgb {
  nearest = round(at.x.atan2(-at.y) / tau * lamp_count) / lamp_count
  distance = (at - direction((nearest - 0.25) * tau) * radius).length()
  lamp * (exp(distance * -4.5) * (if fract(nearest) <= elapsed { 2.5 } else { 0.08 }))
}
