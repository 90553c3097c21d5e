// The golden ticket. It's one of the hundred thousand and wanders as they do, but it's drawn large
// enough to follow.
import gpu
import graphics { RenderPass }
import math { pi }
import shading { Quad, Rgba, Vec2, abs, direction, exp, rgb, saturate, sin, vec2 }
import ./crowd { flight_steps }
import ./fair { golden_ticket }
import ./flights { Flight }
import ./paint { Paint, to_box }
import ./piles { Pile }
import ./session { Session }
import ./sparks { Spark }
import ./stage { Stage }
import ./village

const gold = rgb(1.7, 1.05, 0.15)
const bronze = rgb(0.12, 0.045, 0.005)
const trail_length = 30

pub fn draw(edit pass: RenderPass, session: Session, piles: [Pile], stage: Stage) {
  flight = Flight(session.crowd(), golden_ticket, village.exits(session.board().signs))
  (from, to) = (piles[flight.from], piles[flight.to])
  age = F32(session.crowd().age_of(golden_ticket))
  progress = if flight.is_tipped() { 1 } else { saturate(age / flight_steps) }

  // The trail is where the ticket has just been, and is drawn in as it lands.
  trail = List.filled_by(trail_length, k => {
    behind = F32(k) / trail_length
    earlier = progress - behind * 0.3 * sin(progress * pi)
    at = flight.place(u32(golden_ticket), earlier, from, to, stage.time)
    Spark { at, radius: 1.8 - behind, color: gold * (1 - behind) }
  })

  sparks.draw(edit pass, trail)
  pass.draw_quads(
    gpu.Buffer.of([trail[0].at]),
    :premultiplied,
    at => Quad.square(at, 7),
    (pixel, at) => ticket(pixel.position_2d() - at, stage),
  )
}

fn ticket(offset: Vec2, stage: Stage) -> Rgba {
  at = offset.rotate(direction(0.3 + sin(stage.time * 2.2) * 0.25))
  notch = 0.36 - vec2(abs(at.x) - 1.75, at.y).length()
  outline = max(to_box(at, vec2(1.7, 0.95)), notch)
  gleam = saturate(sin(at.x + at.y - stage.time * 4)).powi(6)

  var pixel = Paint { pixel: stage.pixel }
  pixel.glow(gold * max(exp(offset.length() * -0.6) - 0.015, 0))
  pixel.fill(outline - 0.25, bronze)
  pixel.fill(outline, gold * (0.8 + gleam * 1.5))
  pixel.fill(abs(to_box(at, vec2(1, 0.5))) - 0.07, bronze, 0.8)
  pixel.color
}
