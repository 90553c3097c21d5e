// A ring marks how far a stall's heap will reach in the long run. A dashed one shows where that
// ring would go if the player made the change that they're looking at.
import gpu
import graphics { RenderPass }
import shading { Quad, Rgba, Vec2, abs, black, mix, rgb, sin, smoothstep }
import ./layout
import ./paint { Paint }
import ./stage { Stage }
import ./village { Amounts }

const chalk = rgb(1.5, 1.4, 1.2)
const gold = rgb(1.8, 1, 0.1)

pub data Ring { at: Vec2, radius: F32, is_dashed: Bool }

// The rings glide to their new sizes, so that the eye can follow a change.
pub type Rings { radii: List<F32> }

pub fn Rings.new(shares: Amounts) -> Rings { Rings { radii: shares.map(layout.radius_for) } }

pub fn Rings.ease(edit self, shares: Amounts, amount: F32) {
  for stall, share in shares {
    @radii[stall] = mix(@radii[stall], layout.radius_for(share), amount)
  }
}

pub fn Rings.draw(self, edit pass: RenderPass, preview: Amounts?, stage: Stage) {
  var rings = List<Ring>()
  for stall, radius in @radii {
    at = stage.plan.place(stall)
    rings.push(Ring { at, radius, is_dashed: false })
    if preview is some(shares) {
      rings.push(Ring { at, radius: layout.radius_for(shares[stall]), is_dashed: true })
    }
  }

  pass.draw_quads(
    gpu.Buffer.of(rings),
    :premultiplied,
    ring => Quad.square(ring.at, ring.radius + 1.5),
    (pixel, ring) => ring.color_at(pixel.position_2d() - ring.at, stage),
  )
}

// A dark edge keeps the ring clear against a heap of any color.
fn Ring.color_at(self, offset: Vec2, stage: Stage) -> Rgba {
  distance = abs(offset.length() - @radius)
  dash = smoothstep(-0.3, 0.1, sin(offset.y.atan2(offset.x) * 26 - stage.time * 6))
  strength = if @is_dashed { dash } else { 1 }

  var pixel = Paint { pixel: stage.pixel }
  pixel.wash(black, smoothstep(0.42, 0.15, distance) * 0.7 * strength)
  pixel.fill(
    distance - max(0.15, stage.pixel * 0.6),
    if @is_dashed { gold } else { chalk },
    strength,
  )
  pixel.color
}
