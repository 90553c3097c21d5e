// Bunting ties the tents of a circle together, and its lights chase the way that the tickets go.
import gpu
import graphics { RenderPass }
import shading { Quad, Rgb, Rgba, Vec2, abs, exp, floor, fract, mix, rgb, sin, vec2 }
import ./circles
import ./paint { Paint }
import ./stage { Stage }
import ./stalls
import ./tents
import ./village { Signs, path_count }

const cord = rgb(0.01, 0.008, 0.01)
const bulb = rgb(3, 2, 0.8)
const flag_count = 14

// `strung` runs from 0 to 1 for each path, as its bunting is run out.
pub type Bunting { strung: List<F32> }

pub fn Bunting.new() -> Bunting { Bunting { strung: List.filled(path_count, 0) } }

pub fn Bunting.ease(edit self, signs: Signs, amount: F32) {
  members = circles.find(signs).flat_map(circle => circle)
  for id, way in signs {
    is_in_circle = village.sign_on(id, way) is some(sign) and members.has(sign.from)
    @strung[id] = mix(@strung[id], if is_in_circle { 1 } else { 0 }, amount * 0.5)
  }
}

pub data Garland { from: Vec2, to: Vec2, strung: F32, color: Rgb }

pub fn Bunting.draw(self, edit pass: RenderPass, signs: Signs, stage: Stage) {
  var garlands = List<Garland>()
  for id, strung in @strung {
    sign = village.sign_on(id, signs[id]) else continue
    if strung < 0.02 { continue }
    garlands.push(Garland {
      from: stage.plan.place(sign.from) + vec2(0, tents.peak_y),
      to: stage.plan.place(sign.to) + vec2(0, tents.peak_y),
      strung,
      color: stalls.color(sign.from),
    })
  }

  pass.draw_quads(
    gpu.Buffer.of(garlands),
    :premultiplied,
    garland => Quad.stroke(garland.from, garland.to, 5),
    (pixel, garland) => garland.color_at(pixel.position_2d(), stage),
  )
}

fn Garland.point(self, progress: F32) -> Vec2 {
  @from.mix(@to, progress) + vec2(0, 6 * progress * (1 - progress))
}

fn Garland.color_at(self, at: Vec2, stage: Stage) -> Rgba {
  var pixel = Paint { pixel: stage.pixel }
  for k in 0..flag_count {
    (start, end) = (@point(F32(k) / flag_count), @point(F32(k + 1) / flag_count))
    if F32(k) > @strung * flag_count or (at - start).length() > 5 { continue }

    below = at - start.mix(end, 0.5)
    flutter = sin(stage.time * 3 + F32(k)) * below.y * 0.15
    flag = max((abs(below.x + flutter) - 0.8 + below.y * 0.45) * 0.9, -below.y)
    pixel.fill(flag - 0.18, cord)
    pixel.fill(flag, if k % 2 == 0 { @color } else { rgb(1, 0.9, 0.7) })
    pixel.fill(paint.to_segment(at, start, end) - 0.1, cord)

    chase = fract(F32(k) / 5 - stage.time * 0.9).powi(3)
    pixel.glow(bulb * (exp((at - start).length() * -4) * (0.35 + chase * 2.5)))
  }

  pixel.color
}
