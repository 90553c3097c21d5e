// The green itself: grass, worn paths, a pond and the trees round about, under the stalls' lamps.
import gpu
import graphics { RenderPass }
import shading {
  Quad, Rgb, Rgba, Vec2, abs, black, cos, direction, exp, noise, random, rgb, saturate, sin,
  smoothstep, vec2,
}
import ./layout { Lane, Layout }
import ./paint { Paint }
import ./piles { Pile }
import ./stage { Stage }
import ./village { path_count }
import ./wheel

const moonlight = rgb(0.15, 0.24, 0.55)
const lamplight = rgb(1, 0.68, 0.36)
const earth = rgb(0.1, 0.08, 0.05)
const pond_place = vec2(-55, 42)

pub fn draw(edit pass: RenderPass, piles: gpu.Buffer<Pile>, stage: Stage) {
  pass.fill(pixel => grass(pixel.position_2d(), stage))
  pass.draw_quads(
    gpu.Buffer.of(List.filled_by(path_count, id => stage.plan.lane_of(id))),
    :alpha,
    lane => Quad.stroke(lane.from, lane.to, 5.5),
    (pixel, lane) => worn_path(pixel.position_2d(), lane),
  )
  pass.draw_quads(
    gpu.Buffer.of(trees(stage.plan)),
    :premultiplied,
    tree => Quad.square(tree.at, tree.radius * 1.6),
    (pixel, tree) => tree.color_at(pixel.position_2d(), stage),
  )
  pass.fill_with_alpha(:multiply, pixel => light_at(pixel.position_2d(), piles.items()).opaque())
  pond = stage.plan.turn(pond_place)
  pass.draw_quads(
    gpu.Buffer.of([pond]),
    :premultiplied,
    middle => Quad.square(middle, 16),
    (pixel, middle) => water(pixel.position_2d() - middle, stage),
  )
}

fn grass(at: Vec2, stage: Stage) -> Rgb {
  patches = noise(at * 0.07) * 0.6 + noise(at.rotate(vec2(0.2, 0.15))) * 0.4
  sway = sin(stage.time * 1.1 + at.x * 0.15) * 0.25
  blades = noise(vec2(at.x * 2.6 + at.y * 0.5 + sway, at.y * 1.1))
  rgb(0.014, 0.05, 0.04).mix(rgb(0.035, 0.085, 0.04), patches) * (0.75 + blades * 0.5)
}

fn worn_path(at: Vec2, lane: Lane) -> Rgba {
  off_center = (at - lane.point(lane.progress_at(at))).length() + noise(at * 0.8) * 0.9
  gravel = earth * (0.75 + noise(at * 3.1) * 0.5)
  gravel.with_alpha(smoothstep(2.3, 1.5, off_center) * 0.9)
}

// A larger heap throws more of its color on the grass.
fn light_at(at: Vec2, piles: [Pile]) -> Rgb {
  var light = moonlight
  for pile in piles {
    falloff = 1 / (1 + (at - pile.at).length_squared() / (pile.radius * pile.radius * 2.6))
    light += (lamplight * 1.1 + pile.color * 1.4) * (falloff * falloff)
  }

  light
}

fn water(offset: Vec2, stage: Stage) -> Rgba {
  shore = paint.to_ellipse(offset, vec2(11.5, 8)) + (noise(offset * 0.16 + 4) - 0.5) * 4
  ripple = noise(vec2(offset.x * 0.5, offset.y * 2.4) + vec2(0.2, 0.5) * stage.time) - 0.5
  from_moon = (offset + vec2(ripple * 2.2, 0) - vec2(-2.5, -0.5)).length()

  var pixel = Paint { pixel: stage.pixel }
  pixel.wash(rgb(0.003, 0.008, 0.012), smoothstep(1.6, 0.4, shore))
  pixel.fill(shore, rgb(0.006, 0.022, 0.06) * (1 + ripple * 0.7 + 2.5 * exp(from_moon * -0.3)))
  pixel.wash(rgb(0.45, 0.55, 0.7), smoothstep(1.9, 1.5, from_moon))
  for k in 0..5 {
    pad = offset - vec2(3 + random(k + 3) * 5, random(k + 40) * 7 - 3.5)
    pixel.fill(paint.to_ellipse(pad, vec2(1, 0.7)), rgb(0.015, 0.06, 0.045))
  }

  pixel.color
}

pub data Tree { at: Vec2, radius: F32, seed: F32 }

// Woods fill whatever the window shows beyond the village. They're listed from the top down, so
// that nearer trees cover farther ones.
fn trees(plan: Layout) -> List<Tree> {
  var found = List<Tree>()
  for row in -14..=14 {
    for column in -18..=18 {
      seed = (row * 40 + column) * 3
      at = (vec2(F32(column), F32(row)) + vec2(random(seed), random(seed + 1)) - 0.5) * 9
      if is_wooded(plan.turn(at)) and plan.is_near_view(at) {
        found.push(Tree { at, radius: 4.5 + random(seed + 2) * 3, seed: random(seed + 2) })
      }
    }
  }

  found
}

fn is_wooded(at: Vec2) -> Bool {
  reach = (at / vec2(77, 61)).abs()
  reach.x.powi(3) + reach.y.powi(3) > 1
    and (at - pond_place).length() > 17
    and (at - wheel.place).length() > 17
}

fn Tree.color_at(self, at: Vec2, stage: Stage) -> Rgba {
  offset = (at - @at + vec2(sin(stage.time * 0.8 + @seed * 40) * 0.2, 0)) / @radius
  leaves = noise(offset * 3.2 + @seed * 90) * 0.65 + noise(offset * 8 + @seed * 50) * 0.35
  sunward = saturate(0.35 - offset.dot(vec2(0.35, 0.55)) + (leaves - 0.5) * 0.9)
  foliage = rgb(0.03, 0.12, 0.08).mix(rgb(0.09, 0.12, 0.04), @seed * @seed)

  var pixel = Paint { pixel: stage.pixel / @radius }
  pixel.wash(black, smoothstep(1.3, 0.7, (offset - vec2(0.12, 0.22)).length()) * 0.65)
  pixel.fill(offset.length() - 0.8 - leaves * 0.3, foliage * (0.15 + smoothstep(0.1, 0.9, sunward)))
  pixel.color
}
