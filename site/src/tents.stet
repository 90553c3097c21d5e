// The stalls' tents, each a round pavilion with a striped roof, a lit counter and a pennant.
import gpu
import graphics { RenderPass }
import math { pi }
import shading {
  Quad, Rgb, Rgba, Vec2, abs, black, clamp, cos, exp, floor, fract, rgb, saturate, sin, smoothstep,
  sqrt, vec2,
}
import ./paint { Paint, to_box, to_ellipse, to_segment }
import ./piles { Pile }
import ./stage { Stage }

const canvas = rgb(0.95, 0.85, 0.7)
const lamp = rgb(1.9, 1.15, 0.45)
const timber = rgb(0.06, 0.028, 0.018)

// The roof's edge is an ellipse this wide and this far above the middle of the stall.
const eaves: F32 = 4.3
const eaves_y: F32 = -1.7
pub const peak_y: F32 = -6.4

pub fn draw(edit pass: RenderPass, piles: gpu.Buffer<Pile>, stage: Stage) {
  pass.draw_quads(
    piles,
    :premultiplied,
    pile => Quad.rectangle(pile.at - vec2(0, 2), vec2(13, 16), 0),
    (pixel, pile) => tent(pixel.position_2d() - pile.at, pile.color, stage.time + pile.at.x, stage),
  )
}

fn tent(at: Vec2, color: Rgb, time: F32, stage: Stage) -> Rgba {
  var pixel = Paint { pixel: stage.pixel }

  // The boards of the platform hide the tickets that cross behind the tent.
  pixel.wash(black, smoothstep(4.9, 4.3, at.length()) * 0.55)
  pixel.fill(at.length() - 4.45, timber * (0.6 + smoothstep(0, 0.25, fract(at.y * 1.2)) * 0.5))
  paint_booth(edit pixel, at, color, time)
  paint_roof(edit pixel, at, color)
  paint_bulbs(edit pixel, at, time)
  paint_pennant(edit pixel, at - vec2(0, peak_y), color, time)
  pixel.color
}

// How far the front of a level circle hangs below its middle, when it's seen from above and ahead.
fn sag(x: F32, radius: F32) -> F32 { sqrt(max(radius * radius - x * x, 0)) * 0.36 }

// The angle round the tent, from -pi/2 on the left to pi/2 on the right.
fn bearing(x: F32, radius: F32) -> F32 { clamp(x / max(radius, 0.01), -0.999, 0.999).asin() }

fn striped(angle: F32, color: Rgb) -> Rgb {
  color.mix(canvas, smoothstep(-0.15, 0.15, sin(angle * 9 - pi / 2)))
}

fn paint_booth(edit pixel: Paint, at: Vec2, color: Rgb, time: F32) {
  wall = vec2(at.x, at.y - sag(at.x, 3.5))
  angle = bearing(at.x, 3.5)
  pixel.fill(to_box(wall - vec2(0, 0.3), vec2(3.5, 2.1)), lamp * (0.12 + 0.6 * cos(angle).powi(3)))

  // The stallholder paces behind the counter.
  keeper = at - vec2(sin(time * 0.5) * 1.3, 1.45)
  pixel.fill(min(keeper.length() - 0.42, to_ellipse(keeper - vec2(0, 1), vec2(0.75, 0.65))), timber)
  pixel.fill(to_box(vec2(abs(wall.x) - 2.55, wall.y), vec2(0.13, 1.6)), timber)
  pixel.fill(
    to_box(wall - vec2(0, 1.8), vec2(3.55, 0.65)),
    striped(angle, color) * (0.1 + cos(angle) * 0.3),
  )
  pixel.fill(to_box(wall - vec2(0, 1.12), vec2(3.7, 0.13)), timber * 5)
}

fn paint_roof(edit pixel: Paint, at: Vec2, color: Rgb) {
  angle = bearing(at.x, eaves)
  below_eaves = at.y - eaves_y - sag(at.x, eaves)
  scallop = 0.4 + abs(cos(angle * 9)) * 0.4
  valance = max(max(below_eaves - scallop, eaves_y - at.y), abs(at.x) - eaves)
  pixel.fill(valance - 0.12, timber)
  pixel.fill(valance, striped(angle, color) * (0.3 + cos(angle + 0.3) * 0.35))

  // The canvas droops, so the roof widens slowly at first.
  drop = saturate((at.y - peak_y) / (eaves_y - peak_y))
  half_width = width_at(drop)
  roof = max(max((abs(at.x) - half_width) * 0.7, below_eaves), peak_y - at.y)
  slope = bearing(at.x, roof_radius(at))
  pixel.fill(max(roof - 0.14, at.y - eaves_y), timber)
  pixel.fill(
    roof,
    striped(slope, color) * (0.3 + max(cos(slope + 0.55), 0) * 0.7) * (0.75 + drop * 0.3),
  )
}

// The radius of the level circle of the roof that passes through this pixel. A few guesses find it.
fn roof_radius(at: Vec2) -> F32 {
  var low: F32 = 0, high: F32 = 1
  for _ in 0..9 {
    drop = (low + high) / 2
    y = peak_y + (eaves_y - peak_y) * drop + sag(at.x, width_at(drop))
    if y < at.y { low = drop } else { high = drop }
  }

  width_at(high)
}

fn width_at(drop: F32) -> F32 { eaves * drop * (0.5 + drop * 0.5) + 0.1 }

fn paint_bulbs(edit pixel: Paint, at: Vec2, time: F32) {
  place = shading.round(bearing(at.x, eaves) * 9 / pi)
  x = sin(clamp(place, -4, 4) * pi / 9) * eaves
  distance = (at - vec2(x, eaves_y + sag(x, eaves))).length()
  pixel.fill(distance - 0.16, lamp * (1.6 + sin(time * 3 + place * 2) * 0.8))
}

fn paint_pennant(edit pixel: Paint, at: Vec2, color: Rgb, time: F32) {
  wave = sin(at.x * 2.4 - time * 5) * at.x * 0.12
  flag = max(abs(at.y + 1.6 + wave) - 0.6 * (1 - at.x / 2.6), -at.x)
  pixel.fill(flag - 0.12, timber)
  pixel.fill(flag, color * (1 + wave))
  pixel.fill(to_segment(at, vec2(0, 0.2), vec2(0, -2.3)) - 0.1, canvas * 0.7)
}
