// The signposts. Each sign is painted in the color of the stall that it leads away from.
import gpu
import graphics { RenderPass }
import math { pi }
import shading {
  Quad, Rgb, Rgba, Vec2, abs, black, direction, mix, rgb, sin, smoothstep, vec2, white,
}
import ./board { Board }
import ./paint { Paint, to_box, to_ellipse, to_segment }
import ./stage { Stage }
import ./stalls
import ./village { PathId, Way, path_count }

const ink = rgb(0.012, 0.008, 0.01)
const wood = rgb(0.3, 0.17, 0.08)
const cream = rgb(1, 0.9, 0.7)
const satin = rgb(1.5, 0.85, 0.08)

// These run from 0 to 1, and ease toward the state of the post. `reversed` is 1 for a sign that
// points back, and `stir` fades after any change.
pub data Pose {
  size: F32 = 0,
  reversed: F32 = 0,
  ribbon: F32 = 0,
  stir: F32 = 0,
  color: Rgb = cream,
}

pub type Signposts { poses: List<Pose>, seen: village.Signs }

pub fn Signposts.new(board: Board) -> Signposts {
  var posts = Signposts { poses: List.filled(path_count, Pose {}), seen: board.signs }
  posts.ease(board, 1)
  posts
}

pub fn Signposts.ease(edit self, board: Board, amount: F32) {
  for id, way in board.signs {
    edit pose = @poses[id]
    pose.stir = if way != @seen[id] { 1 } else { pose.stir * (1 - amount * 0.35) }
    pose.size = mix(pose.size, if way == :bare { 0 } else { 1 }, amount)
    pose.ribbon = mix(pose.ribbon, if board.ribbons.has(id) { 1 } else { 0 }, amount)
    sign = village.sign_on(id, way) else continue
    pose.reversed = mix(pose.reversed, if way == :back { 1 } else { 0 }, amount)
    pose.color = stalls.color(sign.from)
  }

  @seen = board.signs
}

pub data Signpost { at: Vec2, heading: Vec2, pose: Pose }

pub fn Signposts.draw(self, edit pass: RenderPass, stage: Stage) {
  posts = List.filled_by(path_count, id => {
    (lane, pose) = (stage.plan.lane_of(id), @poses[id])
    swing = pose.reversed * pi + sin(stage.time * 1.3 + F32(id)) * 0.04
    Signpost { at: lane.point(0.5), heading: lane.heading().rotate(direction(swing)), pose }
  })

  pass.draw_quads(
    gpu.Buffer.of(posts),
    :premultiplied,
    post => Quad.square(post.at, if post.pose.stir > 0.02 { 10 } else { 5 }),
    (pixel, post) => post.color_at(pixel.position_2d() - post.at, stage),
  )
}

fn Signpost.color_at(self, at: Vec2, stage: Stage) -> Rgba {
  var pixel = Paint { pixel: stage.pixel }
  ripple = abs(at.length() - 9 * (1 - @pose.stir))
  pixel.glow(
    @pose.color.mix(white, 0.3) * (smoothstep(0.7, 0, ripple) * max(@pose.stir - 0.02, 0) * 3)
  )

  pixel.wash(black, smoothstep(0.5, -0.5, to_ellipse(at - vec2(0.2, 3.5), vec2(1.3, 0.6))) * 0.6)
  pole = to_segment(at, vec2(0, -0.4), vec2(0, 3.3)) - 0.27
  pixel.fill(pole - 0.16, ink)
  pixel.fill(pole, wood * (1 - at.x * 1.8))
  pixel.fill(at.length() - 0.75, ink)
  pixel.fill(at.length() - 0.55, wood * (1.8 - at.x - at.y))
  if @pose.size > 0.02 { @paint_sign(edit pixel, at) }
  if @pose.ribbon > 0.02 {
    paint_ribbon(edit pixel, at - vec2(0, 2.3), @pose.ribbon, stage.time)
  }

  pixel.color
}

fn Signpost.paint_sign(self, edit pixel: Paint, at: Vec2) {
  local = vec2(at.dot(@heading), abs(at.cross(@heading))) / @pose.size
  shaft = to_box(local + vec2(0.5, 0), vec2(1.9, 0.75))
  head = max((local.x + local.y * 1.3 - 2.9) * 0.6, 0.7 - local.x)
  arrow = min(shaft, head) * @pose.size
  pixel.fill(arrow - 0.36, ink)
  pixel.fill(arrow, cream)
  pixel.fill(arrow + 0.24, @pose.color * (0.75 - at.y * 0.12))
  pixel.fill(at.length() - 0.17, ink)
}

// A bow, with two tails that flutter.
fn paint_ribbon(edit pixel: Paint, at: Vec2, size: F32, time: F32) {
  side = vec2(abs(at.x), at.y) / size
  loops = to_ellipse((side - vec2(0.95, -0.25)).rotate(direction(0.35)), vec2(0.85, 0.5))
  tails = to_segment(side, Vec2.zero(), vec2(1.1 + sin(time * 4 + at.x) * 0.2, 1.5)) - 0.22
  bow = min(loops, tails) * size
  pixel.fill(bow - 0.2, ink)
  pixel.fill(bow, satin * (0.45 + side.x * 0.4))
  pixel.fill((side.length() - 0.33) * size, satin)
}
