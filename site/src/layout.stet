// Where things stand on the green. Its middle is (0, 0), and y runs down.
import shading { Camera2d, Vec2, random, sqrt, vec2 }
import ./paint
import ./village { Amounts, PathId, Stall, stall_count, ticket_count }

const places: [Vec2; stall_count] = [
  vec2(-38, -37), vec2(-1, -41), vec2(37, -38),
  vec2(-57, -9), vec2(-19, -13), vec2(19, -12), vec2(57, -11),
  vec2(-39, 17), vec2(0, 14), vec2(38, 17),
  vec2(-20, 43), vec2(20, 42),
]

// This much of the green is always in view.
const extent = vec2(146, 118)

// A heap lies round its tent, and starts at this distance from the middle.
pub const tent_radius: F32 = 4.6

// In a tall window the village is turned on its side, though its tents stay upright.
pub data Layout { camera: Camera2d, is_tall: Bool }

// `aspect` is the picture's width over its height.
pub fn Layout.new(aspect: F32) -> Layout {
  is_tall = aspect < 1
  needed = turned(extent, is_tall)
  size = vec2(aspect, 1) * max(needed.y, needed.x / aspect)
  Layout { camera: Camera2d { top_left: size * -0.5, size }, is_tall }
}

fn turned(at: Vec2, is_tall: Bool) -> Vec2 {
  if is_tall { vec2(at.y, at.x) } else { at }
}

pub fn Layout.turn(self, at: Vec2) -> Vec2 { turned(at, @is_tall) }

pub fn Layout.place(self, stall: Stall) -> Vec2 { @turn(places[stall]) }

// A place in the picture runs from (0, 0) at its top left to (1, 1).
pub fn Layout.to_picture(self, at: Vec2) -> Vec2 { (at - @camera.top_left) / @camera.size }

pub fn Layout.from_picture(self, uv: Vec2) -> Vec2 { @camera.top_left + uv * @camera.size }

// Heaps and rings share this scale, on which each ticket covers the same area.
pub fn radius_for(tickets: Int) -> F32 {
  sqrt(tent_radius * tent_radius + 470 * F32(tickets) / ticket_count)
}

// A path's curve. Its middle is `bend` to one side of a straight line.
pub data Lane { from: Vec2, to: Vec2, bend: F32 }

pub fn Layout.lane(self, from: Stall, to: Stall) -> Lane {
  Lane { from: @place(from), to: @place(to), bend: bend_between(from, to) }
}

pub fn Layout.lane_of(self, id: PathId) -> Lane {
  path = village.path(id)
  @lane(path.start, path.end)
}

// Going the other way gives the opposite bend, and so the same curve.
pub fn bend_between(from: Stall, to: Stall) -> F32 {
  bend = random(min(from, to) * stall_count + max(from, to)) * 5 - 2.5
  if from < to { bend } else { -bend }
}

pub fn Lane.heading(self) -> Vec2 { (@to - @from).normalize_or_zero() }

// `progress` runs from 0 to 1 along the lane.
pub fn Lane.point(self, progress: F32) -> Vec2 {
  @from.mix(@to, progress) + @heading().perpendicular() * (@bend * 4 * progress * (1 - progress))
}

// The progress of the point on the lane that's abreast of this place.
pub fn Lane.progress_at(self, at: Vec2) -> F32 {
  shading.saturate((at - @from).dot(@to - @from) / (@to - @from).length_squared())
}

// Whether something as large as a tree would show if it stood here.
pub fn Layout.is_near_view(self, at: Vec2) -> Bool { paint.to_box(at, @camera.size * 0.5) < 10 }

// The stall whose heap or tent is at this place, with a little to spare for a finger.
pub fn Layout.stall_at(self, at: Vec2, heaps: Amounts) -> Stall? {
  for stall, heap in heaps {
    if (at - @place(stall)).length() < radius_for(heap) + 1.5 { return stall }
  }

  none
}
