// How the tests read the picture.
import test_tabs { BoundingBox, BrowserTab, TestColor, css, wait }
import ../layout { Layout }
import ../village { Stall }

pub fn look(tab: BrowserTab) {
  tab.set_gpu_drawing(true)
  wait(500ms)
  tab.set_gpu_drawing(false)
}

// The green is 146 by 118, and is fitted to the canvas. This is the tests' own measure, so that a
// slip in layout.stet can't change both.
pub fn pixels_per_unit(canvas: BoundingBox) -> F64 {
  min(max(canvas.width, canvas.height) / 146.0, min(canvas.width, canvas.height) / 118.0)
}

// The pixel for a place on the green.
pub fn pixel_for(tab: BrowserTab, x: F64, y: F64) -> (F64, F64) {
  box = tab.bounding_box(css("canvas"))
  scale = pixels_per_unit(box)
  (box.width / 2.0 + x * scale, box.height / 2.0 + y * scale)
}

pub fn color_on_green(tab: BrowserTab, x: F64, y: F64) -> TestColor {
  (across, down) = pixel_for(tab, x, y)
  tab.color_at(css("canvas"), across, down)
}

// A place near the signpost on the path between two stalls, measured along it and to one side.
pub fn color_by_post(tab: BrowserTab, from: Stall, to: Stall, along: F32, aside: F32) -> TestColor {
  lane = Layout(1.5).lane(from, to)
  at = lane.point(0.5) + lane.heading() * along + lane.heading().perpendicular() * aside
  color_on_green(tab, F64(at.x), F64(at.y))
}

pub fn brightness(color: TestColor) -> Int { (color.r + color.g + color.b) / 3 }

pub fn is_red(color: TestColor) -> Bool { color.r > 130 and color.r > color.g * 3 / 2 }

pub fn is_blue(color: TestColor) -> Bool { color.b > 130 and color.b > color.r * 3 / 2 }

pub fn is_white(color: TestColor) -> Bool { min(color.r, min(color.g, color.b)) > 180 }

pub fn is_magenta(color: TestColor) -> Bool {
  color.b > 130 and min(color.r, color.b) > color.g * 3 / 2
}

pub fn is_gold(color: TestColor) -> Bool {
  color.r > 170 and color.g > 130 and color.b < color.r * 2 / 3
}

// An arrow's cream border is furthest from its middle at the barbs, just ahead of the post.
pub fn shows_sign(tab: BrowserTab, from: Stall, to: Stall) -> Bool {
  barbs = [-1.35, 1.35].map(aside => color_by_post(tab, from, to, 0.9, F32(aside)))
  barbs.all(barb => barb.r > 160 and barb.g > 150)
}

// The most light along the cord that would hang from Hot Pies' tent to Fiddlers'.
pub fn light_on_cord(tab: BrowserTab) -> Int {
  [-12.0, -11.0, -10.0, -9.0, -8.0].map(x => brightness(color_on_green(tab, x, 38.0))).max() else 0
}

// Where a tent stands on the green.
pub data Tent { x: F64, y: F64 }

pub const tombola = Tent { x: 0.0, y: 14.0 }
pub const fortunes = Tent { x: 37.0, y: -38.0 }

// These two are at the village's edges, with only grass beyond them.
pub const cider_press = Tent { x: 57.0, y: -11.0 }
pub const puppets = Tent { x: -39.0, y: 17.0 }

// Looks on the side of a tent that faces out of the village. The angles span one dash and one gap.
fn is_dashed_at(tab: BrowserTab, tent: Tent, radius: F64) -> Bool {
  outward = if tent.x < 0.0 { -1.0 } else { 1.0 }
  [-0.12, -0.06, 0.0, 0.06].any(angle => {
    (across, down) = (radius * angle.cos() * outward, radius * angle.sin())
    color = color_on_green(tab, tent.x + across, tent.y + down)
    is_gold(color) and color.g > 200
  })
}

pub fn has_dashed_ring(tab: BrowserTab, tent: Tent, tickets: Int) -> Bool {
  is_dashed_at(tab, tent, F64(layout.radius_for(tickets)))
}

// This covers rings of up to 35,000 tickets. Every stall has a dashed ring, or else none does.
pub fn has_any_dashed_ring(tab: BrowserTab) -> Bool {
  List.filled_by(36, k => 5.0 + F64(k) / 4.0).any(radius => is_dashed_at(tab, puppets, radius))
}
