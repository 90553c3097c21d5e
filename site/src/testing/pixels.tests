// How the tests read the picture.
import test_tabs { BoundingBox, BrowserTab, TestColor, css, wait }
import ../layout { Layout }
import ../village { Stall }

pub fn look(tab: BrowserTab) {
  tab.set_gpu_drawing(true)
  wait(500ms)
  tab.set_gpu_drawing(false)
}

// The green is 146 by 118, and is fitted to the canvas. This is the tests' own measure, so that a
// slip in layout.stet can't change both.
pub fn pixels_per_unit(canvas: BoundingBox) -> F64 {
  min(max(canvas.width, canvas.height) / 146.0, min(canvas.width, canvas.height) / 118.0)
}

// The pixel for a place on the green.
pub fn pixel_for(tab: BrowserTab, x: F64, y: F64) -> (F64, F64) {
  box = tab.bounding_box(css("canvas"))
  scale = pixels_per_unit(box)
  (box.width / 2.0 + x * scale, box.height / 2.0 + y * scale)
}

pub fn color_on_green(tab: BrowserTab, x: F64, y: F64) -> TestColor {
  (across, down) = pixel_for(tab, x, y)
  tab.color_at(css("canvas"), across, down)
}

// A place near the signpost on the path between two stalls, measured along it and to one side.
pub fn color_by_post(tab: BrowserTab, from: Stall, to: Stall, along: F32, aside: F32) -> TestColor {
  lane = Layout(1.5).lane(from, to)
  at = lane.point(0.5) + lane.heading() * along + lane.heading().perpendicular() * aside
  color_on_green(tab, F64(at.x), F64(at.y))
}

pub fn brightness(color: TestColor) -> Int { (color.r + color.g + color.b) / 3 }

pub fn is_red(color: TestColor) -> Bool { color.r > 130 and color.r > color.g * 3 / 2 }

pub fn is_blue(color: TestColor) -> Bool { color.b > 130 and color.b > color.r * 3 / 2 }

pub fn is_white(color: TestColor) -> Bool { min(color.r, min(color.g, color.b)) > 180 }

pub fn is_magenta(color: TestColor) -> Bool {
  color.b > 130 and min(color.r, color.b) > color.g * 3 / 2
}

pub fn is_gold(color: TestColor) -> Bool {
  color.r > 170 and color.g > 130 and color.b < color.r * 2 / 3
}

// An arrow's cream border is furthest from its middle at the barbs, just ahead of the post.
pub fn shows_sign(tab: BrowserTab, from: Stall, to: Stall) -> Bool {
  barbs = [-1.35, 1.35].map(aside => color_by_post(tab, from, to, 0.9, F32(aside)))
  barbs.all(barb => barb.r > 160 and barb.g > 150)
}

// The most light along the cord that would hang from Hot Pies' tent to Fiddlers'.
pub fn light_on_cord(tab: BrowserTab) -> Int {
  [-12.0, -11.0, -10.0, -9.0, -8.0].map(x => brightness(color_on_green(tab, x, 38.0))).max() else 0
}
