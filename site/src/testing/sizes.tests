// Every size of window that the page is tried in.
import random

// Its width and height, in pixels.
pub type WindowSize = (Int, Int)

pub const usual_size: WindowSize = (1100, 700)

// A tall window has larger type.
pub const tall_size: WindowSize = (1100, 900)

pub const narrowest_phone: WindowSize = (320, 568)
pub const small_phone: WindowSize = (360, 640)
pub const common_phone: WindowSize = (390, 844)
pub const wide_phone: WindowSize = (420, 800)
pub const sideways_phone: WindowSize = (740, 340)
pub const laptop: WindowSize = (1280, 800)

// The smallest window, some common screens, and others of any shape, most of them small.
pub fn windows() -> List<WindowSize> {
  var rng = random.new(1)
  var sizes: List<WindowSize> = [
    (320, 256), (320, 568), (320, 900), (360, 640), (390, 844), (568, 320), (640, 360), (844, 390),
    (768, 1024), (1024, 768), (1280, 256), (1280, 800),
  ]

  for _ in 0..24 { sizes.push((320 + rng.below(440), 256 + rng.below(200))) }
  for _ in 0..8 { sizes.push((320 + rng.below(1000), 256 + rng.below(800))) }
  sizes
}

// Phones, both upright and sideways, and then a tablet and a desktop.
pub const screens: List<WindowSize> = [
  (320, 568), (360, 640), (390, 844), (568, 320), (640, 360), (667, 375), (690, 320), (740, 340),
  (844, 390), (768, 1024), (1100, 700),
]

// These are for tests that take many steps in each window.
pub const few_screens: List<WindowSize> = [usual_size, small_phone, sideways_phone]

pub const touch_screens: List<WindowSize> = [
  (320, 568), (375, 667), (390, 844), (412, 780), (1024, 768),
]

// ## Windows at the layout's limits

// These have room for the panel beside the green.
pub const wide_windows: List<WindowSize> = [
  (640, 360), (667, 375), (740, 340), (844, 390), (1280, 256), (1280, 800),
]

// These are small phones held sideways, less a browser's bar, which haven't that room.
pub const cramped_phones: List<WindowSize> = [(667, 331), (640, 304), (568, 320)]

// These are halves of a phone's split screen, and a desktop that's zoomed to 400%.
pub const tiny_windows: List<WindowSize> = [(412, 380), (360, 340), (320, 256)]

// The village is drawn smallest in these.
pub const smallest_greens: List<WindowSize> = [(320, 568), (640, 350), (710, 256)]

// The short one has the table's rows at its top edge, and the tall one has larger type.
pub const narrowest_windows: List<WindowSize> = [(320, 400), (320, 568), (320, 900)]
