// How the tests open the page.
import random
import test_tabs { BrowserTab, open_blank_tab, wait }
import ./controls { Device }

// Its width and height, in pixels.
pub type WindowSize = (Int, Int)

pub const usual_size: WindowSize = (1100, 700)

pub fn open_fair(number: Int = 7, size: WindowSize = usual_size) -> BrowserTab {
  open_address("/#{number}", size: size)
}

// Opens fair 7 and pauses it at once.
pub fn open_paused(device: Device = :mouse, size: WindowSize = usual_size) -> BrowserTab {
  tab = open_address("/#7", device: device, size: size)
  device.press(tab, "Pause")
  tab
}

// A finger comes with a touch screen, which has larger controls. Drawing is slow without a real
// GPU, so it's off except when a test looks.
pub fn open_address(
  address: Str,
  device: Device = :mouse,
  size: WindowSize = usual_size,
) -> BrowserTab {
  tab = open_blank_tab(browser: device.name)
  if device == :finger { tab.add_touch_screen() }
  tab.add_gpu()
  tab.resize(size.0, size.1)
  tab.set_frame_rate(4)
  tab.visit(address)
  tab.set_gpu_drawing(false)
  wait(250ms)
  tab
}

// The smallest window, some common screens, and others of any shape, most of them small.
pub fn windows() -> List<(Int, Int)> {
  var rng = random.new(1)
  var sizes: List<(Int, Int)> = [
    (320, 256), (320, 568), (320, 900), (360, 640), (390, 844), (568, 320), (640, 360), (844, 390),
    (768, 1024), (1024, 768), (1280, 256), (1280, 800),
  ]

  for _ in 0..24 { sizes.push((320 + rng.below(440), 256 + rng.below(200))) }
  for _ in 0..8 { sizes.push((320 + rng.below(1000), 256 + rng.below(800))) }
  sizes
}
