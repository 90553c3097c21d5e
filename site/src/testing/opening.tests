// How the tests open the page.
import random
import test_tabs { BrowserTab, open_blank_tab, wait }
import ./controls { Pointer }

// Drawing is slow without a real GPU, so it's off except when a test looks.
pub fn open_fair(width: Int = 1100, height: Int = 700, number: Int = 7) -> BrowserTab {
  open_address("/#{number}", width: width, height: height)
}

pub fn open_address(address: Str, width: Int = 1100, height: Int = 700) -> BrowserTab {
  visit_in(open_blank_tab(), address, width, height)
}

// Opens fair 7 and pauses it at once. A finger comes with a touch screen, which has larger
// controls.
pub fn open_paused(pointer: Pointer, width: Int, height: Int) -> BrowserTab {
  tab = open_blank_tab(browser: pointer.name)
  if pointer == :finger { tab.add_touch_screen() }
  pointer.press(visit_in(tab, "/#7", width, height), "Pause")
  tab
}

fn visit_in(tab: BrowserTab, address: Str, width: Int, height: Int) -> BrowserTab {
  tab.add_gpu()
  tab.resize(width, height)
  tab.set_frame_rate(4)
  tab.visit(address)
  tab.set_gpu_drawing(false)
  wait(250ms)
  tab
}

// The smallest window, some common screens, and others of any shape, most of them small.
pub fn windows() -> List<(Int, Int)> {
  var rng = random.new(1)
  var sizes: List<(Int, Int)> = [
    (320, 256), (320, 568), (320, 900), (360, 640), (390, 844), (568, 320), (640, 360), (844, 390),
    (768, 1024), (1024, 768), (1280, 256), (1280, 800),
  ]

  for _ in 0..24 { sizes.push((320 + rng.below(440), 256 + rng.below(200))) }
  for _ in 0..8 { sizes.push((320 + rng.below(1000), 256 + rng.below(800))) }
  sizes
}
