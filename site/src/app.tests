import test_tabs { BrowserTab, TestColor, css, open_blank_tab, wait }

// Drawing is slow without a real GPU, so it's off except when a test looks.
fn open_fair(width: Int = 1100, height: Int = 700) -> BrowserTab {
  tab = open_blank_tab()
  tab.add_gpu()
  tab.resize(width, height)
  tab.set_frame_rate(4)
  tab.visit("/#7")
  tab.set_gpu_drawing(false)
  tab
}

fn look(tab: BrowserTab) {
  tab.set_gpu_drawing(true)
  wait(500ms)
  tab.set_gpu_drawing(false)
}

// The color at a place on the green, which is 146 by 118 and is fitted to the canvas.
fn color_on_green(tab: BrowserTab, x: F64, y: F64) -> TestColor {
  box = tab.bounding_box(css("canvas"))
  scale = min(max(box.width, box.height) / 146.0, min(box.width, box.height) / 118.0)
  tab.color_at(css("canvas"), box.width / 2.0 + x * scale, box.height / 2.0 + y * scale)
}

fn is_red(color: TestColor) -> Bool { color.r > 130 and color.r > color.g * 3 / 2 }

fn is_blue(color: TestColor) -> Bool { color.b > 130 and color.b > color.r * 3 / 2 }

test "each stall has a heap of its own color" with test_tabs {
  set_time_limit(3m)
  tab = open_fair()
  look(tab)
  expect is_red(color_on_green(tab, -38.0, -31.8))
  expect is_blue(color_on_green(tab, 0.0, 19.2))
}

fn brightness(color: TestColor) -> Int { (color.r + color.g + color.b) / 3 }

test "tents stand on a green, with a pond" with test_tabs {
  set_time_limit(3m)
  tab = open_fair()
  look(tab)

  // The middle stripe of a roof is the stall's color, and the counter under it is lit.
  expect is_blue(color_on_green(tab, 0.0, 12.0))
  expect color_on_green(tab, 0.0, 15.0).r > color_on_green(tab, 0.0, 15.0).b

  grass = color_on_green(tab, 57.0, 22.0)
  expect grass.g > grass.r and 15 < brightness(grass) < 80
  water = color_on_green(tab, -55.0, 46.0)
  expect water.b > water.g > water.r
}

test "without WebGPU, the page says so" with test_tabs {
  tab = open_blank_tab()
  tab.visit("/")
  wait(1s)
  expect tab.is_visible("This page needs WebGPU.")
}
