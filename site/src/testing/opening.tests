// How the tests open the page.
import test_tabs { BrowserTab, open_blank_tab, wait }
import ./controls { Device }
import ./sizes { WindowSize, usual_size }

pub fn open_fair(number: Int = 7, size: WindowSize = usual_size) -> BrowserTab {
  open_address("/#{number}", size: size)
}

// Opens fair 7 and pauses it at once.
pub fn open_paused(device: Device = :mouse, size: WindowSize = usual_size) -> BrowserTab {
  tab = open_address("/#7", device: device, size: size)
  device.press(tab, "Pause")
  tab
}

// A finger comes with a touch screen, which has larger controls. Drawing is slow without a real
// GPU, so it's off except when a test looks.
pub fn open_address(
  address: Str,
  device: Device = :mouse,
  size: WindowSize = usual_size,
) -> BrowserTab {
  tab = open_blank_tab(browser: device.name)
  if device == :finger { tab.add_touch_screen() }
  tab.add_gpu()
  tab.resize(size.0, size.1)
  tab.set_frame_rate(4)
  tab.visit(address)
  tab.set_gpu_drawing(false)
  wait(250ms)
  tab
}
