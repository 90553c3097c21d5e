// Whether there's a GPU to show the green, and how the green is fitted to its canvas.
import browser
import gpu
import graphics
import ./layout { Layout }

// This is none until the browser has answered.
pub var has_gpu: Bool? = none
pub live is_green_shown = @has_gpu == true

pub var plan = Layout(1.3)

// A browser may take its GPU away, as after a long sleep, and then have none for a while.
task find_gpu {
  loop {
    @has_gpu = await gpu.start()
    if @has_gpu == true {
      await gpu.lost()
      @has_gpu = none
    }

    await sleep(2s)
  }
}

pub fn fit_to(canvas: HTMLCanvasElement) {
  graphics.resize_to_display(canvas)
  @plan = Layout(F32(max(canvas.width, 1)) / F32(max(canvas.height, 1)))
}
