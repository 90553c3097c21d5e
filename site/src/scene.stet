// Puts the picture together, from the ground up. Nothing here changes the fair, so a scene can be
// made again if the browser takes its GPU away.
import browser
import gpu
import graphics { Frame }
import shading { rgb }
import ./fair { Fair, steps_per_second }
import ./layout { Layout }
import ./piles
import ./stage { Stage }
import ./swarm { Swarm }

pub type Scene { swarm: Swarm }

pub fn Scene.new(fair: Fair) -> Scene { Scene { swarm: Swarm(fair) } }

pub fn Scene.draw(edit self, canvas: HTMLCanvasElement, fair: Fair, plan: Layout) {
  frame = Frame.new(canvas)
  stage = Stage {
    plan,
    time: F32(fair.steps) / steps_per_second,
    pixel: plan.camera.size.y / F32(frame.height),
  }

  heaps = gpu.Buffer.of(piles.all(fair.crowd, plan))
  @swarm.catch_up(fair)
  @swarm.arrange(heaps, stage)
  frame.render_to_screen(rgb(0.005, 0.015, 0.02), (edit pass) => {
    pass.camera = plan.camera
    @swarm.draw(edit pass, :ground, stage)
    @swarm.draw(edit pass, :air, stage)
  })
}
