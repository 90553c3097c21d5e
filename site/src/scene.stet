// Puts the picture together, from the ground up. Nothing here changes the fair, so a scene can be
// made again if the browser takes its GPU away.
import browser
import gpu
import graphics { Frame }
import shading { transparent }
import ./fair { Fair, steps_per_second }
import ./film
import ./ground
import ./tents
import ./layout { Layout }
import ./piles
import ./stage { Stage }
import ./swarm { Swarm }

pub type Scene { swarm: Swarm }

pub fn Scene.new(fair: Fair) -> Scene { Scene { swarm: Swarm(fair) } }

pub fn Scene.draw(edit self, canvas: HTMLCanvasElement, fair: Fair, plan: Layout) {
  var frame = Frame.new(canvas)
  stage = Stage {
    plan,
    time: F32(fair.steps) / steps_per_second,
    pixel: plan.camera.size.y / F32(frame.height),
  }

  heaps = gpu.Buffer.of(piles.all(fair.crowd, plan))
  @swarm.catch_up(fair)
  @swarm.arrange(heaps, stage)
  picture = frame.render_to_texture(frame.width, frame.height, transparent, (edit pass) => {
    pass.camera = plan.camera
    ground.draw(edit pass, heaps, stage)
    @swarm.draw(edit pass, :ground, stage)
    tents.draw(edit pass, heaps, stage)
    @swarm.draw(edit pass, :air, stage)
  })

  film.develop(frame, picture)
}
