// Puts the picture together, from the ground up. Nothing here changes the fair, so a scene can be
// made again if the browser takes its GPU away.
import browser
import gpu
import graphics { Frame }
import shading { exp, transparent }
import ./breeze { Breeze, Touch }
import ./bunting { Bunting }
import ./fair { Fair, raffle_steps, steps_per_second }
import ./film
import ./golden
import ./ground
import ./layout { Layout }
import ./piles
import ./rings { Rings }
import ./signposts { Signposts }
import ./sparks
import ./stage { Stage }
import ./swarm { Swarm }
import ./tents
import ./village { Amounts }
import ./wheel

pub type Scene {
  swarm: Swarm,
  rings: Rings,
  signposts: Signposts,
  bunting: Bunting,
  breeze: Breeze = Breeze {},
}

pub fn Scene.new(fair: Fair) -> Scene {
  Scene {
    swarm: Swarm(fair),
    rings: Rings(fair.board.shares),
    signposts: Signposts(fair.board),
    bunting: Bunting(),
  }
}

// `seconds` is real time, so a sign still swings round while the fair is paused.
pub fn Scene.follow(edit self, fair: Fair, touch: Touch?, seconds: F32) {
  amount = 1 - exp(seconds * -6)
  @swarm.catch_up(fair)
  @breeze.ease(touch, amount)
  @rings.ease(fair.board.shares, amount)
  @signposts.ease(fair.board, amount)
  @bunting.ease(fair.board.signs, amount)
}

pub fn Scene.draw(
  edit self,
  canvas: HTMLCanvasElement,
  fair: Fair,
  plan: Layout,
  preview: Amounts?,
) {
  var frame = Frame.new(canvas)
  stage = Stage {
    plan,
    time: F32(fair.steps) / steps_per_second,
    pixel: plan.camera.size.y / F32(frame.height),
    breeze: @breeze,
  }

  all_piles = piles.all(fair.crowd, plan)
  heaps = gpu.Buffer.of(all_piles)
  elapsed = F32(fair.steps % raffle_steps) / raffle_steps
  @swarm.arrange(heaps, stage)
  picture = frame.render_to_texture(frame.width, frame.height, transparent, (edit pass) => {
    pass.camera = plan.camera
    ground.draw(edit pass, heaps, stage)
    wheel.draw(edit pass, elapsed, heaps, stage)
    @swarm.draw(edit pass, :ground, stage)
    @rings.draw(edit pass, preview, stage)
    tents.draw(edit pass, heaps, stage)
    @swarm.draw(edit pass, :air, stage)
    @bunting.draw(edit pass, fair.board.signs, stage)
    @signposts.draw(edit pass, stage)
    golden.draw(edit pass, fair, all_piles, stage)
    sparks.draw(edit pass, sparks.fireflies(stage) + sparks.fireworks(fair, stage))
  })

  film.develop(frame, picture)
}
