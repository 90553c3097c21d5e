// Puts the picture together, from the ground up. Nothing here changes the fair, so a scene can be
// made again if the browser takes its GPU away.
import browser
import gpu
import graphics { Frame }
import shading { exp, transparent }
import ./breeze { Breeze, Touch }
import ./bunting { Bunting }
import ./fair { raffle_steps, steps_per_second }
import ./film
import ./golden
import ./ground
import ./layout { Layout }
import ./piles
import ./rings { Rings }
import ./session { Session }
import ./signposts { Signposts }
import ./sparks { Spark }
import ./stage { Stage }
import ./swarm { Swarm }
import ./tents
import ./village { Amounts }
import ./wheel

pub type Scene {
  swarm: Swarm,
  rings: Rings,
  signposts: Signposts,
  bunting: Bunting,
  breeze: Breeze = Breeze {},
}

pub fn Scene.new(session: Session) -> Scene {
  Scene {
    swarm: Swarm(session),
    rings: Rings(session.board().shares),
    signposts: Signposts(session.board()),
    bunting: Bunting(),
  }
}

// `follow` only sees the tickets that steps have moved.
pub fn Scene.reload_tickets(edit self, session: Session) { @swarm = Swarm(session) }

// `seconds` is real time, so a sign still swings round while the fair is paused.
pub fn Scene.follow(edit self, session: Session, touch: Touch?, seconds: F32) {
  amount = 1 - exp(seconds * -6)
  @swarm.catch_up(session)
  @breeze.ease(touch, amount)
  @rings.ease(session.board().shares, amount)
  @signposts.ease(session.board(), amount)
  @bunting.ease(session.board().signs, amount)
}

pub fn Scene.draw(
  edit self,
  canvas: HTMLCanvasElement,
  session: Session,
  plan: Layout,
  preview: Amounts?,
) {
  var frame = Frame.new(canvas)
  stage = Stage {
    plan,
    time: F32(session.steps()) / steps_per_second,
    pixel: plan.camera.size.y / F32(frame.height),
    breeze: @breeze,
  }

  all_piles = piles.all(session.crowd(), plan)
  heaps = gpu.Buffer.of(all_piles)

  // The drawing board has no raffle, so its wheel stands still and it has no fireworks.
  (elapsed, fireworks) = if session.is_drawing() {
    (F32(0), List<Spark>())
  } else {
    (F32(session.fair.steps % raffle_steps) / raffle_steps, sparks.fireworks(session.fair, stage))
  }

  @swarm.arrange(heaps, stage)
  picture = frame.render_to_texture(frame.width, frame.height, transparent, (edit pass) => {
    pass.camera = plan.camera
    ground.draw(edit pass, heaps, stage)
    wheel.draw(edit pass, elapsed, heaps, stage)
    @swarm.draw(edit pass, :ground, stage)
    @rings.draw(edit pass, preview, stage)
    tents.draw(edit pass, heaps, stage)
    @swarm.draw(edit pass, :air, stage)
    @bunting.draw(edit pass, session.board().signs, stage)
    @signposts.draw(edit pass, stage)
    golden.draw(edit pass, session, all_piles, stage)
    sparks.draw(edit pass, sparks.fireflies(stage) + fireworks)
  })

  film.develop(frame, picture)
}
