// Points of light: fireworks, fireflies, and the golden ticket's trail.
import gpu
import graphics { RenderPass }
import math { tau }
import shading { Quad, Rgb, Vec2, direction, exp, random, rgb, sin, smoothstep, sqrt, vec2, white }
import ./fair { Fair, steps_per_second }
import ./stage { Stage }
import ./stalls
import ./village { Stall }

const burst_seconds: F32 = 2.2
const sparks_per_burst = 70
const tail_length = 9

pub data Spark { at: Vec2, radius: F32, color: Rgb }

pub fn draw(edit pass: RenderPass, sparks: [Spark]) {
  pass.draw_quads(
    gpu.Buffer.of(sparks),
    :add,
    spark => Quad.square(spark.at, spark.radius),
    (pixel, spark) => spark.color.with_alpha(smoothstep(0.5, 0, (pixel.uv - 0.5).length()).powi(3)),
  )
}

// They keep to the edge of the woods.
pub fn fireflies(stage: Stage) -> List<Spark> {
  List.filled_by(70, k => {
    home = direction(random(k) * tau) * vec2(72, 58) * (1 + random(k + 100) * 0.3)
    wander = vec2(sin(stage.time * 0.4 + F32(k)), sin(stage.time * 0.31 + F32(k) * 2.3)) * 3
    blink = smoothstep(0.2, 1, sin(stage.time * (0.7 + random(k + 200)) + F32(k)))
    Spark { at: stage.plan.turn(home) + wander, radius: 0.8, color: rgb(1.4, 1.8, 0.3) * blink }
  })
}

// A winner gets a display in its own color, which is grander if the player has won.
pub fn fireworks(fair: Fair, stage: Stage) -> List<Spark> {
  var sparks = List<Spark>()
  for news in fair.news {
    :won(winner) = news.event else continue
    seconds = F32(fair.steps - news.step) / steps_per_second
    bursts = if fair.has_player_won { 18 } else { 7 }
    for k in 0..bursts {
      age = seconds - 3 * F32(k) / F32(bursts)
      if 0 <= age < burst_seconds { add_burst(edit sparks, winner, k, age, stage) }
    }
  }

  sparks
}

fn add_burst(edit sparks: List<Spark>, winner: Stall, number: Int, age: F32, stage: Stage) {
  scatter = direction(F32(number) * 2.4) * (sqrt(F32(number)) * 8)
  middle = stage.plan.place(winner) + vec2(0, -7) + scatter
  color = if number % 3 == 2 { rgb(1, 0.7, 0.25) } else { stalls.color(winner) }
  light = color.mix(white, exp(age * -5))
    * (6 * smoothstep(0, 0.3, age) * smoothstep(burst_seconds, 0.3, age))
  sparks.push(Spark { at: middle, radius: 20, color: color * exp(age * -4) })

  for k in 0..sparks_per_burst {
    // Sparks that fly toward the viewer seem slower, which makes the burst look round.
    reach = direction(F32(k) * 2.4) * (18 * sqrt(1 - random(number * 100 + k).powi(2)))
    for behind in 0..tail_length {
      time = max(age - F32(behind) * 0.03, 0)
      at = middle + reach * (1 - exp(time * -2.6)) + vec2(0, time * time * 1.3)
      sparks.push(Spark { at, radius: 0.6, color: light / F32(1 + behind) })
    }
  }
}
