// The last passes, which make bright things glow and bring the picture into the screen's range.
import graphics { Frame, Texture }
import shading { Rgb, Vec2, black, direction, exp, smoothstep, sqrt, transparent, vec2 }

const glow_size = 256
const glow_samples = 24

// Turning by this much each time spreads samples evenly round a point.
const golden_angle: F32 = 2.39996

pub fn develop(take frame: Frame, scene: Texture) {
  squash = vec2(F32(frame.height) / F32(frame.width), 1)
  near = blurred(edit frame, scene, squash * 0.008)
  far = blurred(edit frame, near, squash * 0.035)
  frame.render_to_screen(black, (edit pass) => pass.fill(pixel => {
    glow = pixel.sample(near, pixel.uv).rgb() * 0.05 + pixel.sample(far, pixel.uv).rgb() * 0.06
    vignette = 1.1 - (pixel.uv - 0.5).length_squared() * 0.7
    ((pixel.sample(scene, pixel.uv).rgb() + glow) * vignette).map(soften)
  }))
}

fn blurred(edit frame: Frame, source: Texture, radius: Vec2) -> Texture {
  frame.render_to_texture(glow_size, glow_size, transparent, (edit pass) => pass.fill(pixel => {
    var sum = black
    for k in 0..glow_samples {
      offset = direction(F32(k) * golden_angle) * sqrt((F32(k) + 0.5) / glow_samples)
      sum += source.sample(pixel.uv + offset * radius).rgb()
    }

    sum / glow_samples
  }))
}

// Leaves dim colors as they are, and eases bright ones toward white.
fn soften(light: F32) -> F32 {
  if light < 0.6 { light } else { 1 - 0.4 * exp((0.6 - light) * 2.5) }
}
