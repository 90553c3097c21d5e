// Shapes are cut out of flat quads by their distance from the pixel, which is negative inside them.
import shading { Rgb, Rgba, Vec2, saturate, smoothstep, transparent }

// One pixel, with the shapes that have been painted over it so far. Its color is premultiplied.
// `pixel` is its width, over which edges are smoothed.
pub data Paint { pixel: F32, color: Rgba = transparent }

pub fn Paint.fill(edit self, distance: F32, color: Rgb, opacity: F32 = 1) {
  @wash(color, smoothstep(@pixel * 0.7, @pixel * -0.7, distance) * opacity)
}

pub fn Paint.wash(edit self, color: Rgb, opacity: F32) {
  @color = @color.mix(color.opaque(), opacity)
}

// Adds light without hiding what's behind it.
pub fn Paint.glow(edit self, light: Rgb) { @color += light.with_alpha(0) }

pub fn to_segment(at: Vec2, start: Vec2, end: Vec2) -> F32 {
  along = saturate((at - start).dot(end - start) / (end - start).length_squared())
  (at - start.mix(end, along)).length()
}

// A box that's centered on (0, 0).
pub fn to_box(at: Vec2, half_size: Vec2) -> F32 {
  outside = at.abs() - half_size
  outside.max(Vec2.zero()).length() + min(max(outside.x, outside.y), 0)
}

// This is exact for a circle, and near enough at the edge of a plump ellipse.
pub fn to_ellipse(at: Vec2, radii: Vec2) -> F32 {
  ((at / radii).length() - 1) * min(radii.x, radii.y)
}
