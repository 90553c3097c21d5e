// What every shader needs to know about the frame that's being drawn.
import shading { Vec2, smoothstep }
import ./layout { Layout }

// `time` is the fair's own, in seconds. `pixel` is the width of one pixel on the green.
pub data Stage { plan: Layout, time: F32, pixel: F32 }

// How much of a pixel a shape covers, given the distance to its edge, which is negative inside.
pub fn Stage.coverage(self, distance: F32) -> F32 { smoothstep(@pixel, -@pixel, distance * 1.4) }
