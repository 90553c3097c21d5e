// What every shader needs to know about the frame that's being drawn.
import ./breeze { Breeze }
import ./layout { Layout }

// `time` is the fair's own, in seconds. `pixel` is the width of one pixel on the green.
pub data Stage { plan: Layout, time: F32, pixel: F32, breeze: Breeze }
