// A stall as the shaders see it: where it is, and how far its heap of tickets reaches.
// It is called a Pile because the prelude already has a Heap.
import shading { Rgb, Vec2 }
import ./crowd { Crowd }
import ./layout { Layout }
import ./stalls
import ./village { stall_count }

pub data Pile { at: Vec2, radius: F32, color: Rgb }

pub fn all(crowd: Crowd, plan: Layout) -> List<Pile> {
  List.filled_by(stall_count, stall => Pile {
    at: plan.place(stall),
    radius: layout.radius_for(crowd.heaps[stall]),
    color: stalls.color(stall),
  })
}
