// How far the heaps are from their rings.
import ./village { Amounts, stall_count }

// The fewest tickets that would have to move for every heap to match its ring.
pub fn out_of_place(heaps: Amounts, rings: Amounts) -> Int {
  // Every ticket that's over a ring has to move, and those are just enough to fill the other rings.
  claim result == range_list(0, stall_count).sum(stall => max(heaps[stall] - rings[stall], 0))
  claim if heaps.sum() == rings.sum() {
    result == range_list(0, stall_count).sum(stall => max(rings[stall] - heaps[stall], 0))
  }

  var over = 0
  for stall, heap in heaps {
    invariant over == range_list(0, stall).sum(k => max(heaps[k] - rings[k], 0))
    invariant over - range_list(0, stall).sum(k => max(rings[k] - heaps[k], 0))
      == heaps[..stall].sum() - rings[..stall].sum()

    if heap > rings[stall] { over += heap - rings[stall] }
  }

  over
}

expect out_of_place([9, 0, 3, 0, 0, 0, 0, 0, 0, 0, 0, 0], [1, 1, 1, 1, 1, 1, 1, 1, 1, 1, 1, 1])
  == 10

expect out_of_place(List.filled(12, 5), List.filled(12, 5)) == 0
