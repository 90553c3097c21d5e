// A heap of 8,000 reaches 7.7 from its tent, and one of 30,000 reaches 12.7.
test "a press finds the heap that's under it, and none on the grass beside it" {
  plan = Layout(each(1.5, 0.7))
  for stall in 0..stall_count {
    var heaps: Amounts = List.filled(stall_count, 8000)
    tent = plan.place(stall)
    expect plan.stall_at(tent + vec2(7, 0), heaps) == stall
    expect plan.stall_at(tent + vec2(12, 0), heaps) is none

    heaps[stall] = 30_000
    expect plan.stall_at(tent + vec2(12, 0), heaps) == stall
  }
}
