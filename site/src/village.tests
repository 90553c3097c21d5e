import ./helpers { signs_of }

test "each path joins two different stalls, and no other path joins the same two" {
  expect ends.all(((start, end)) => start < end)
  expect Set.of(ends).size == path_count
}

test "a stall's exits are where its own signs lead" {
  found = exits(signs_of([(4, 0), (4, 8), (5, 4)]))
  expect found[4] == [0, 8] and found[5] == [4]
  expect found.sum(list => list.size) == 3
}
