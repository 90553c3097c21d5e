import ./helpers { signs_of }

test "a circle doesn't include the stalls that only feed it" {
  signs = signs_of([(1, 4), (4, 5), (5, 1), (0, 1), (8, 9), (9, 11), (11, 8)])
  expect find(signs) == [[1, 4, 5], [8, 9, 11]]
}

test "one sign that leads out breaks a circle" {
  expect find(signs_of([(0, 1), (1, 4), (4, 0), (4, 8)])).is_empty()
}

test "a dead end isn't a circle, and nor is a loop round most of the village" {
  expect find(signs_of([(0, 1)])).is_empty()
  expect find(signs_of([(0, 1), (1, 5), (5, 9), (9, 8), (8, 7), (7, 3), (3, 0)])).is_empty()
}
