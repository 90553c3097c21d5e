import ./forecast
import ./helpers { signs_of }
import ./village { Signs }

fn after_steps(signs: Signs, wind: Wind, steps: Int) -> Crowd {
  var crowd = Crowd(), rng = random.new(7)
  exits = village.exits(signs)
  for _ in 0..steps { crowd.step(exits, wind, edit rng) }

  crowd
}

test "a ticket counts toward the stall that it left until it lands" {
  signs = signs_of([(0, 1)])
  expect after_steps(signs, 15, flight_steps).heaps == Crowd().heaps

  landed = after_steps(signs, 15, flight_steps + 1)
  expect landed.heaps[1] > Crowd().heaps[1]
  expect landed.age_of(batch_size) == flight_steps
}

test "every ticket blows away from a stall with no signs, and none is lost" {
  crowd = after_steps(signs_of([]), 5, round_steps)
  expect crowd.tickets.count(ticket => ticket.is_blown) == 100_000
  expect crowd.heaps.sum() == 100_000
}

test "in a wind of 100 every ticket blows away, and in a wind of 1 about one in a hundred does" {
  // Every stall has a sign.
  signs = signs_of([
    (0, 1), (1, 2), (2, 6), (6, 9), (9, 11), (11, 10), (10, 7), (7, 3), (3, 0), (4, 5), (5, 8),
    (8, 4),
  ])

  expect after_steps(signs, 100, round_steps).tickets.all(ticket => ticket.is_blown)
  expect after_steps(signs, 1, round_steps).tickets.count(ticket => ticket.is_blown) is 875..=1125
}

// A heap of n tickets varies by less than the square root of n, so this allows four times that.
test "the heaps settle on the calculated shares" {
  set_time_limit(120s)
  wind: Wind = each(15, 60, 100)

  // There's a circle, a fork, some chains that feed them, and some dead ends.
  signs = signs_of([(0, 1), (1, 4), (4, 0), (3, 0), (7, 3), (7, 8), (8, 9), (5, 9), (2, 5)])
  crowd = after_steps(signs, wind, round_steps * 40)
  for stall, share in forecast.shares(signs, wind) {
    expect F64((crowd.heaps[stall] - share).abs()) < 4.0 * F64(share).sqrt()
  }
}
