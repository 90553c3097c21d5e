import ./helpers { signs_of }
import ./places { place_of }

test "with no signs the shares are even, and the odd tickets aren't lost" {
  expect shares(signs_of([]), 15).sorted() == List.filled(8, 8333) + List.filled(4, 8334)
}

// Each of the nine other stalls gets w from the wind, and each of the three gets c = w + 0.8c. So
// c is 5w, and 24w is all the tickets.
test "a closed circle of three holds five times as much as the rest, in a wind of 20" {
  found = shares(signs_of([(0, 1), (1, 4), (4, 0)]), 20)
  for stall, share in found {
    expect if stall is 0 | 1 | 4 { share is 20_833 | 20_834 } else { share is 4166 | 4167 }
  }
}

test "the tickets that are left over go to the largest fractions" {
  tenths: List<Int> = [3, 9, 4, 6, 8, 999_970, 0, 0, 0, 0, 0, 0]
  rounded = round_to_tickets(tenths.map(count => count * parts_per_ticket / 10))
  expect rounded == [0, 1, 0, 1, 1, 99_997, 0, 0, 0, 0, 0, 0]
}

// The chance that a ticket's next stall is `to`, straight from the brief.
fn chance(signs: Signs, wind: Wind, from: Stall, to: Stall) -> F64 {
  var ways_out = 0.0, ways_there = 0.0
  for id, way in signs {
    path = village.path(id)
    (tail, head) = if way == :onward { (path.start, path.end) } else { (path.end, path.start) }
    if way == :bare or tail != from { continue }
    ways_out += 1.0
    if head == to { ways_there += 1.0 }
  }

  blown = F64(wind) / 100.0
  if ways_out == 0.0 { 1.0 / 12.0 } else { blown / 12.0 + (1.0 - blown) * ways_there / ways_out }
}

// Solves "as many arrive as leave" by elimination, which has nothing in common with `shares`. The
// last equation is replaced by "the shares add up to the total".
fn exact_shares(signs: Signs, wind: Wind) -> List<F64> {
  var rows = List.filled_by(11, to => {
    var row = List.filled_by(12, from => chance(signs, wind, from, to)) + [0.0]
    row[to] -= 1.0
    row
  })

  rows.push(List.filled(12, 1.0) + [100_000.0])
  for pivot in 0..12 {
    for other in 0..12 {
      if other == pivot { continue }
      scale = rows[other][pivot] / rows[pivot][pivot]
      for column in 0..13 { rows[other][column] -= scale * rows[pivot][column] }
    }
  }

  List.filled_by(12, stall => rows[stall][12] / rows[stall][stall])
}

fn expect_exact(signs: Signs, wind: Wind) {
  exact = exact_shares(signs, wind)
  for stall, share in shares(signs, wind) { expect (F64(share) - exact[stall]).abs() < 1.0 }
}

test "each share is within a ticket of the exact answer" (signs: Signs, wind: Wind) {
  expect_exact(signs, wind)
}

test "so it is for two closed circles, which settle slowest, in every wind" {
  signs = signs_of([(0, 1), (1, 4), (4, 0), (3, 0), (7, 3), (8, 9), (9, 11), (11, 8)])
  for wind in 1..=100 { expect_exact(signs, wind) }
}

test "so it is for any signs in the lightest winds" (signs: Signs) {
  for wind in 1..=5 { expect_exact(signs, wind) }
}

test "in a wind of 100, the signs make no difference" (signs: Signs) {
  expect shares(signs, 100) == List.filled(4, 8334) + List.filled(8, 8333)
}

// The elimination is good to far better than a millionth of a ticket.
test "stalls whose exact shares are equal have the same place" (signs: Signs, wind: Wind) {
  (exact, rings) = (exact_shares(signs, wind), shares(signs, wind))
  for one in 0..stall_count {
    for other in 0..one {
      if (exact[one] - exact[other]).abs() < 0.000_001 {
        expect place_of(rings, one) == place_of(rings, other)
      }
    }
  }
}
