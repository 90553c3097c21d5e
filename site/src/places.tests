import ./forecast
import ./helpers { signs_of }

fn all_places(rings: Amounts) -> List<(Int, Bool)> {
  List.filled_by(stall_count, stall => (place_of(rings, stall), is_joint(rings, stall)))
}

test "places go by share" {
  rings = forecast.shares(signs_of([(0, 1), (1, 4)]), 15)
  expect place_of(rings, 4) == 1 and place_of(rings, 1) == 2
}

test "a tie carries on through a group, and the next stall's place counts them all" {
  rings: Amounts = [9002, 9001, 9000, 8998, 80, 70, 60, 50, 40, 30, 20, 10]
  expect all_places(rings)[..5] == [(1, true), (1, true), (1, true), (4, false), (5, false)]
}

// Four stalls have 8,334 tickets and the other eight have 8,333.
test "with no signs, all twelve stalls are joint first" {
  rings = forecast.shares(signs_of([]), 15)
  expect all_places(rings) == List.filled(12, (1, true))
}

// The rings are close together, so that they often tie.
type NearRing = Int where 0 <= it <= 24

test "the places are those of walking down the stalls in order" (drawn: [NearRing; stall_count]) {
  rings: Amounts = drawn.map(ring => ring)
  order = rings.sorted().reversed()
  var places: List<Int> = [1]
  for row in 1..stall_count {
    places.push(if order[row - 1] - order[row] <= 1 { places[row - 1] } else { row + 1 })
  }

  expect all_places(rings) == rings.map(ring => {
    place = places[order.find(ring) else panic("each ring is in the order")]
    (place, places.count(other => other == place) > 1)
  })
}
