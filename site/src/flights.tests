import ./breeze { Breeze }
import ./layout { Layout }

const small = Pile { at: vec2(-20, 0), radius: 6, color: rgb(1, 0, 0) }
const large = Pile { at: vec2(20, 0), radius: 12, color: rgb(0, 0, 1) }

fn flake_at(age: F32, id: u32, is_blown: Bool) -> Flake {
  stage = Stage { plan: Layout(1.5), time: 10, pixel: 0.1, breeze: Breeze {} }
  Flight { from: 0, to: 1, bend: 2, width: 2, is_blown }.flake(id, age, small, large, stage)
}

test "a ticket sets off from one heap, and comes to rest in the other" (
  id: TicketId,
  is_blown: Bool,
) {
  expect 4.3 < (flake_at(0, u32(id), is_blown).at - small.at).length() < small.radius

  landed = flake_at(flight_steps, u32(id), is_blown)
  expect 4.3 < (landed.at - large.at).length() < large.radius
  expect landed.color.b > landed.color.r and not landed.is_aloft
}

test "halfway there, a ticket is on its path or else aloft" (id: TicketId) {
  walking = flake_at(flight_steps / 2, u32(id), false)
  expect (walking.at - vec2(0, 2)).length() < 5 and not walking.is_aloft
  expect walking.color.r > walking.color.b
  expect flake_at(flight_steps / 2, u32(id), true).is_aloft
}

test "a tipped ticket lies in its heap, even at an age when it would be flying" (
  id: TicketId,
  age: crowd.Batch,
) {
  stage = Stage { plan: Layout(1.5), time: 10, pixel: 0.1, breeze: Breeze {} }
  tipped = Flight { from: 1, to: 1, bend: 2, width: 2, is_blown: false }
  expect 4.3 < (tipped.flake(u32(id), F32(age), large, large, stage).at - large.at).length() < 12
}
