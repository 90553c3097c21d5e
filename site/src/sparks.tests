import ./breeze { Breeze }
import ./fair { raffle_steps }
import ./layout { Layout }

// How many sparks are in the air two seconds after fair 7's first bell. While its rivals rest,
// Puppets wins that raffle.
fn sparks_for(entered: Stall, at_bell: Stall) -> Int {
  var fair = Fair(7)
  fair.are_rivals_resting = true
  fair.board.choose(entered)
  for _ in 1..raffle_steps { fair.step() }

  fair.board.choose(at_bell)
  for _ in 0..=2 * steps_per_second { fair.step() }

  fireworks(fair, Stage { plan: Layout(1.5), time: 0, pixel: 1, breeze: Breeze {} }).size
}

test "the grander fireworks are for the player's entry, and not for a stall that's taken late" {
  (ices, puppets) = (3, 7)
  plain = sparks_for(ices, ices)
  expect plain > 0 and sparks_for(ices, puppets) == plain
  expect sparks_for(puppets, ices) > 2 * plain
}
