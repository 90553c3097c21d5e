// Works out each stall's share of the tickets in the long run, which is its PageRank. It's all in
// whole numbers, so the prover can show that nothing is lost along the way.
import ./village { Amounts, Exits, Signs, Stall, Wind, stall_count, ticket_count }

must not panic

// The calculation counts in millionths of a ticket.
const parts_per_ticket = 1_000_000
const all_parts = ticket_count * parts_per_ticket

// Each round shrinks the error by the wind's share, so the lightest winds need more of them. This
// many leave less than a twentieth of a ticket.
fn rounds_for(wind: Wind) -> Int { max(300, 1500 / wind) }

// Each stall's long-run share, in whole tickets.
pub fn shares(signs: Signs, wind: Wind) -> Amounts {
  claim result.sum() == ticket_count
  claim if wind == 100 {
    every share in result { 8333 <= share <= 8334 }
  }

  exits = village.exits(signs)
  var parts = spread_evenly(all_parts)
  for _ in 0..rounds_for(wind) { parts = after_one_hop(parts, exits, wind) }

  round_to_tickets(parts)
}

// Each stall has between 8,333 and 8,334 tickets.
spec fn is_even(parts: Amounts) -> Bool {
  every stall: Stall {
    8333 * parts_per_ticket <= parts[stall] <= 8334 * parts_per_ticket
  }
}

// Where the tickets are expected to be once each has moved. Whatever doesn't follow a sign is blown
// evenly over the village, and at a stall with no signs that's all of it.
fn after_one_hop(parts: Amounts, exits: Exits, wind: Wind) -> Amounts {
  proved require parts.sum() == all_parts
  claim result.sum() == all_parts
  claim if wind == 100 { is_even(result) }

  var next: Amounts = List.filled(stall_count, 0), blown = 0
  for stall, held in parts {
    invariant blown >= 0 and next.sum() + blown == parts[..stall].sum()
    invariant wind < 100 or next == List.filled(stall_count, 0)

    ways_out = exits[stall]
    each_way = if ways_out.is_empty() { 0 } else { held * (100 - wind) / 100 / ways_out.size }
    for done, exit in ways_out {
      invariant next.sum() + blown == parts[..stall].sum() + each_way * done

      next[exit] += each_way
    }

    blown += held - each_way * ways_out.size
  }

  scattered = spread_evenly(blown)
  for stall, part in scattered { next[stall] += part }

  next
}

// The first stall gets the few millionths of a ticket that don't divide.
fn spread_evenly(parts: Size) -> Amounts {
  claim result.sum() == parts

  var spread: Amounts = List.filled(stall_count, parts / stall_count)
  spread[0] += parts % stall_count
  spread
}

// Rounding each share by itself could gain or lose a few tickets. So they're all rounded down, and
// the tickets that are left over go to the stalls that lost most.
fn round_to_tickets(parts: Amounts) -> Amounts {
  proved require parts.sum() == all_parts
  claim result.sum() == ticket_count
  claim every stall: Stall {
    (result[stall] * parts_per_ticket - parts[stall]).abs() < parts_per_ticket
  }

  // Rounding can part equal shares, but by one ticket at most, which still counts as a tie.
  claim every one: Stall {
    every other: Stall {
      if parts[one] - parts[other] < parts_per_ticket { result[one] - result[other] <= 1 }
    }
  }

  var tickets: Amounts = parts.map(part => part / parts_per_ticket)
  var owed: List<Int> = parts.map(part => part % parts_per_ticket)
  for given in tickets.sum()..ticket_count {
    invariant tickets.sum() == given and owed.sum() == (ticket_count - given) * parts_per_ticket
    invariant every k: Stall {
      owed[k] == parts[k] - tickets[k] * parts_per_ticket and owed[k].abs() < parts_per_ticket
    }

    invariant every one: Stall {
      every other: Stall { owed[one] - owed[other] <= parts_per_ticket }
    }

    stall = largest(owed)
    proof sum_bounds(owed, part => part, -parts_per_ticket, owed[stall])
    tickets[stall] += 1
    owed[stall] -= parts_per_ticket
  }

  tickets
}

// The stall that has most, or the first of those that tie.
fn largest(amounts: [Int]) -> Stall {
  require amounts.size == stall_count
  claim every amount in amounts { amount <= amounts[result] }

  var best: Stall = 0
  for stall in 0..stall_count {
    if amounts[stall] > amounts[best] { best = stall }
  }

  best
}
