// A circle is a group of stalls whose signs lead round to each other and never out, so that only
// the wind can take a ticket from them.
import ./village { Exits, Signs, Stall, stall_count }

// A group that takes in most of the village isn't keeping tickets from anyone.
const largest_circle = stall_count / 2

// The members, in order of their numbers.
pub type Circle = List<Stall>

pub fn find(signs: Signs) -> List<Circle> {
  exits = village.exits(signs)
  reach = List.filled_by(stall_count, stall => reachable_from(stall, exits))

  var found = List<Circle>()
  for stall, members in reach {
    // Each circle is found once, from its first member.
    if members.first() != stall or members.size > largest_circle { continue }
    if members.all(member => reach[member].has(stall)) { found.push(members) }
  }

  found
}

// The stalls that a ticket can get to by following one or more signs.
fn reachable_from(start: Stall, exits: Exits) -> List<Stall> {
  var seen = List<Stall>(), waiting = copy exits[start]
  while waiting.pop() is some(stall) {
    if seen.has(stall) { continue }
    seen.push(stall)
    waiting.extend(exits[stall])
  }

  seen.sorted()
}
