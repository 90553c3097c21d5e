// The hundred thousand tickets. Each rests at a stall, flies to another, and rests again. They take
// turns in batches, so that some are always in the air.
import random { Rng }
import ./village { Amounts, Exits, Stall, Wind, stall_count, ticket_count }

must not panic

// Every ticket sets off once in a round, and is in the air for part of it.
pub const round_steps = 250
pub const flight_steps = 110
pub const batch_size = ticket_count / round_steps

pub type Batch = Int where 0 <= it < round_steps
pub type TicketId = Int where 0 <= it < ticket_count

// A ticket counts toward `stall` until it lands at `bound_for`.
pub data Ticket { stall: Stall, bound_for: Stall, is_blown: Bool = false }

// `turn` is the batch that set off last.
pub type Crowd {
  pub readonly tickets: List<Ticket>,
  pub readonly heaps: Amounts,
  pub readonly turn: Batch,
}
  // The number of tickets never changes, and each heap is a true count of its stall's.
  claim @tickets.size == ticket_count and @heaps.sum() == ticket_count
  claim every stall: Stall {
    @heaps[stall] == @tickets.count(ticket => ticket.stall == stall)
  }

// The tickets are dealt out evenly.
pub fn Crowd.new() -> Crowd {
  claim result.turn == 0

  var tickets = List<Ticket>(), heaps: Amounts = List.filled(stall_count, 0)
  for id in 0..ticket_count {
    stall = id % stall_count
    tickets.push(Ticket { stall, bound_for: stall })
    heaps[stall] += 1
  }

  Crowd { tickets, heaps, turn: 0 }
}

// What a step does to a ticket that's then of this age. It sets off by one of its stall's exits or
// on the wind, or it lands where it was bound, or it stays as it was.
pub spec fn is_due_move(before: Ticket, after: Ticket, age: Batch, exits: Exits) -> Bool {
  if age == 0 {
    after.stall == before.stall and (after.is_blown or exits[after.stall].has(after.bound_for))
  } else if age == flight_steps {
    after == Ticket { ..before, stall: before.bound_for }
  } else {
    after == before
  }
}

// Of the tickets that have just set off, none follows a sign.
pub spec fn Crowd.are_all_leavers_blown(self) -> Bool {
  every id: TicketId { @age_of(id) != 0 or @tickets[id].is_blown }
}

// One batch sets off, and the one that set off `flight_steps` ago lands.
pub fn Crowd.step(edit self, exits: Exits, wind: Wind, edit rng: Rng) {
  claim @turn == (old @turn + 1) % round_steps
  claim every id: TicketId {
    is_due_move((old @tickets)[id], @tickets[id], @age_of(id), exits)
  }

  claim if wind == 100 { @are_all_leavers_blown() }

  @turn = (@turn + 1) % round_steps
  landing = (@turn + round_steps - flight_steps) % round_steps
  for offset in 0..batch_size {
    invariant every id: TicketId {
      if id % batch_size < offset {
        is_due_move((old @tickets)[id], @tickets[id], @age_of(id), exits)
          and (wind < 100 or @age_of(id) != 0 or @tickets[id].is_blown)
      } else {
        @tickets[id] == (old @tickets)[id]
      }
    }

    @land(landing * batch_size + offset)
    @send_off(@turn * batch_size + offset, exits, wind, edit rng)
  }
}

fn Crowd.land(edit self, id: TicketId) {
  ticket = @tickets[id]
  @heaps[ticket.stall] -= 1
  @heaps[ticket.bound_for] += 1
  @tickets[id] = Ticket { ..ticket, stall: ticket.bound_for }
}

fn Crowd.send_off(edit self, id: TicketId, exits: Exits, wind: Wind, edit rng: Rng) {
  stall = @tickets[id].stall
  @tickets[id] = choose_flight(stall, exits[stall], wind, edit rng)
}

// A ticket follows one of its stall's signs, unless the wind takes it or there are none.
fn choose_flight(stall: Stall, exits: [Stall], wind: Wind, edit rng: Rng) -> Ticket {
  claim result.stall == stall
  claim result.is_blown or (wind < 100 and exits.has(result.bound_for))

  if exits.is_empty() or rng.below(100) < wind {
    return Ticket { stall, bound_for: rng.below(stall_count), is_blown: true }
  }

  Ticket { stall, bound_for: exits[rng.below(exits.size)] }
}

// Puts every ticket to rest at one stall, until its batch's next turn.
pub fn Crowd.tip_all(edit self, stall: Stall) {
  @tickets = List.filled(ticket_count, Ticket { stall, bound_for: stall })
  @heaps = List.filled(stall_count, 0)
  @heaps[stall] = ticket_count
}

// How many steps ago a ticket last set off.
pub fn Crowd.age_of(self, id: TicketId) -> Batch {
  (@turn + round_steps - id / batch_size) % round_steps
}
