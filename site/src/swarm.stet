// Keeps all the tickets on the GPU, and draws them. It has each one's latest flight, and works out
// from the clock how far along that is, so it's only sent the flights that have just begun.
import gpu
import graphics { RenderPass }
import ./crowd { Batch, batch_size, round_steps }
import ./flights { Flake, Flight }
import ./piles { Pile }
import ./session { Session }
import ./stage { Stage }
import ./village { ticket_count }

// `flights` is in the same order as the crowd's tickets, as of the step `seen` and its `turn`.
pub type Swarm { flights: gpu.Buffer<Flight>, flakes: gpu.Buffer<Flake>, seen: Int, turn: Batch }

pub fn Swarm.new(session: Session) -> Swarm {
  Swarm {
    flights: flights_of(session, 0, ticket_count),
    flakes: gpu.Buffer.filled(ticket_count, Flake {}),
    seen: session.steps(),
    turn: session.crowd().turn,
  }
}

// The flights of `count` tickets from `first` on, going round to the start if need be.
fn flights_of(session: Session, first: Int, count: Size) -> gpu.Buffer<Flight> {
  exits = village.exits(session.board().signs)
  gpu.Buffer.of(
    List.filled_by(count, k => Flight(session.crowd(), (first + k) % ticket_count, exits))
  )
}

pub fn Swarm.catch_up(edit self, session: Session) {
  count = min(session.steps() - @seen, round_steps) * batch_size
  if count <= 0 { return }

  first = u32((@turn + 1) * batch_size % ticket_count)
  fresh = flights_of(session, first, count)
  @flights.each((id, edit flight) => {
    k = (u32.wrap(id) +% ticket_count -% first) % ticket_count
    if fresh.items().get(k) is some(begun) { flight = begun }
  })

  (@seen, @turn) = (session.steps(), session.crowd().turn)
}

// Works out where every ticket is in this frame.
pub fn Swarm.arrange(edit self, piles: gpu.Buffer<Pile>, stage: Stage) {
  turn = u32(@turn)
  @flakes.each((order, edit flake) => {
    // Taking one from each batch in turn keeps any batch from being drawn on top of the rest.
    batch = u32.wrap(order) % round_steps
    id = batch * batch_size + u32.wrap(order) / round_steps % batch_size
    age = (turn +% round_steps -% batch) % round_steps
    flight = @flights.items().get(id) else return
    from = piles.items().get(flight.from) else return
    to = piles.items().get(flight.to) else return
    flake = flight.flake(id, F32(age), from, to, stage)
  })
}

// The wind carries tickets over the tents, and all the others pass behind them.
pub type Level = ground | air

// A ticket is two triangles.
const corners: [u32; 6] = [0, 1, 2, 2, 1, 3]

pub fn Swarm.draw(self, edit pass: RenderPass, level: Level, stage: Stage) {
  pass.draw(
    :triangles,
    ticket_count * 6,
    1,
    :alpha,
    (vertex, _) => {
      flake = try @flakes.items().get(u32.wrap(vertex) / 6)
      if flake.is_aloft != (level == :air) { return none }
      (stage.plan.camera.project(flake.corner(corners[u32.wrap(vertex) % 6])), flake.color)
    },
    (_, color, _) => color,
  )
}
