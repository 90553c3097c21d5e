// How one ticket looks as it lies in a heap, runs along a path or rides the wind.
import math { pi, tau }
import shading {
  Rgb, Rgba, Vec2, abs, cos, direction, mix, random, rgb, saturate, sin, smoothstep, sqrt,
  transparent, vec2, white,
}
import ./crowd { Crowd, TicketId, batch_size, flight_steps, round_steps }
import ./layout { Lane, tent_radius }
import ./piles { Pile }
import ./stage { Stage }
import ./village { Exits }

const half_size = vec2(0.3, 0.155)
const windswept = rgb(0.7, 0.85, 1)

// A stream runs in this many surges a round, which shows its direction.
const surges = 11

// `width` is the width of the stream that the ticket is part of.
pub data Flight { from: u8, to: u8, bend: F32, width: F32, is_blown: Bool }

pub fn Flight.new(crowd: Crowd, id: TicketId, exits: Exits) -> Flight {
  ticket = crowd.tickets[id]
  companions = F32(crowd.heaps[ticket.stall]) / F32(max(exits[ticket.stall].size, 1))
  Flight {
    from: u8(ticket.stall),
    to: u8(ticket.bound_for),
    bend: layout.bend_between(ticket.stall, ticket.bound_for),
    width: 0.6 + sqrt(companions) * 0.026,
    is_blown: ticket.is_blown,
  }
}

// No sign leads from a stall to itself, so this ticket has been tipped there. It's at rest,
// whatever its age.
pub fn Flight.is_tipped(self) -> Bool { @from == @to and not @is_blown }

// One ticket in the picture. `across` and `down` reach from its middle to its edges.
pub data Flake {
  at: Vec2 = Vec2.zero(),
  across: Vec2 = Vec2.zero(),
  down: Vec2 = Vec2.zero(),
  color: Rgba = transparent,
  is_aloft: Bool = false,
}

pub fn Flake.corner(self, corner: u32) -> Vec2 {
  @at
    + (if corner % 2 == 0 { -@across } else { @across })
    + (if corner < 2 { -@down } else { @down })
}

// `age` is the number of steps since the ticket set off.
pub fn Flight.flake(self, id: u32, age: F32, from: Pile, to: Pile, stage: Stage) -> Flake {
  progress = if @is_tipped() { 1 } else { saturate((age - luck(id, 0)) / (flight_steps - 1)) }
  at = @place(id, progress, from, to, stage.time)

  // In the air a ticket spins, and looks narrower as it tumbles edge on.
  lift = saturate(sin(progress * pi) * 2.5)
  face = mix(1, 0.25 + 0.75 * abs(cos(progress * 14 + luck(id, 1) * tau)), lift)
  heading = direction(luck(id, 4) * tau + progress * (luck(id, 5) - 0.5) * 16)

  // It keeps the color of the stall that it left until it's stamped at the next.
  paper = from.color.mix(to.color, smoothstep(0.85, 1, progress))
  light = mix(mound_light(at, if progress < 0.5 { from } else { to }), 0.55 + face * 0.9, lift)
  color = paper.mix(white, luck(id, 2).powi(20) * 0.5) * (light * (0.4 + luck(id, 3) * 0.7))
  faded = if @is_blown { lift } else { 0 }
  Flake {
    at: stage.breeze.stir(at, luck(id, 6), stage.time),
    across: heading * (half_size.x * (1 - faded * 0.25)),
    down: heading.perpendicular() * (half_size.y * face * (1 - faded * 0.25)),
    color: color.mix(windswept, faded * 0.2)
      .with_alpha(1 - faded * (0.82 - luck(id, 2).powi(6) * 0.65)),
    is_aloft: faded > 0.5,
  }
}

// `progress` runs from 0 to 1 over the flight, and stays at 1 while the ticket rests.
pub fn Flight.place(self, id: u32, progress: F32, from: Pile, to: Pile, time: F32) -> Vec2 {
  leaving = seat(id *% 16 +% @from, from, time)
  arriving = seat(id *% 16 +% @to, to, time)
  if @is_blown {
    return on_the_wind(id, progress, from.at + leaving, to.at + arriving, time)
  }

  lane = Lane { from: from.at, to: to.at, bend: @bend }
  along_the_lane(id, progress, lane, @width)
    + leaving * smoothstep(0.4, 0, progress)
    + arriving * smoothstep(0.6, 1, progress)
}

// Each ticket has eight random numbers of its own.
fn luck(id: u32, which: u32) -> F32 { random(id *% 8 +% which) }

// A ticket's place in a heap, measured from the tent. Seats are spread evenly over the heap's area,
// and circle slowly.
fn seat(key: u32, pile: Pile, time: F32) -> Vec2 {
  depth = luck(key, 6)
  reach = sqrt(mix(tent_radius * tent_radius, pile.radius * pile.radius, depth)) - 0.2
  direction(luck(key, 7) * tau + time * (0.16 - depth * 0.1)) * reach
}

// A heap is lit from the upper left, and is brightest near its tent's lamps.
fn mound_light(at: Vec2, pile: Pile) -> F32 {
  offset = (at - pile.at) / pile.radius
  max(1.15 - offset.length_squared() * 0.45 - offset.dot(vec2(0.12, 0.16)), 0.3)
}

// Tickets hurry or dawdle to keep up with the nearest surge. Those at the sides lag, so each surge
// is shaped like an arrowhead. The stream has no width at its ends, where the seats take over.
fn along_the_lane(id: u32, progress: F32, lane: Lane, width: F32) -> Vec2 {
  aside = (luck(id, 5) + luck(id, 4) - 1) * 0.8 + sin(progress * 9 + luck(id, 0) * tau) * 0.06
  surge = sin(F32(id / batch_size) * (tau * surges / round_steps))
  away = saturate(sin(progress * pi) * 2)
  lead = (surge * -0.042 - abs(aside) * width * 0.035) * sin(progress * pi)
  lane.point(progress + lead) + lane.heading().perpendicular() * (aside * width * away)
}

// The wind's eddies depend on the place and not the ticket, so neighbors are swept into wisps.
fn on_the_wind(id: u32, progress: F32, from: Vec2, to: Vec2, time: F32) -> Vec2 {
  straight = from.mix(to, smoothstep(0, 1, progress))
  eddy = vec2(sin(straight.y * 0.09 + time * 0.6), sin(straight.x * 0.08 - time * 0.5) - 0.7) * 8
  straight + (eddy + direction(progress * 8 + luck(id, 1) * tau) * 0.8) * sin(progress * pi)
}
