import ./helpers { farm, post_for }

fn run_for(edit fair: Fair, steps: Int) {
  for _ in 0..steps { fair.step() }
}

test "the player starts with the stall that has least" {
  fair = Fair(1)
  expect fair.board.shares.min() == fair.board.shares[fair.board.player]
}

test "at the bell, the prize goes to the stall where the golden ticket is resting" {
  var fair = Fair(1)
  run_for(edit fair, raffle_steps - 1)
  expect fair.wins.sum() == 0 and fair.seconds_to_bell() == 1

  fair.step()
  ticket = fair.crowd.tickets[golden_ticket]
  expect fair.crowd.age_of(golden_ticket) >= crowd.flight_steps
  expect fair.wins[ticket.bound_for] == 1 and fair.wins.sum() == 1
  expect fair.news.any(news => news.event == :won(ticket.bound_for))
}

// The clock turns to 0:30 at step 2,200. While the rivals rest, the player's stall has no effect on
// where the golden ticket goes, so the winner is known beforehand.
test "whenever the player takes or leaves the winning stall, the win goes by who had it at 0:30" {
  set_time_limit(120s)
  var fair = Fair(1)
  fair.are_rivals_resting = true
  for _ in 0..2 {
    opening = fair
    run_for(edit fair, raffle_steps)
    winner = fair.golden_stall()
    loser = (winner + 1) % stall_count
    for (first, second) in [(winner, loser), (loser, winner)] {
      for change_at in [0, 2199, 2200, raffle_steps - 1] {
        fair = copy opening
        fair.board.choose(first)
        run_for(edit fair, change_at)
        expect (fair.seconds_to_bell() > 30) == (change_at < 2200)

        fair.board.choose(second)
        run_for(edit fair, raffle_steps - change_at)
        entered = if change_at < 2200 { second } else { first }
        expect fair.winner() == winner and fair.has_player_won == (entered == winner)
      }
    }
  }
}

// With more bells than stalls, some stall has to win twice.
test "over thirteen raffles, each win is added to those before, and celebrated for five seconds" {
  set_time_limit(120s)
  var fair = Fair(1), wins = List.filled(12, 0)
  run_for(edit fair, 300)
  for _ in 0..13 {
    expect fair.winner() is none
    run_for(edit fair, raffle_steps - 300)
    holder = fair.crowd.tickets[golden_ticket].bound_for
    wins[holder] += 1
    expect fair.wins == wins and fair.winner() == holder

    run_for(edit fair, 299)
    expect fair.winner() == holder
    fair.step()
  }
}

test "over three raffles, signs change only by the warden or to raise the mover's share" {
  set_time_limit(120s)
  var fair = Fair(each(1, 2)), moves = 0, repaints = 0
  for _ in 0..3 * raffle_steps {
    before = fair.board
    fair.step()
    if fair.board == before { continue }

    news = fair.news.first_where(news => news.event is :moved(_) | :repainted) else panic("no news")
    expect news.step == fair.steps
    if news.event is :moved(move) {
      expect fair.board.shares[move.rival] > before.shares[move.rival]
      moves += 1
    } else {
      repaints += 1
    }
  }

  expect moves > 20 and repaints == 2
}

test "every stall gets a turn within twelve" {
  var fair = Fair(1), rivals_seen = Set<Stall>()
  for _ in 0..stall_count {
    rivals_seen.add(fair.next_rival)
    fair.give_rival_a_turn()
  }

  expect rivals_seen.size == 12
}

// Three posts in four are repainted, and eight in nine of those get a sign. So of 1,200 bare posts
// 800 should get one, and this allows four times the usual error.
test "the warden repaints most of the posts" {
  var fair = Fair(1), with_signs = 0
  for _ in 0..50 {
    fair.board = Board([Way.bare; path_count], 0, 15)
    fair.send_warden()
    with_signs += fair.board.signs.count(way => way != :bare)
  }

  expect (with_signs - 800).abs() < 65
}

test "after the rivals and the warden have been round, untying puts back the first signs" {
  var fair = Fair(1)
  opening = fair.board.signs
  for id in 0..5 { fair.board.tie(id, :bare) }
  run_for(edit fair, raffle_steps + warden_delay)
  expect fair.news[0].event == :repainted
  expect fair.board.signs[..5].all(way => way == :bare)

  for id in 0..5 { fair.board.untie(id) }
  expect fair.board.signs[..5] == opening[..5]
}

test "while the rivals rest, the signs stay as they are" {
  var fair = Fair(1)
  fair.are_rivals_resting = true
  run_for(edit fair, raffle_steps + 2 * warden_delay)
  expect fair.board == Fair(1).board
}

test "a gust blows away all who leave a stall, and afterward the heaps return to their rings" {
  var fair = Fair(1)
  fair.are_rivals_resting = true
  fair.gust = 4
  run_for(edit fair, round_steps)
  leaving = fair.crowd.tickets.filter(ticket => ticket.stall == 4 and ticket.bound_for != 4)
  expect leaving.size > 100 and leaving.all(ticket => ticket.is_blown)

  fair.gust = none
  run_for(edit fair, 30 * round_steps)
  for stall, share in fair.board.shares { expect (fair.crowd.heaps[stall] - share).abs() < 500 }
}

// The claims would let the wind take every ticket. Of n that leave a stall, the number blown varies
// by at most half the square root of n, and this allows four times that.
test "the wind takes its share at each stall, and a gust adds to that only where it's held" {
  set_time_limit(120s)
  var fair = Fair(1)
  fair.are_rivals_resting = true
  exits = village.exits(fair.board.signs)
  for held in 0..stall_count {
    fair.gust = held
    fair.board.set_wind(5 + 5 * held)

    var left = List.filled(stall_count, 0), blown = List.filled(stall_count, 0)
    for _ in 0..round_steps {
      fair.step()
      for ticket in fair.crowd.tickets[fair.crowd.turn * batch_size..][..batch_size] {
        left[ticket.stall] += 1
        if ticket.is_blown { blown[ticket.stall] += 1 }
      }
    }

    for stall, count in left {
      if stall == held or exits[stall].is_empty() {
        expect blown[stall] == count > 0
      } else {
        expect F64((blown[stall] - count * fair.board.wind / 100).abs()) < 2.0 * F64(count).sqrt()
      }
    }
  }
}

test "a drawn fair opens as it was drawn, though the player's stall isn't last" {
  fair = Fair.drawn(farm(4, are_rivals_resting: true))
  expect fair.board == Board(farm(4).signs, 4, 20) and fair.board.shares[4] == 8500
  expect fair.are_rivals_resting and not Fair.drawn(farm(4)).are_rivals_resting
  expect fair.seconds_to_bell() == 67 and fair.wins.sum() == 0

  // Dealt evenly, one round's wandering hasn't yet filled the circle.
  expect 8000 < fair.crowd.heaps[8] < 20_000
}

// Ices' move from Coconut Shy to Puppets, and Hook-a-Duck's to Fortunes, would each pay 217 on the
// farm. Once Coconut Shy is a dead end, they pay nothing.
test "on the farm, once Tombola points to Coconut Shy, no rival has a move that pays" {
  var fair = Fair.drawn(farm(4))
  (id, way) = post_for(8, 4)
  fair.board.tie(id, way)
  for rival in 0..stall_count { expect rivals.take_turn(edit fair.board, rival) is none }
}

test "after each bell of a drawn fair, the warden puts back every post that has no ribbon" {
  set_time_limit(120s)
  var fair = Fair.drawn(farm(4))
  (id, way) = post_for(8, 4)
  tied = village.with_way(farm(4).signs, id, way)
  run_for(edit fair, warden_delay)
  for _ in 0..2 {
    run_for(edit fair, raffle_steps - 1)
    fair.board.tie(id, way)
    expect fair.board.signs != tied
    fair.step()
    expect fair.board.signs == tied and fair.news[0].event == :drawing_put_back

    fair.board.untie(id)
    expect fair.board.signs == farm(4).signs
  }
}

test "while a drawn fair's rivals rest, the warden stays away" {
  var fair = Fair.drawn(farm(4))
  run_for(edit fair, raffle_steps)
  altered = fair.board.signs
  fair.are_rivals_resting = true
  run_for(edit fair, 2 * warden_delay)
  expect fair.board.signs == altered and altered != farm(4).signs
  expect not fair.news.any(news => news.event == :drawing_put_back)
}

test "in a wind of 100, every ticket is blown and no rival moves, before the warden or after" {
  set_time_limit(120s)
  var fair = Fair(7)
  fair.board.set_wind(100)
  run_for(edit fair, warden_delay)
  for _ in 0..2 {
    signs = copy fair.board.signs
    run_for(edit fair, raffle_steps - 1)
    expect fair.board.signs == signs and fair.crowd.tickets.all(ticket => ticket.is_blown)

    fair.step()
    expect fair.board.signs != signs and fair.news[0].event == :repainted
  }

  expect fair.wins.sum() == 2 and not fair.news.any(news => news.event is :moved(_))
}
