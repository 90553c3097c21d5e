fn run_for(edit fair: Fair, steps: Int) {
  for _ in 0..steps { fair.step() }
}

test "the player starts with the stall that has least" {
  fair = Fair(1)
  expect fair.board.shares.min() == fair.board.shares[fair.board.player]
}

test "at the bell, the prize goes to the stall where the golden ticket is resting" {
  var fair = Fair(1)
  run_for(edit fair, raffle_steps - 1)
  expect fair.prizes.sum() == 0 and fair.seconds_to_bell() == 1

  fair.step()
  ticket = fair.crowd.tickets[golden_ticket]
  expect fair.crowd.age_of(golden_ticket) >= crowd.flight_steps
  expect fair.prizes[ticket.bound_for] == 1 and fair.prizes.sum() == 1
  expect fair.news.any(news => news.event == :won(ticket.bound_for))
}

test "over three raffles, signs change only by the warden or to raise the mover's share" {
  set_time_limit(120s)
  var fair = Fair(each(1, 2)), moves = 0, repaints = 0
  for _ in 0..3 * raffle_steps {
    before = fair.board
    fair.step()
    if fair.board == before { continue }

    news = fair.news.first_where(news => news.event is :moved(_) | :repainted) else panic("no news")
    expect news.step == fair.steps
    if news.event is :moved(move) {
      expect fair.board.shares[move.rival] > before.shares[move.rival]
      moves += 1
    } else {
      repaints += 1
    }
  }

  expect moves > 20 and repaints == 2
}

test "while the rivals rest, the signs stay as they are" {
  var fair = Fair(1)
  fair.are_rivals_resting = true
  run_for(edit fair, raffle_steps + 2 * warden_delay)
  expect fair.board == Fair(1).board
}

test "a gust blows away all who leave a stall, and afterward the heaps return to their rings" {
  var fair = Fair(1)
  fair.are_rivals_resting = true
  fair.gust = 4
  run_for(edit fair, round_steps)
  leaving = fair.crowd.tickets.filter(ticket => ticket.stall == 4 and ticket.bound_for != 4)
  expect leaving.size > 100 and leaving.all(ticket => ticket.is_blown)

  fair.gust = none
  run_for(edit fair, 30 * round_steps)
  for stall, share in fair.board.shares { expect (fair.crowd.heaps[stall] - share).abs() < 500 }
}
