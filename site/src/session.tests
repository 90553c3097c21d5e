import ./helpers { farm }

fn run_for(edit session: Session, steps: Int) {
  for _ in 0..steps { session.step() }
}

// After two more seconds, every ticket is in the same place in both.
fn go_on_alike(take one: Session, take other: Session) -> Bool {
  run_for(edit one, 120)
  run_for(edit other, 120)
  one.crowd().tickets == other.crowd().tickets
    and one.board() == other.board()
    and one.steps() == other.steps()
    and one.are_rivals_resting() == other.are_rivals_resting()
}

type Control =
  | step
  | pace(Pace)
  | wind(Wind)
  | stall(Stall)
  | gust(Stall?)
  | rest(Bool)
  | point(PathId, Way)
  | untie(PathId)
  | clear
  | undo
  | tip
  | draw

fn use(edit session: Session, control: Control) {
  match control {
    :step => run_for(edit session, 120)
    :pace(pace) => session.set_pace(pace)
    :wind(wind) => session.set_wind(wind)
    :stall(stall) => session.choose(stall)
    :gust(gust) => session.set_gust(gust)
    :rest(should_rest) => session.rest_rivals(should_rest)
    :point(id, way) => session.point(id, way)
    :untie(id) => session.untie(id)
    :clear => session.clear_signs()
    :undo => session.undo()
    :tip => session.tip_all()
    :draw => session.draw()
  }
}

test "whatever is done on the drawing board, Cancel goes on as if it hadn't been" (
  controls: List<Control>,
) {
  set_time_limit(120s)
  var stayed = Session(:numbered(7))
  stayed.point(5, :onward)
  stayed.set_pace(:hurry)
  var away = copy stayed
  away.draw()
  for control in controls {
    use(edit away, control)
    expect away.crowd().heaps.sum() == 100_000 and away.board().shares.sum() == 100_000
  }

  away.cancel()
  expect go_on_alike(away, stayed) and away.pace() == :hurry
}

test "whatever was done on the drawing board, its author's fair is the one that its link opens" (
  controls: List<Control>,
) {
  set_time_limit(120s)
  var author = Session(:numbered(7))
  author.point(5, :onward)
  author.draw()
  for control in controls { use(edit author, control) }

  (drawn, were_resting) = (copy author.board(), author.are_rivals_resting())
  author.open_drawing()
  expect author.board() == drawn and author.are_rivals_resting() == were_resting
  expect not author.is_drawing() and author.pace() == :stroll

  link = address.with_opening("/#7", author.opening)
  visitor = Session(address.opening_at(link) else panic("the link is refused"))
  expect go_on_alike(author, visitor)
}

test "each control reaches the drawing board" {
  var session = Session(:numbered(7))
  session.draw()
  for control in [Control.pace(:hurry), :wind(20), :stall(4), :rest(true), :clear] {
    use(edit session, control)
  }

  for id, way in farm(4).signs { session.point(id, way) }
  expect session.easel?.drawing() == farm(4, are_rivals_resting: true)
  expect session.pace() == :hurry and session.are_rivals_resting()

  // Coconut Shy's only sign leads to Tombola.
  session.tip_all()
  session.set_gust(4)
  run_for(edit session, 360)
  expect session.steps() == 360 and 0 < session.crowd().heaps[8] < 15_000
}
