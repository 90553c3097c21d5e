import ./circles
import ./helpers { farm, signs_of }
import ./settling

fn run_for(edit easel: Easel, seconds: Int) {
  for _ in 0..seconds * fair.steps_per_second { easel.step() }
}

fn farm_on_easel() -> Easel {
  var easel = Easel(Fair(7))
  easel.set_wind(20)
  for id, way in farm(0).signs { easel.point(id, way) }

  easel
}

test "a drawing starts with the signs that ribbons held, and with no ribbons" {
  var fair = Fair(7)
  fair.board.tie(5, :onward)
  easel = Easel(fair)
  expect easel.board.signs == fair.board.signs and easel.board.shares[6] == 3440
  expect easel.board.ribbons.is_empty() and not easel.can_undo()
}

test "the farm can be drawn, and three minutes alter none of its signs" {
  set_time_limit(120s)
  var easel = farm_on_easel()
  run_for(edit easel, 180)
  expect easel.drawing() == farm(6) and circles.find(easel.board.signs) == [[8, 10, 11]]
  expect easel.board.shares
    == [2500, 2500, 2500, 2500, 8500, 2500, 2500, 2500, 26_434, 2500, 23_648, 21_418]
}

test "tipped tickets are all at one stall, even those that were flying, and then settle" {
  set_time_limit(120s)
  var easel = farm_on_easel()
  easel.choose(3)
  easel.tip_all()
  expect easel.crowd.heaps == [0, 0, 0, 100_000, 0, 0, 0, 0, 0, 0, 0, 0]
  expect settling.out_of_place(easel.crowd.heaps, easel.board.shares) == 97_500

  // No ticket lands anywhere else until one has had time to set off and fly there.
  for _ in 0..crowd.flight_steps { easel.step() }
  expect easel.crowd.heaps[3] == 100_000

  run_for(edit easel, 118)
  expect settling.out_of_place(easel.crowd.heaps, easel.board.shares) < 1000
}

type Press = point(PathId, Way) | keep(PathId) | clear | undo | wind(Wind) | stall(Stall) | tip

// `versions` has the signs after each change that hasn't been undone, and first those it began
// with.
test "Undo goes back through each change of signs, as a plain list of them does" (
  presses: List<Press>,
) {
  set_time_limit(120s)
  var easel = Easel(Fair(7)), versions: List<Signs> = [easel.board.signs]
  for press in presses {
    var signs = versions[versions.size - 1]
    match press {
      :point(id, way) => {
        easel.point(id, way)
        signs[id] = way
      }
      :keep(id) => easel.point(id, signs[id])
      :clear => {
        easel.clear_signs()
        signs = signs_of([])
      }
      :undo => {
        easel.undo()
        versions.truncate(max(versions.size - 1, 1))
        signs = versions[versions.size - 1]
      }
      :wind(wind) => easel.set_wind(wind)
      :stall(stall) => easel.choose(stall)
      :tip => easel.tip_all()
    }

    if signs != versions[versions.size - 1] { versions.push(signs) }
    expect easel.board.signs == signs and easel.can_undo() == (versions.size > 1)
  }
}

// Left to itself, extra/undo would keep only a thousand.
test "Undo goes back to the beginning, however many changes there have been" {
  set_time_limit(120s)
  var easel = farm_on_easel()
  for k in 0..1100 {
    easel.point(0, if k % 2 == 0 { :onward } else { :back })
  }

  while easel.can_undo() { easel.undo() }
  expect easel.board.signs == Fair(7).board.signs and easel.board.wind == 20
}
