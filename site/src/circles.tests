import random
import ./helpers { signs_of }
import ./village { Way, path_count }

test "a circle doesn't include the stalls that only feed it" {
  signs = signs_of([(1, 4), (4, 5), (5, 1), (0, 1), (8, 9), (9, 11), (11, 8)])
  expect find(signs) == [[1, 4, 5], [8, 9, 11]]
}

test "one sign that leads out breaks a circle" {
  expect find(signs_of([(0, 1), (1, 4), (4, 0), (4, 8)])).is_empty()
}

test "a dead end isn't a circle, and nor is a loop round most of the village" {
  expect find(signs_of([(0, 1)])).is_empty()
  expect find(signs_of([(0, 1), (1, 5), (5, 9), (9, 8), (8, 7), (7, 3), (3, 0)])).is_empty()
}

test "a loop of six is the largest circle" {
  expect find(signs_of([(0, 1), (1, 5), (5, 8), (8, 7), (7, 3), (3, 0)])) == [[0, 1, 3, 5, 7, 8]]
}

// A group has a bit for each stall. It's closed if each member has a sign, and none leads out.
fn is_closed(group: Int, exits: Exits) -> Bool {
  members_of(group).all(stall => {
    not exits[stall].is_empty() and exits[stall].all(to => ((group >> to) & 1) == 1)
  })
}

fn members_of(group: Int) -> Circle {
  var members = List<Stall>()
  for stall in 0..12 {
    if ((group >> stall) & 1) == 1 { members.push(stall) }
  }

  members
}

// Tries every group of stalls, and keeps the closed ones that have no smaller one inside them.
fn every_circle(signs: Signs) -> List<Circle> {
  exits = village.exits(signs)
  closed = List.filled_by(4095, k => k + 1).filter(group => is_closed(group, exits))
  smallest = closed.filter(group => closed.all(other => other == group or (other & group) != other))
  smallest.map(members_of).filter(members => members.size <= 6).sorted()
}

test "the circles are the same as those found by trying every group" {
  var rng = random.new(1), circles_seen = 0
  for _ in 0..500 {
    var signs: Signs = [Way.bare; path_count]
    for edit way in signs { way = Way.all[rng.below(3)] }

    expect find(signs) == every_circle(signs)
    circles_seen += find(signs).size
  }

  expect circles_seen > 20
}
