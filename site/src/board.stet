// The signs as they stand, and who may alter them. Other modules can only change a Board through
// these methods, so the rules here hold whatever they do.
import ./forecast
import ./village { Amounts, PathId, Signs, Stall, Way, Wind, path_count }

must not panic

pub const ribbon_count = 5

// Each of the player's signs has a ribbon on it. `ribbons` remembers which way the post pointed
// before, so that untying one can put it back.
pub type Board {
  pub readonly signs: Signs,
  pub readonly ribbons: Map<PathId, Way>,
  pub readonly player: Stall,
  pub readonly wind: Wind,
  pub readonly shares: Amounts,
}
  claim @ribbons.size <= ribbon_count
  // The rings are never out of date, and they add up to all the tickets.
  claim @shares == forecast.shares(@signs, @wind)
  claim @shares.sum() == village.ticket_count
  // Whatever else happens, a ribbon lasts until it's untied.
  claim every pub method except [tie, untie] { keeps_ribbons(old self, self) }
  claim every method except [set_wind] { @wind == old @wind }
  claim every method except [choose] { @player == old @player }

// Each ribbon is still there and remembers the same sign, and its post points the same way.
pub spec fn keeps_ribbons(before: Board, after: Board) -> Bool {
  identical(after.ribbons, before.ribbons)
    and every tied, _ in before.ribbons { after.signs[tied] == before.signs[tied] }
}

// Every post but this one has the sign and the ribbon that it had.
spec fn keeps_other_posts(before: Board, after: Board, id: PathId) -> Bool {
  every other: PathId {
    if other != id {
      after.signs[other] == before.signs[other]
        and after.ribbons.get(other) == before.ribbons.get(other)
    }
  }
}

pub fn Board.new(signs: Signs, player: Stall, wind: Wind) -> Board {
  Board { signs, ribbons: Map(), player, wind, shares: forecast.shares(signs, wind) }
}

pub fn Board.set_wind(edit self, wind: Wind) {
  claim @wind == wind and @signs == old @signs

  @shares = forecast.shares(@signs, wind)
  @wind = wind
}

pub fn Board.choose(edit self, stall: Stall) {
  claim identical(self, Board { ..old self, player: stall })

  @player = stall
}

// What the shares would be if one post pointed this way.
pub fn Board.shares_if(self, id: PathId, way: Way) -> Amounts {
  forecast.shares(village.with_way(@signs, id, way), @wind)
}

// ## The player

pub fn Board.can_tie(self, id: PathId) -> Bool { @ribbons.has(id) or @ribbons.size < ribbon_count }

// Points a post this way and ties a ribbon on it, if there's one to spare.
pub fn Board.tie(edit self, id: PathId, way: Way) {
  spec is_refused = (old @ribbons).size == 5 and not (old @ribbons).has(id)
  claim if is_refused { identical(self, old self) } else { @signs[id] == way }

  // However often the post is turned, its ribbon remembers the sign from before it was tied.
  claim if not is_refused {
    @ribbons.get(id) == ((old @ribbons).get(id) else (old @signs)[id])
  }

  claim keeps_other_posts(old self, self, id)

  if not @can_tie(id) { return }
  if not @ribbons.has(id) { @ribbons[id] = @signs[id] }
  @put_up(village.with_way(@signs, id, way))
}

// Takes a ribbon back, and leaves its post as it was before.
pub fn Board.untie(edit self, id: PathId) {
  claim not @ribbons.has(id)
  claim @signs[id] == ((old @ribbons).get(id) else (old @signs)[id])
  claim keeps_other_posts(old self, self, id)

  before = @ribbons.swap_remove(id) else return
  @put_up(village.with_way(@signs, id, before))
}

// ## The warden

pub fn Board.repaint(edit self, id: PathId, way: Way) {
  claim @ribbons.has(id) or @signs[id] == way
  claim keeps_other_posts(old self, self, id)

  if not @ribbons.has(id) { @put_up(village.with_way(@signs, id, way)) }
}

// ## The rivals

// A rival can take down its own sign or put one on a bare post, unless the post has a ribbon.
pub fn Board.lets_alter(self, rival: Stall, id: PathId, way: Way) -> Bool {
  rival != @player
    and not @ribbons.has(id)
    and is_bare_or_own(rival, id, @signs[id])
    and is_bare_or_own(rival, id, way)
}

fn is_bare_or_own(stall: Stall, id: PathId, way: Way) -> Bool {
  sign = village.sign_on(id, way) else return true
  sign.from == stall
}

// All that a rival's turn may do. Whatever gives a rival a turn claims this too, since the claim on
// `consider` says nothing of the board's other methods.
pub spec fn is_lawful_turn(before: Board, after: Board, rival: Stall) -> Bool {
  identical(after, before)
    or (after.shares[rival] > before.shares[rival]
      and alters_only_its_own(before, after.signs, rival)
      and keeps_ribbons(before, after)
      and after.wind == before.wind
      and after.player == before.player)
}

// No post differs if the stall is the player's. Otherwise one that differs has no ribbon, had no
// other stall's sign, and doesn't get one.
pub spec fn alters_only_its_own(board: Board, signs: Signs, rival: Stall) -> Bool {
  every id: PathId {
    if signs[id] != board.signs[id] {
      rival != board.player
        and not board.ribbons.has(id)
        and (village.sign_on(id, board.signs[id])?.from else rival) == rival
        and (village.sign_on(id, signs[id])?.from else rival) == rival
    }
  }
}

pub fn Board.consider(edit self, rival: Stall, proposal: Signs) {
  claim is_lawful_turn(old self, self, rival)

  // A proposal is taken whole if it's fair and it pays, and otherwise not at all.
  spec pays = forecast.shares(proposal, old @wind)[rival] > (old @shares)[rival]
  claim if pays and alters_only_its_own(old self, proposal, rival) {
    @signs == proposal
  } else {
    identical(self, old self)
  }

  if not @is_fair(rival, proposal) { return }
  if forecast.shares(proposal, @wind)[rival] > @shares[rival] { @put_up(proposal) }
}

fn Board.is_fair(self, rival: Stall, proposal: Signs) -> Bool {
  for id in 0..path_count {
    if proposal[id] != @signs[id] and not @lets_alter(rival, id, proposal[id]) { return false }
  }

  true
}

fn Board.put_up(edit self, signs: Signs) {
  @shares = forecast.shares(signs, @wind)
  @signs = signs
}
