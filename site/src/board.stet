// The signs as they stand, and who may alter them. Other modules can only change a Board through
// these methods, so the rules here hold whatever they do.
import ./forecast
import ./village { Amounts, PathId, Signs, Stall, Way, Wind, path_count }

pub const ribbon_count = 5

// Each of the player's signs has a ribbon on it. `ribbons` remembers which way the post pointed
// before, so that untying one can put it back.
pub type Board {
  pub readonly signs: Signs,
  pub readonly ribbons: Map<PathId, Way>,
  pub readonly player: Stall,
  pub readonly wind: Wind,
  pub readonly shares: Amounts,
}
  claim @ribbons.size <= ribbon_count
  // The rings are never out of date, and they add up to all the tickets.
  claim @shares == forecast.shares(@signs, @wind)
  claim @shares.sum() == village.ticket_count

pub fn Board.new(signs: Signs, player: Stall, wind: Wind) -> Board {
  Board { signs, ribbons: Map(), player, wind, shares: forecast.shares(signs, wind) }
}

pub fn Board.set_wind(edit self, wind: Wind) {
  @shares = forecast.shares(@signs, wind)
  @wind = wind
}

pub fn Board.choose(edit self, stall: Stall) { @player = stall }

// 1 is first place, and stalls that tie share a place.
pub fn Board.place_of(self, stall: Stall) -> Int {
  1 + @shares.count(share => share > @shares[stall])
}

// What the shares would be if one post pointed this way.
pub fn Board.shares_if(self, id: PathId, way: Way) -> Amounts {
  forecast.shares(village.with_way(@signs, id, way), @wind)
}

// ## The player

pub fn Board.can_tie(self, id: PathId) -> Bool { @ribbons.has(id) or @ribbons.size < ribbon_count }

// Points a post this way and ties a ribbon on it, if there's one to spare.
pub fn Board.tie(edit self, id: PathId, way: Way) {
  claim if old @can_tie(id) {
    @signs[id] == way and @ribbons.has(id)
  } else {
    identical(self, old self)
  }

  claim if old @can_tie(id) {
    @ribbons.get(id) == ((old @ribbons).get(id) else (old @signs)[id])
  }

  claim every other: PathId { other == id or @signs[other] == (old @signs)[other] }

  if not @can_tie(id) { return }
  if not @ribbons.has(id) { @ribbons[id] = @signs[id] }
  @put_up(village.with_way(@signs, id, way))
}

// Takes a ribbon back, and leaves its post as it was before.
pub fn Board.untie(edit self, id: PathId) {
  claim not @ribbons.has(id)
  claim @signs[id] == ((old @ribbons).get(id) else (old @signs)[id])
  claim every other: PathId { other == id or @signs[other] == (old @signs)[other] }

  before = @ribbons.swap_remove(id) else return
  @put_up(village.with_way(@signs, id, before))
}

// ## The warden

pub fn Board.repaint(edit self, id: PathId, way: Way) {
  claim identical(@ribbons, old @ribbons)
  claim every tied, _ in @ribbons { @signs[tied] == (old @signs)[tied] }

  if not @ribbons.has(id) { @put_up(village.with_way(@signs, id, way)) }
}

// ## The rivals

// A rival can take down its own sign or put one on a bare post, unless the post has a ribbon.
pub fn Board.lets_alter(self, rival: Stall, id: PathId, way: Way) -> Bool {
  rival != @player
    and not @ribbons.has(id)
    and is_bare_or_own(rival, id, @signs[id])
    and is_bare_or_own(rival, id, way)
}

fn is_bare_or_own(stall: Stall, id: PathId, way: Way) -> Bool {
  sign = village.sign_on(id, way) else return true
  sign.from == stall
}

// This is the only way for a rival to alter the signs.
pub fn Board.consider(edit self, rival: Stall, proposal: Signs) {
  // A rival alters a sign only when the calculation says that its own share will rise.
  claim identical(self, old self) or @shares[rival] > (old @shares)[rival]

  // It never touches a ribbon or another stall's sign, and nobody plays the player's stall for
  // them.
  claim identical(@ribbons, old @ribbons)
  claim every tied, _ in @ribbons { @signs[tied] == (old @signs)[tied] }
  claim every id: PathId {
    if village.sign_on(id, (old @signs)[id]) is some(sign) and sign.from != rival {
      @signs[id] == (old @signs)[id]
    }
  }

  claim if rival == @player { @signs == old @signs }

  // A fair proposal that pays is always taken.
  spec pays = forecast.shares(proposal, old @wind)[rival] > (old @shares)[rival]
  claim if old @is_fair(rival, proposal) and pays { @signs == proposal }

  if not @is_fair(rival, proposal) { return }
  if forecast.shares(proposal, @wind)[rival] > @shares[rival] { @put_up(proposal) }
}

fn Board.is_fair(self, rival: Stall, proposal: Signs) -> Bool {
  for id in 0..path_count {
    if proposal[id] != @signs[id] and not @lets_alter(rival, id, proposal[id]) { return false }
  }

  true
}

fn Board.put_up(edit self, signs: Signs) {
  @shares = forecast.shares(signs, @wind)
  @signs = signs
}
