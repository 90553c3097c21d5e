// All that the player has in hand: a fair, and the drawing board if it's out. Each control goes to
// whichever of them is showing.
import ./address { Opening }
import ./board { Board }
import ./crowd { Crowd }
import ./easel { Easel }
import ./fair { Fair }
import ./village { PathId, Stall, Way, Wind }

pub table Pace | label: Str | speed: F64 {
  paused       | "Pause"    | 0.0
  stroll       | "Stroll"   | 1.0
  hurry        | "Hurry"    | 5.0
}

// `opening` is how the fair began.
pub type Session {
  pub readonly opening: Opening,
  pub readonly fair: Fair,
  pub readonly easel: Easel? = none,
  fair_pace: Pace = :stroll,
  easel_pace: Pace = :stroll,
}
  // Nothing that's done on the drawing board alters the fair that was set aside.
  claim every pub method except [open_drawing] {
    if old @easel is not none { identical(@fair, old @fair) and @fair_pace == old @fair_pace }
  }
  // Play never alters a fair's link.
  claim every pub method except [open_drawing] { @opening == old @opening }

// This is the only way that a fair is opened, whether from an address or from the drawing board.
pub fn Session.new(opening: Opening) -> Session { Session { opening, fair: opening.fair() } }

// ## What's showing

pub fn Session.is_drawing(self) -> Bool { @easel is not none }

pub fn Session.board(self) -> read Board {
  if @easel is some(easel) { easel.board } else { @fair.board }
}

pub fn Session.crowd(self) -> read Crowd {
  if @easel is some(easel) { easel.crowd } else { @fair.crowd }
}

pub fn Session.steps(self) -> Size { @easel?.steps else @fair.steps }

pub fn Session.are_rivals_resting(self) -> Bool {
  @easel?.are_rivals_resting else @fair.are_rivals_resting
}

pub fn Session.pace(self) -> Pace {
  if @is_drawing() { @easel_pace } else { @fair_pace }
}

// ## Controls that work on both

pub fn Session.step(edit self) {
  claim if @board().wind == 100 { @crowd().are_all_leavers_blown() }

  if edit @easel is some(easel) { easel.step() } else { @fair.step() }
}

pub fn Session.set_pace(edit self, pace: Pace) {
  if @is_drawing() { @easel_pace = pace } else { @fair_pace = pace }
}

pub fn Session.set_wind(edit self, wind: Wind) {
  // It alters no sign, ribbon or entry, and moves no ticket.
  claim @board().wind == wind and @board().signs == (old self).board().signs
  claim identical(@board().ribbons, (old self).board().ribbons) and @fair.entry == (old @fair).entry
  claim identical(@crowd(), (old self).crowd())

  if edit @easel is some(easel) { easel.set_wind(wind) } else { @fair.board.set_wind(wind) }
}

pub fn Session.choose(edit self, stall: Stall) {
  if edit @easel is some(easel) { easel.choose(stall) } else { @fair.board.choose(stall) }
}

pub fn Session.set_gust(edit self, gust: Stall?) {
  if edit @easel is some(easel) { easel.gust = gust } else { @fair.gust = gust }
}

pub fn Session.rest_rivals(edit self, should_rest: Bool) {
  if edit @easel is some(easel) {
    easel.are_rivals_resting = should_rest
  } else {
    @fair.are_rivals_resting = should_rest
  }
}

// In a fair, this takes a ribbon.
pub fn Session.point(edit self, id: PathId, way: Way) {
  if edit @easel is some(easel) { easel.point(id, way) } else { @fair.board.tie(id, way) }
}

// ## Controls that only one of them has

pub fn Session.untie(edit self, id: PathId) {
  if not @is_drawing() { @fair.board.untie(id) }
}

pub fn Session.clear_signs(edit self) {
  claim identical(@fair, old @fair)

  if edit @easel is some(easel) { easel.clear_signs() }
}

pub fn Session.undo(edit self) {
  claim identical(@fair, old @fair)

  if edit @easel is some(easel) { easel.undo() }
}

pub fn Session.tip_all(edit self) {
  claim identical(@fair, old @fair)

  if edit @easel is some(easel) { easel.tip_all() }
}

// ## Going from one to the other

pub fn Session.draw(edit self) {
  claim identical(@fair, old @fair) and @fair_pace == old @fair_pace
  claim @is_drawing() and @pace() == old @pace()

  if not @is_drawing() { (@easel, @easel_pace) = (Easel(@fair), @fair_pace) }
}

pub fn Session.cancel(edit self) {
  claim not @is_drawing()

  @easel = none
}

pub fn Session.open_drawing(edit self) {
  // The author gets just what anyone gets who visits the link.
  claim if old @easel is some(easel) {
    identical(self, Session(:drawn(easel.drawing())))
  } else {
    identical(self, old self)
  }

  if @easel?.drawing() is some(drawing) { self = Session(:drawn(drawing)) }
}
