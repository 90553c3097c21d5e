// How the page puts things into words.
import ./advice { Source }
import ./circles { Circle }
import ./fair { Event }
import ./rivals { Move }
import ./stalls { name }
import ./village { PathId, Way }

pub fn signed(gain: Int) -> Text {
  if gain < 0 { "−{gain.abs().with_commas()}" } else { "+{gain.with_commas()}" }
}

// There are only twelve places, so the rule for 21st isn't needed.
pub fn ordinal(place: Int) -> Text {
  match place {
    1 => "1st"
    2 => "2nd"
    3 => "3rd"
    else => "{place}th"
  }
}

pub fn post(id: PathId) -> Text {
  path = village.path(id)
  "Signpost between {name(path.start)} and {name(path.end)}"
}

pub fn way(id: PathId, pointing: Way) -> Text {
  sign = village.sign_on(id, pointing) else return "No sign"
  "{name(sign.from)} → {name(sign.to)}"
}

pub fn sources(all: [Source]) -> Text {
  all.map(source => "{source.tickets.with_commas()} from {origin(source)}").join(", ")
}

fn origin(source: Source) -> Str { name(source.from else return "the wind") }

pub fn clock(seconds: Int) -> Text { "{seconds / 60}:{(seconds % 60).zero_pad(2)}" }

pub fn event(what: Event) -> Text {
  match what {
    :moved(move) => "{name(move.rival)} {change_of_signs(move)} ({signed(move.gain)})."
    :circle_closed(members) => "{listed(members)} close a circle. Only the wind gets out."
    :won(winner) => "The bell! {name(winner)} holds the golden ticket."
    :repainted => "The warden repaints the signs for a new raffle."
    :drawing_put_back => "The warden puts the drawing back."
  }
}

fn change_of_signs(move: Move) -> Text {
  match (move.taken_down, move.put_up) {
    (some(down), some(up)) => "points to {name(up.neighbor)} instead of {name(down.neighbor)}"
    (some(down), none) => "takes down its sign to {name(down.neighbor)}"
    (none, some(up)) => "puts up a sign to {name(up.neighbor)}"
    (none, none) => panic("a move that gains has altered a sign")
  }
}

// A circle has at least three members.
fn listed(members: Circle) -> Text {
  names = members.map(member => Text(name(member)))
  "{names[..names.size - 1].join(", ")} and {names[names.size - 1]}"
}
