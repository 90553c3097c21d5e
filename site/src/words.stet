// How the page puts things into words.
import ./stalls { name }
import ./village { PathId, Way }

pub fn signed(gain: Int) -> Text {
  if gain < 0 { "−{gain.abs().with_commas()}" } else { "+{gain.with_commas()}" }
}

// There are only twelve places, so the rule for 21st isn't needed.
pub fn ordinal(place: Int) -> Text {
  match place {
    1 => "1st"
    2 => "2nd"
    3 => "3rd"
    else => "{place}th"
  }
}

pub fn post(id: PathId) -> Text {
  path = village.path(id)
  "Signpost between {name(path.start)} and {name(path.end)}"
}

pub fn way(id: PathId, pointing: Way) -> Text {
  sign = village.sign_on(id, pointing) else return "No sign"
  "{name(sign.from)} → {name(sign.to)}"
}
