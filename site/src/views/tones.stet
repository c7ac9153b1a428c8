// Each band has one color wherever it's drawn: green if it gets the transfer and sand if it
// doesn't, deeper for the poorer bands. The classes are in style.css.
import ../desk

pub fn class(rank: Size?) -> Literal {
  at = rank else return "tone-none"
  eligible = desk.office.bands.list.count(band => band.is_eligible)
  if at < eligible {
    match eligible - at {
      1 => "tone-green-1"
      2 => "tone-green-2"
      else => "tone-green-3"
    }
  } else {
    match desk.office.bands.list.size - at {
      0 => "tone-sand-1"
      1 => "tone-sand-2"
      else => "tone-sand-3"
    }
  }
}
