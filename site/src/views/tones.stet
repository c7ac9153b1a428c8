// Each band has one color wherever it's drawn: green if it gets the transfer and sand if it
// doesn't, deeper for the poorer bands. The classes are in style.css.
import ../desk
import ../rules/bands { Bands }
import ../rules/standing { Standing }

pub fn class(standing: Standing?) -> Literal {
  it = standing else return "tone-none"
  class_at(it.rank, desk.office.bands.starting(it.from) else panic("it was judged under that set"))
}

pub fn class_at(at: Size, bands: Bands) -> Literal {
  eligible = bands.list.count(band => band.is_eligible)
  if at < eligible {
    match eligible - at {
      1 => "tone-green-1"
      2 => "tone-green-2"
      else => "tone-green-3"
    }
  } else {
    match bands.list.size - at {
      0 => "tone-sand-1"
      1 => "tone-sand-2"
      else => "tone-sand-3"
    }
  }
}
