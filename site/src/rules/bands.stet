// One set of income bands, and where a household stands among them.
import json { Json }
import time { Date }
import ./person { Income, Reais }

// A band takes incomes per person up to and including its limit.
pub data Band { name: Text, up_to: Income, is_eligible: Bool }
pub Band is Json

pub type BadBands = no_bands | unnamed | same_limit | gap_in_eligibility

// The limits rise, and the bands that get the transfer are the lowest ones. `from` is the day when
// the set starts, and is none for the office's first.
pub type Bands { pub readonly list: List<Band>, pub readonly from: Date? = none }
  // allow(slow-guard): An office has only a handful of bands.
  claim every high in 0..@list.size {
    every low in 0..high {
      @list[low].up_to < @list[high].up_to
        and (@list[low].is_eligible or not @list[high].is_eligible)
    }
  }

pub Bands is Json

// The bands may be given in any order.
pub fn Bands.of(bands: [Band], from: Date? = none) -> Bands {
  claim if succeeds { is_permutation(result.list, bands) and result.from == from }

  if bands.is_empty() { fail BadBands.no_bands }
  if bands.any(band => band.name.is_blank()) { fail BadBands.unnamed }

  list = bands.sorted_by(band => band.up_to)
  for high in 0..list.size {
    for low in 0..high {
      if list[low].up_to >= list[high].up_to { fail BadBands.same_limit }
      if list[high].is_eligible and not list[low].is_eligible { fail BadBands.gap_in_eligibility }
    }
  }

  Bands { list, from }
}

pub fn Bands.undated(self) -> Bands { Bands { ..self, from: none } }

pub fn Bands.has_started(self, day: Date) -> Bool {
  claim result == not (@from is some(start) and day < start)

  (@from else return true) <= day
}

pub fn Bands.starts_before(self, other: Bands) -> Bool {
  later = other.from else return false
  (@from else return true) < later
}

// The position of the band that an income falls in. It's `list.size` for one that's above them all.
pub fn Bands.rank(self, per_person: Reais) -> Size {
  claim result <= @list.size
  claim every at, band in @list { (at >= result) == (per_person <= band.up_to) }

  @list.find_where(band => per_person <= band.up_to) else @list.size
}

pub fn Bands.is_eligible(self, per_person: Reais) -> Bool {
  claim result == any band in @list { band.is_eligible and per_person <= band.up_to }

  @list.get(@rank(per_person)) is some(band) and band.is_eligible
}

pub proof fn being_poorer_never_costs_the_transfer(bands: Bands, less: Reais, more: Reais) {
  claim if less <= more and bands.is_eligible(more) { bands.is_eligible(less) }
}
