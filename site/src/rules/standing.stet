// A household's standing is its size, its income and its band on one day.
import time { Date }
import ./bands { Bands }
import ./person { HouseholdId, Person, PersonId, Reais }
import ./roll { Roll }
import ./proofs/part_suffices

pub data Standing {
  size: Size,
  total: Reais,
  per_person: Reais,
  rank: Size,
  is_eligible: Bool,
  band: Text?,         // Its name, which is none above the bands.
  from: Date? = none,  // The start of the set that it was judged under.
}

// How a household's standing differs between two rolls, or under two sets.
pub type Shift = gains | loses | changes_band | stays

// Rounding up to the centavo means that the figure on the screen is within a limit just when the
// exact share is.
fn share(total: Reais, size: Size) -> Reais {
  require size >= 1
  claim every limit: Reais { (result <= limit) == (total.units <= limit.units * size) }

  Reais.units(total.units.ceil_div(size))
}

// It's none for a household that has nobody in it.
pub fn of(roll: Roll, household: HouseholdId, bands: Bands) -> Standing? {
  spec members = roll.people.values().filter(person => person.home == household)
  claim (result is none) == members.is_empty()
  claim if result is some(standing) {
    standing.size == members.size and standing.total.units == members.sum(it => it.income.units)
  }

  claim if result is some(standing) {
    standing.is_eligible == any band in bands.list {
      band.is_eligible and standing.total.units <= band.up_to.units * standing.size
    }
  }

  // The share is the exact one rounded up, and the band is the first whose limit it's within.
  claim if result is some(standing) {
    (standing.per_person.units - 1) * standing.size < standing.total.units
      and standing.total.units <= standing.per_person.units * standing.size
      and standing.rank <= bands.list.size
      and standing.band == bands.list.get(standing.rank)?.name
      and standing.from == bands.from
      and every at, band in bands.list {
        (at >= standing.rank) == (standing.total.units <= band.up_to.units * standing.size)
      }
  }

  among(living_in(household, roll.people.values()), bands)
}

// Neither the rest of the roll nor its order makes any difference.
pub proof fn depends_on_members_alone(
  one: Roll,
  other: Roll,
  household: HouseholdId,
  bands: Bands,
) {
  require every id: PersonId {
    part_suffices.as_member(one.people.get(id), household)
      == part_suffices.as_member(other.people.get(id), household)
  }

  claim if of(one, household, bands) returns first and of(other, household, bands) returns second {
    first == second
  }

  spec mine = one.members(household)
  spec theirs = other.members(household)
  prove mine == theirs
  permutation_of_equal_maps(mine, theirs)
  prove mine.values() == one.people.values().filter(it => it.home == household)
  prove theirs.values() == other.people.values().filter(it => it.home == household)
  permutation_sum(mine.values(), theirs.values(), it => it.income.units)
}

// The standing of every household that has anyone in it, in one pass over the roll.
pub fn of_all(roll: Roll, bands: Bands) -> Map<HouseholdId, Standing> {
  claim every household: HouseholdId { result.get(household) == of(roll, household, bands) }
  claim every household: HouseholdId { of(roll, household, bands) returns _ }

  var standings = Map<HouseholdId, Standing>()
  grouped = by_household(roll.people.values())
  for household, people in grouped {
    invariant every other: HouseholdId {
      standings.get(other)
        == if _rest.has(other) { none } else { among(grouped.get(other) else [], bands) }
    }

    if among(people, bands) is some(standing) { standings[household] = standing }
  }

  prove every household: HouseholdId { among(grouped.get(household) else [], bands) returns _ }
  prove every household: HouseholdId {
    among(living_in(household, roll.people.values()), bands) returns _
  }

  standings
}

fn by_household(people: [Person]) -> Map<HouseholdId, List<Person>> {
  claim every household: HouseholdId {
    (result.get(household) else []) == living_in(household, people)
  }

  var grouped = Map<HouseholdId, List<Person>>()
  for at, person in people {
    invariant every household: HouseholdId {
      (grouped.get(household) else []) == living_in(household, people[..at])
    }

    grouped.get_or_insert(person.home, []).push(person)
  }

  grouped
}

fn living_in(household: HouseholdId, people: [Person]) -> List<Person> {
  people.filter(person => person.home == household)
}

fn among(people: [Person], bands: Bands) -> Standing? {
  if people.is_empty() { return none }
  total = Reais.units(people.sum(person => person.income.units))
  judge(people.size, total, share(total, people.size), bands)
}

fn judge(size: Size, total: Reais, per_person: Reais, bands: Bands) -> Standing {
  rank = bands.rank(per_person)
  Standing {
    size,
    total,
    per_person,
    rank,
    is_eligible: bands.is_eligible(per_person),
    band: bands.list.get(rank)?.name,
    from: bands.from,
  }
}

// The same people and income, under another set.
pub fn Standing.under(self, bands: Bands) -> Standing { judge(@size, @total, @per_person, bands) }

pub proof fn under_is_judging_afresh(roll: Roll, household: HouseholdId, one: Bands, other: Bands) {
  claim if of(roll, household, one) returns some(it) and of(roll, household, other) returns afresh {
    afresh == it.under(other)
  }
}

// Within a set, two bands may share a name. Between sets, the name is all there is to go by.
fn is_same_band(before: Standing?, after: Standing?) -> Bool {
  (some(was), some(now)) = (before, after) else return before is none and after is none
  if was.from == now.from { was.rank == now.rank } else { was.band == now.band }
}

pub fn shift(before: Standing?, after: Standing?) -> Shift {
  spec was_paid = before is some(standing) and standing.is_eligible
  spec is_paid = after is some(standing) and standing.is_eligible
  claim (result == :gains) == (is_paid and not was_paid)
  claim (result == :loses) == (was_paid and not is_paid)
  claim (result == :stays)
    == (was_paid == is_paid and match (before, after) {
      (some(was), some(now)) if was.from != now.from => was.band == now.band
      else => before?.rank == after?.rank
    })

  match (before?.is_eligible else false, after?.is_eligible else false) {
    (false, true) => :gains
    (true, false) => :loses
    else => if is_same_band(before, after) { :stays } else { :changes_band }
  }
}
