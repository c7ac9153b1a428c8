// The roll says who lives where on one day. A change turns one roll into the next.
import json { Json }
import time { Date }
import ./person { HouseholdId, Income, Person, PersonId }
import ./proofs/record_from_entries

pub data Roll {
  people: Map<PersonId, Person> = Map(),
  responsible: Map<HouseholdId, PersonId> = Map(),
}

pub Roll is Json

// A move is a single change, so there's no moment at which only half of it has happened.
pub type Change =
  | enter(id: PersonId, person: Person)  // A birth, or someone who is new to the registry.
  | move(id: PersonId, from: HouseholdId, to: HouseholdId)
  | income(id: PersonId, amount: Income)
  | responsible(id: PersonId, household: HouseholdId)
  | exit(id: PersonId, from: HouseholdId)  // A death, or a move out of the registry's area.

pub Change is Json

// Why a change can't be made to a roll.
pub type Misfit =
  | already_registered(home: HouseholdId)
  | not_registered
  | lives_elsewhere(home: HouseholdId)
  | too_young

// The person whom the change is about.
pub fn Change.subject(self) -> PersonId {
  match self {
    :enter(id, _) | :move(id, _, _) | :income(id, _) | :responsible(id, _) | :exit(id, _) => id
  }
}

// The households that the change names. A change of income names none, since it follows the person.
pub fn Change.households(self) -> List<HouseholdId> {
  match self {
    :enter(_, person) => [person.home]
    :move(_, from, to) => [from, to]
    :responsible(_, household) | :exit(_, household) => [household]
    :income(_, _) => []
  }
}

pub fn Roll.lives_in(self, id: PersonId, household: HouseholdId) -> Bool {
  @people.get(id) is some(person) and person.home == household
}

pub fn Roll.members(self, household: HouseholdId) -> Map<PersonId, Person> {
  claim every id: PersonId { result.has(id) == @lives_in(id, household) }
  claim every id, person in result { @people.get(id) == person }
  claim never panics
  claim terminates

  @people.filter((_, person) => person.home == household)
}

pub fn Roll.has_responsible(self, household: HouseholdId, day: Date) -> Bool {
  @responsible.get(household) is some(id)
    and @people.get(id) is some(person)
    and person.home == household
    and person.may_be_responsible(day)
}

// Whether every child lives with someone who answers for their household.
pub fn Roll.protects_children(self, day: Date) -> Bool {
  @people.all((_, person) => not person.is_child(day) or @has_responsible(person.home, day))
}

// The households that have children and nobody to answer for them.
pub fn Roll.unattended(self, day: Date) -> Set<HouseholdId> {
  claim result.is_empty() == @protects_children(day)

  var found = Set<HouseholdId>()
  for _, person in @people {
    invariant found.is_empty() == every id, seen in @people {
      _rest.has(id) or not seen.is_child(day) or @has_responsible(seen.home, day)
    }

    if person.is_child(day) and not @has_responsible(person.home, day) { found.add(person.home) }
  }

  found
}

pub fn Roll.misfit(self, change: Change, day: Date) -> Misfit? {
  claim (result is none) == record_from_entries.fits(@people.get(change.subject()), change, day)

  person = @people.get(change.subject()) else {
    return if change is :enter(_, _) { none } else { :not_registered }
  }

  match change {
    :enter(_, _) => :already_registered(person.home)
    :move(_, home, _) | :exit(_, home) | :responsible(_, home) if home != person.home =>
      :lives_elsewhere(person.home)
    :responsible(_, _) if not person.may_be_responsible(day) => :too_young
    else => none
  }
}

// Makes the change. One that doesn't fit does nothing.
pub fn Roll.apply(edit self, change: Change, day: Date) {
  spec fits = (old self).misfit(change, day) is none
  claim if not fits { identical(self, old self) }
  claim every id: PersonId {
    id == change.subject() or @people.get(id) == (old @people).get(id)
  }

  claim @people.get(change.subject())
    == record_from_entries.after((old @people).get(change.subject()), change)

  // Whoever moves keeps their income, and everything else but their home.
  claim if fits and change is :move(id, from, to) {
    (old @people).get(id) is some(was)
      and was.home == from
      and @people.get(id) == Person { ..was, home: to }
  }

  claim if fits and change is :income(id, amount) {
    (old @people).get(id) is some(was) and @people.get(id) == Person { ..was, income: amount }
  }

  // Nobody is entered a second time, which would take them out of a household that hadn't asked.
  claim if fits and change is :enter(id, person) {
    not (old @people).has(id) and @people.get(id) == person
  }

  claim if fits and change is :exit(id, _) { not @people.has(id) }
  claim if fits and change is :responsible(_, household) {
    @has_responsible(household, day) and @people == old @people
  }

  // Whoever answers for a household goes on doing so, until they leave it or another is named.
  claim every household: HouseholdId {
    spec was = (old @responsible).get(household)
    @responsible.get(household) == match change {
      :responsible(id, home) if fits and home == household => some(id)
      :move(id, from, _) | :exit(id, from) if fits and from == household and was == id => none
      else => was
    }
  }

  if @misfit(change, day) is not none { return }
  match change {
    :enter(id, person) => @people[id] = person
    :income(id, amount) => @people[id].income = amount
    :responsible(id, household) => @responsible[household] = id
    :move(id, from, to) => {
      @people[id].home = to
      step_down(edit @responsible, id, from)
    }
    :exit(id, from) => {
      @people.swap_remove(id)
      step_down(edit @responsible, id, from)
    }
  }
}

// Someone who leaves a household stops answering for it, even if they come back later.
fn step_down(edit responsible: Map<HouseholdId, PersonId>, id: PersonId, household: HouseholdId) {
  if responsible.get(household) == id { responsible.swap_remove(household) }
}
