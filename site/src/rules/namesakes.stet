// Finds one person under two codes. A namesake has another's name and birthday, and may be that
// same person. But two people can share both, so it's for a clerk to tell them apart.
import time { Date }
import ./history { Entry, History }
import ./identity
import ./person { HouseholdId, Person, PersonId }
import ./roll { Roll }
import ./proofs/entry_order
import ./proofs/record_from_entries

pub data Namesake { key id: PersonId, home: HouseholdId }

// On the entry's day or a later one, this code belongs to a namesake of the person it brings.
pub spec fn meets(entry: Entry, id: PersonId, history: History) -> Bool {
  entry.change is :enter(own, person) and id != own and any day: Date {
    day >= entry.date and history.record(id, day) is some(other) and identity.matches(person, other)
  }
}

// The namesakes of the person that an entry brings, who are in the history on its day or later.
pub fn of(entry: Entry, history: History) -> List<Namesake> {
  claim every id: PersonId {
    if entry_order.is_by_date(history.entries) and meets(entry, id, history) {
      any namesake in result { namesake.id == id }
    }
  }

  :enter(own, person) = entry.change else return []
  if not is_ever_shared(own, person, history) { return [] }
  var found = history.on(entry.date).people.filter((_, other) => identity.matches(person, other))
  for at, later in history.entries {
    invariant every id: PersonId {
      if history.record(id, entry.date) is some(other) and identity.matches(person, other) {
        found.has(id)
      }
    }

    invariant every seen in history.entries[..at] {
      if seen.date > entry.date
          and seen.change is :enter(id, other)
          and identity.matches(person, other) {
        found.has(id)
      }
    }

    if later.date > entry.date
        and later.change is :enter(id, other)
        and identity.matches(person, other) {
      _ = found.get_or_insert(id, other)
    }
  }

  prove every id: PersonId {
    every day: Date {
      if entry_order.is_by_date(history.entries)
          and day >= entry.date
          and history.record(id, day) is some(other)
          and identity.matches(person, other) {
        found.has(id)
      }
    }
  } by {
    record_from_entries.keeps_name(
      history.start.people.get(id),
      history.entries,
      id,
      entry.date,
      day,
    )
  }

  found.filter((id, _) => id != own).map((id, other) => Namesake { id, home: other.home })
}

// At the end of the entry's day, this code belongs to a namesake of the person it brings.
pub spec fn finds_there(entry: Entry, id: PersonId, history: History) -> Bool {
  entry.change is :enter(own, person)
    and id != own
    and history.record(id, entry.date) is some(other)
    and identity.matches(person, other)
}

// The namesakes of the person that an entry brings, who are there on its day in `now` but not in
// `was`. Two people who ever meet are both there on the day that the later one comes.
pub fn newly_met(entry: Entry, was: History, now: History) -> List<Namesake> {
  claim every id: PersonId {
    (any namesake in result { namesake.id == id })
      == (finds_there(entry, id, now) and not finds_there(entry, id, was))
  }

  :enter(own, person) = entry.change else return []
  if not is_ever_shared(own, person, now) { return [] }
  before = was.on(entry.date).people
  var found = List<Namesake>()
  present = now.on(entry.date).people
  for id, other in present {
    invariant every who: PersonId {
      (any namesake in found { namesake.id == who })
        == (not _rest.has(who)
          and finds_there(entry, who, now)
          and not finds_there(entry, who, was))
    }

    if id != own
        and identity.matches(person, other)
        and not (before.get(id) is some(known) and identity.matches(person, known)) {
      found.push(Namesake { id, home: other.home })
    }
  }

  found
}

// Whether any other code ever has this name and birthday. It's far quicker than replaying a
// history, and the answer is nearly always no.
fn is_ever_shared(own: PersonId, person: Person, history: History) -> Bool {
  claim every id: PersonId {
    every day: Date {
      if id != own and history.record(id, day) is some(other) and identity.matches(person, other) {
        result
      }
    }
  }

  is_shared = history.start.people.any((id, other) => identity.matches(person, other) and id != own)
    or history.entries.any(
      it => it.change is :enter(id, other) and identity.matches(person, other) and id != own
    )
  prove every id: PersonId {
    every day: Date {
      if id != own and history.record(id, day) is some(other) and identity.matches(person, other) {
        is_shared
      }
    }
  } by {
    record_from_entries.came_with_name(history.start.people.get(id), history.entries, id, day)
  }

  is_shared
}

// Pairs each person in a roll with their first namesake before them, if they have one.
pub fn within(roll: Roll) -> List<(PersonId, PersonId)> {
  var pairs = List<(PersonId, PersonId)>(), firsts = Map<(Date, Text), PersonId>()
  for id, person in roll.people {
    first = copy firsts.get_or_insert((person.born, identity.plain_name(person.name)), id)
    if first != id { pairs.push((first, id)) }
  }

  pairs
}
