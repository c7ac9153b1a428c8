// Finds people who may be in the registry twice, under two codes. Two people can share a name and a
// birthday, so it's for a clerk to tell them apart.
import text_search
import time { Date }
import ./history { Entry, History, record_after }
import ./person { HouseholdId, Person, PersonId }
import ./roll { Roll }
import ./proofs/entry_order
import ./proofs/record_from_entries

pub data Double { key id: PersonId, home: HouseholdId }

// On the entry's day or a later one, this code is someone else's who looks like the person it
// brings.
pub spec fn meets(entry: Entry, id: PersonId, history: History) -> Bool {
  entry.change is :enter(own, person) and id != own and any day: Date {
    day >= entry.date and history.record(id, day) is some(other) and look_alike(person, other)
  }
}

// Those who look like the person that an entry brings, and are in the history on its day or later.
pub fn of(entry: Entry, history: History) -> List<Double> {
  claim every id: PersonId {
    if entry_order.is_by_date(history.entries) and meets(entry, id, history) {
      any double in result { double.id == id }
    }
  }

  :enter(own, person) = entry.change else return []
  if not is_ever_shared(own, person, history) { return [] }
  var found = history.on(entry.date).people.filter((_, other) => look_alike(person, other))
  for at, later in history.entries {
    invariant every id: PersonId {
      if history.record(id, entry.date) is some(other) and look_alike(person, other) {
        found.has(id)
      }
    }

    invariant every seen in history.entries[..at] {
      if seen.date > entry.date and seen.change is :enter(id, other) and look_alike(person, other) {
        found.has(id)
      }
    }

    if later.date > entry.date and later.change is :enter(id, other) and look_alike(person, other) {
      _ = found.get_or_insert(id, other)
    }
  }

  prove every id: PersonId {
    every day: Date {
      if entry_order.is_by_date(history.entries)
          and day >= entry.date
          and history.record(id, day) is some(other)
          and look_alike(person, other) {
        found.has(id)
      }
    }
  } by {
    record_from_entries.keeps_name(
      history.start.people.get(id),
      history.entries,
      id,
      entry.date,
      day,
    )
  }

  found.filter((id, _) => id != own).map((id, other) => Double { id, home: other.home })
}

// At the end of the entry's day, this code is someone else's who looks like the person it brings.
pub spec fn finds_there(entry: Entry, id: PersonId, history: History) -> Bool {
  entry.change is :enter(own, person)
    and id != own
    and history.record(id, entry.date) is some(other)
    and look_alike(person, other)
}

// Those who look like the person that an entry brings, and are there on its day in `now` but not in
// `was`. Two people who ever meet are both there on the day that the later one comes.
pub fn newly_met(entry: Entry, was: History, now: History) -> List<Double> {
  claim every id: PersonId {
    (any double in result { double.id == id })
      == (finds_there(entry, id, now) and not finds_there(entry, id, was))
  }

  :enter(own, person) = entry.change else return []
  if not is_ever_shared(own, person, now) { return [] }
  before = was.on(entry.date).people
  var found = List<Double>()
  present = now.on(entry.date).people
  for id, other in present {
    invariant every who: PersonId {
      (any double in found { double.id == who })
        == (not _rest.has(who)
          and finds_there(entry, who, now)
          and not finds_there(entry, who, was))
    }

    if id != own
        and look_alike(person, other)
        and not (before.get(id) is some(known) and look_alike(person, known)) {
      found.push(Double { id, home: other.home })
    }
  }

  found
}

// Who has an entry's code just before it takes effect.
spec fn falls_on(entry: Entry, history: History) -> Person? {
  at = try history.entries.find(entry)
  record_after(history.start, history.entries[..at], entry.change.subject())
}

// A code may be given to someone else once its person has left. So an entry may fall on another
// person in `now` than in `was`.
pub spec fn passes_on(entry: Entry, was: History, now: History) -> Bool {
  falls_on(entry, was) is some(own)
    and falls_on(entry, now) is some(other)
    and not look_alike(own, other)
}

pub spec fn falls_alike(entry: Entry, was: History, now: History) -> Bool {
  falls_on(entry, was) is some(own)
    and falls_on(entry, now) is some(other)
    and look_alike(own, other)
}

// The entries that pass on, each with the person whom it would fall on.
pub fn misdirected(was: History, now: History) -> Map<Entry, Person> {
  claim every entry: Entry { result.has(entry) == passes_on(entry, was, now) }
  claim every entry, onto in result { falls_on(entry, now) == onto }
  claim result.is_empty() == every entry in was.entries { not passes_on(entry, was, now) }

  meant = subjects(was)
  subjects(now)
    .filter((entry, person) => meant.get(entry) is some(own) and not look_alike(own, person))
}

// Whom each entry falls on.
pub fn subjects(history: History) -> Map<Entry, Person> {
  claim every entry: Entry { result.get(entry) == falls_on(entry, history) }

  var found = Map<Entry, Person>(), seen = Set<Entry>(), roll = copy history.start
  for at, entry in history.entries {
    invariant every id: PersonId {
      roll.people.get(id) == record_after(history.start, history.entries[..at], id)
    }

    invariant every done: Entry {
      seen.has(done) == history.entries[..at].has(done)
        and found.get(done) == if seen.has(done) { falls_on(done, history) } else { none }
    }

    if seen.add(entry) and roll.people.get(entry.change.subject()) is some(person) {
      found[entry] = person
    }

    roll.apply(entry.change, entry.date)
  }

  found
}

// Whether any other code ever has this name and birthday. It's far quicker than replaying a
// history, and the answer is nearly always no.
fn is_ever_shared(own: PersonId, person: Person, history: History) -> Bool {
  claim every id: PersonId {
    every day: Date {
      if id != own and history.record(id, day) is some(other) and look_alike(person, other) {
        result
      }
    }
  }

  is_shared = history.start.people.any((id, other) => look_alike(person, other) and id != own)
    or history.entries.any(
      it => it.change is :enter(id, other) and look_alike(person, other) and id != own
    )
  prove every id: PersonId {
    every day: Date {
      if id != own and history.record(id, day) is some(other) and look_alike(person, other) {
        is_shared
      }
    }
  } by {
    record_from_entries.came_with_name(history.start.people.get(id), history.entries, id, day)
  }

  is_shared
}

// Pairs each person in a roll with the first one before them who looks alike, if there is one.
pub fn within(roll: Roll) -> List<(PersonId, PersonId)> {
  var pairs = List<(PersonId, PersonId)>(), firsts = Map<(Date, Text), PersonId>()
  for id, person in roll.people {
    first = copy firsts.get_or_insert((person.born, plain_name(person.name)), id)
    if first != id { pairs.push((first, id)) }
  }

  pairs
}

pub fn look_alike(one: Person, other: Person) -> Bool {
  one.born == other.born and plain_name(one.name) == plain_name(other.name)
}

// Two households may not agree on a name's capitals, accents and spaces.
fn plain_name(name: Str) -> Text {
  var plain = ""
  for letter in text_search.fold(name).chars {
    if not letter.is_space() { plain.push_char(letter) }
  }

  plain
}
