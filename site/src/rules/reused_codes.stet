// Finds two people under one code. A code may be given to someone else once its person has left, so
// adding or removing earlier entries can make an approved change fall on another person.
import ./history { Entry, History, record_after }
import ./identity
import ./person { Person, PersonId }

// Who has an entry's code just before it takes effect.
spec fn falls_on(entry: Entry, history: History) -> Person? {
  at = try history.entries.find(entry)
  record_after(history.start, history.entries[..at], entry.change.subject())
}

// The entry falls on another person in `now` than in `was`.
pub spec fn passes_on(entry: Entry, was: History, now: History) -> Bool {
  falls_on(entry, was) is some(own)
    and falls_on(entry, now) is some(other)
    and not identity.matches(own, other)
}

pub spec fn falls_on_same_person(entry: Entry, was: History, now: History) -> Bool {
  falls_on(entry, was) is some(own)
    and falls_on(entry, now) is some(other)
    and identity.matches(own, other)
}

// The entries that pass on, each with the person whom it would fall on.
pub fn misdirected(was: History, now: History) -> Map<Entry, Person> {
  claim every entry: Entry { result.has(entry) == passes_on(entry, was, now) }
  claim every entry, onto in result { falls_on(entry, now) == onto }
  claim result.is_empty() == every entry in was.entries { not passes_on(entry, was, now) }

  meant = subjects(was)
  subjects(now)
    .filter((entry, person) => meant.get(entry) is some(own) and not identity.matches(own, person))
}

// Whom each entry falls on.
pub fn subjects(history: History) -> Map<Entry, Person> {
  claim every entry: Entry { result.get(entry) == falls_on(entry, history) }

  holders = holders_in(history)
  var found = Map<Entry, Person>(), seen = Set<Entry>()
  for at, entry in history.entries {
    invariant every done: Entry {
      seen.has(done) == history.entries[..at].has(done)
        and found.get(done) == if seen.has(done) { falls_on(done, history) } else { none }
    }

    if seen.add(entry) and holders[at] is some(person) { found[entry] = person }
  }

  found
}

// For each of a history's entries in turn, who holds its code just before it takes effect.
pub fn holders_in(history: History) -> List<Person?> {
  claim result.size == history.entries.size and are_holders(result, history)

  var holders = List<Person?>(), roll = copy history.start
  for at, entry in history.entries {
    invariant every id: PersonId {
      roll.people.get(id) == record_after(history.start, history.entries[..at], id)
    }

    holders.push(roll.people.get(entry.change.subject()))
    roll.apply(entry.change, entry.date)
  }

  holders
}

spec fn are_holders(holders: [Person?], history: History) -> Bool {
  every at, holder in holders {
    history.entries.get(at) is some(entry)
      and holder == record_after(history.start, history.entries[..at], entry.change.subject())
  }
}
