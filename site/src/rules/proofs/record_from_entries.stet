// For proofs: one person's way through a history, which depends on their own entries alone. A
// record is none while its person isn't in the registry.
import time { Date }
import ../history { Entry }
import ../person { HouseholdId, Person, PersonId }
import ../roll { Change }
import ./entry_order

pub spec fn own(entries: [Entry], id: PersonId) -> [Entry] {
  entries.filter(entry => entry.change.subject() == id)
}

// Whether a change can be made to its subject's record.
pub spec fn fits(record: Person?, change: Change, day: Date) -> Bool {
  match change {
    :enter(_, _) => record is none
    :income(_, _) => record is not none
    :move(_, home, _) | :exit(_, home) => record?.home == home
    :responsible(_, home) =>
      record is some(person) and person.home == home and person.may_be_responsible(day)
  }
}

// What a change makes of its subject's record.
pub spec fn after(record: Person?, change: Change) -> Person? {
  match (record, change) {
    (none, :enter(_, person)) => person
    (some(person), :move(_, from, to)) if person.home == from => Person { ..person, home: to }
    (some(person), :income(_, income)) => Person { ..person, income }
    (some(person), :exit(_, from)) if person.home == from => none
    else => record
  }
}

pub spec fn after_all(first: Person?, entries: [Entry]) -> Person? {
  last = entries.last() else return first
  after(after_all(first, entries[..entries.size - 1]), last.change)
}

// The household that a change brings its subject into.
pub spec fn arrival(change: Change) -> HouseholdId? {
  match change {
    :enter(_, person) => person.home
    :move(_, _, to) => to
    else => none
  }
}

pub spec fn is_within(record: Person?, homes: [HouseholdId]) -> Bool {
  if record is some(person) { homes.has(person.home) }
}

pub spec fn arrive_within(entries: [Entry], homes: [HouseholdId]) -> Bool {
  every entry in entries {
    if arrival(entry.change) is some(home) { homes.has(home) }
  }
}

// Nobody gets into a household but by starting or arriving there.
pub proof fn is_where_they_came(first: Person?, entries: [Entry]) {
  claim if after_all(first, entries) is some(person) {
    first?.home == person.home or any entry in entries { arrival(entry.change) == person.home }
  }

  if entries.size > 0 { is_where_they_came(first, entries[..entries.size - 1]) }
}

pub proof fn goes_on_from(first: Person?, early: [Entry], late: [Entry]) {
  claim after_all(first, early + late) == after_all(after_all(first, early), late)

  if late.size > 0 { goes_on_from(first, early, late[..late.size - 1]) }
}

// To the letter, which is more than `identity.matches` asks.
pub spec fn are_written_alike(one: Person, other: Person) -> Bool {
  one.name == other.name and one.born == other.born
}

// A record's name and birthday are those that it started or came with.
pub proof fn came_with_name(first: Person?, entries: [Entry], id: PersonId, day: Date) {
  claim if after_all(first, own(entry_order.until(entries, day), id)) is some(now) {
    (first is some(was) and are_written_alike(was, now)) or any entry in entries {
      entry.change is :enter(who, came) and who == id and are_written_alike(came, now)
    }
  }

  if entries.size > 0 { came_with_name(first, entries[..entries.size - 1], id, day) }
}

// A record's name and birthday are those that it had on an earlier day, or came with since.
pub proof fn keeps_name(first: Person?, entries: [Entry], id: PersonId, since: Date, day: Date) {
  require entry_order.is_by_date(entries) and since <= day
  claim if after_all(first, own(entry_order.until(entries, day), id)) is some(now) {
    (after_all(first, own(entry_order.until(entries, since), id)) is some(was)
        and are_written_alike(was, now))
      or any entry in entries {
        entry.date > since
          and entry.change is :enter(who, came)
          and who == id
          and are_written_alike(came, now)
      }
  }

  if entries.last() is some(last) and last.date > since {
    keeps_name(first, entries[..entries.size - 1], id, since, day)
  } else {
    entry_order.splits_at(entries, since, entries.size)
  }
}
