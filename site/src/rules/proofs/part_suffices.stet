// For proofs: why a part of the history is enough to show what a bundle does to every household.
import time { Date }
import ../history { Entry, History, follows_from, record_after }
import ../person { HouseholdId, Person, PersonId }
import ./entry_order
import ./record_from_entries

pub spec fn as_member(record: Person?, household: HouseholdId) -> Person? {
  if record?.home == household { record } else { none }
}

// The household has the same people in both histories, with the same incomes, on every day.
pub spec fn agree(one: History, other: History, household: HouseholdId) -> Bool {
  every id: PersonId {
    every day: Date {
      as_member(one.record(id, day), household) == as_member(other.record(id, day), household)
    }
  }
}

// `part` has all that `whole` has about these people, and nothing about anyone else.
pub spec fn is_part(part: History, whole: History, people: Set<PersonId>) -> Bool {
  part.entries == whole.entries.filter(entry => people.has(entry.change.subject()))
    and every id: PersonId {
      part.start.people.get(id) == if people.has(id) { whole.start.people.get(id) } else { none }
    }
}

// `longer` is `history` with more entries.
pub spec fn extends(longer: History, history: History, more: [Entry]) -> Bool {
  longer.entries == entry_order.merged(history.entries, more)
    and identical(longer.start, history.start)
}

proof fn is_kept_whole(entries: [Entry], people: Set<PersonId>, id: PersonId, day: Date) {
  claim record_from_entries.own(
    entry_order.until(entries.filter(it => people.has(it.change.subject())), day),
    id,
  )
    == if people.has(id) {
      record_from_entries.own(entry_order.until(entries, day), id)
    } else {
      []
    }

  if entries.size > 0 { is_kept_whole(entries[..entries.size - 1], people, id, day) }
}

// A part is right about a household if it has everyone who ever lives there.
proof fn part_agrees(part: History, whole: History, people: Set<PersonId>, household: HouseholdId) {
  require is_part(part, whole, people)
  require every id: PersonId { people.has(id) or not whole.ever_houses(id, household) }
  claim agree(part, whole, household)

  prove every id: PersonId {
    every day: Date {
      as_member(part.record(id, day), household) == as_member(whole.record(id, day), household)
    }
  } by {
    is_kept_whole(whole.entries, people, id, day)
    record_from_entries.is_where_they_came(
      whole.start.people.get(id),
      record_from_entries.own(entry_order.until(whole.entries, day), id),
    )
  }
}

// Adding entries about its own people to a part gives a part of the longer history.
proof fn part_extends(
  before: History,
  after: History,
  whole: History,
  approved: History,
  more: [Entry],
  people: Set<PersonId>,
) {
  require entry_order.is_by_date(whole.entries) and is_part(before, whole, people)
  require extends(after, before, more) and extends(approved, whole, more)
  require every entry in more { people.has(entry.change.subject()) }
  claim is_part(after, approved, people)

  entry_order.merges_alike(whole.entries, more, entry => people.has(entry.change.subject()))
  filter_all(more, entry => people.has(entry.change.subject()))
}

// Someone who is in one of `homes` after the early entries, and is only sent to those by the late
// ones, is in one of them from then on. Before then, the late entries make no difference.
proof fn is_confined(
  first: Person?,
  early: [Entry],
  late: [Entry],
  since: Date,
  day: Date,
  homes: [HouseholdId],
) {
  require early.all(it => it.date <= since) and late.all(it => it.date >= since)
  require record_from_entries.is_within(record_from_entries.after_all(first, early), homes)
    and record_from_entries.arrive_within(late, homes)
  claim if day < since {
    entry_order.until(early + late, day) == entry_order.until(early, day)
  } else {
    record_from_entries.is_within(
      record_from_entries.after_all(first, entry_order.until(early + late, day)),
      homes,
    )
  }

  if day >= since {
    entry_order.splits_at(early, day, early.size)
    record_from_entries.goes_on_from(first, early, entry_order.until(late, day))
    record_from_entries.is_where_they_came(
      record_from_entries.after_all(first, early),
      entry_order.until(late, day),
    )
  }
}

// New entries can only change a household that their people are in then or go to later.
proof fn spares(
  whole: History,
  approved: History,
  more: [Entry],
  homes: [HouseholdId],
  other: HouseholdId,
) {
  require entry_order.is_by_date(whole.entries) and extends(approved, whole, more)
  require record_from_entries.arrive_within(more, homes) and not homes.has(other)
  require every entry in more {
    follows_from(whole.start, whole.entries, entry.change.subject(), entry.date, homes)
  }

  claim agree(approved, whole, other)

  prove every id: PersonId {
    every day: Date {
      as_member(approved.record(id, day), other) == as_member(whole.record(id, day), other)
    }
  } by {
    spares_person(whole, approved, more, homes, id, day)
  }
}

proof fn spares_person(
  whole: History,
  approved: History,
  more: [Entry],
  homes: [HouseholdId],
  id: PersonId,
  day: Date,
) {
  require entry_order.is_by_date(whole.entries) and extends(approved, whole, more)
  require record_from_entries.arrive_within(more, homes)
  require every entry in more {
    follows_from(whole.start, whole.entries, entry.change.subject(), entry.date, homes)
  }

  claim approved.record(id, day) == whole.record(id, day)
    or (record_from_entries.is_within(approved.record(id, day), homes)
      and record_from_entries.is_within(whole.record(id, day), homes))

  spec first = whole.start.people.get(id)
  spec known = record_from_entries.own(whole.entries, id)
  spec added = record_from_entries.own(more, id)
  entry_order.merges_alike(whole.entries, more, it => it.change.subject() == id)
  own_until(whole.entries, id, day)
  own_until(approved.entries, id, day)
  if added.min_by(it => it.date) is some(earliest) {
    spec since = earliest.date
    spec early = entry_order.until(known, since)
    spec late = entry_order.beyond(known, since)
    own_until(whole.entries, id, since)
    prove entry_order.is_by_date(known)
    entry_order.is_split(known, since)
    entry_order.merges_after(early, late, added, since)
    entry_order.stays_by_date(late, added)
    is_confined(first, early, late, since, day, homes)
    is_confined(first, early, entry_order.merged(late, added), since, day, homes)
  }
}

proof fn own_until(entries: [Entry], id: PersonId, day: Date) {
  claim record_from_entries.own(entry_order.until(entries, day), id)
    == entry_order.until(record_from_entries.own(entries, id), day)
}

// A part with the residents of `homes` and the subjects of `more` is enough to show all that adding
// `more` does, if those entries can only reach `homes`.
pub proof fn is_enough(
  before: History,
  after: History,
  whole: History,
  approved: History,
  more: [Entry],
  people: Set<PersonId>,
  homes: [HouseholdId],
) {
  require entry_order.is_by_date(whole.entries) and is_part(before, whole, people)
  require extends(after, before, more) and extends(approved, whole, more)
  require every id: PersonId {
    people.has(id) or every home in homes { not whole.ever_houses(id, home) }
  }

  require record_from_entries.arrive_within(more, homes)
  require every entry in more {
    people.has(entry.change.subject())
      and follows_from(whole.start, whole.entries, entry.change.subject(), entry.date, homes)
  }

  claim every home in homes { agree(before, whole, home) and agree(after, approved, home) }
  claim every other: HouseholdId { homes.has(other) or agree(approved, whole, other) }

  part_extends(before, after, whole, approved, more, people)
  entry_order.stays_by_date(whole.entries, more)
  prove every home in homes { agree(before, whole, home) and agree(after, approved, home) } by {
    // The part is right both without the new entries and with them.
    part_agrees(before, whole, people, home)
    part_agrees(after, approved, people, home)
  }

  prove every other: HouseholdId {
    if not homes.has(other) { agree(approved, whole, other) }
  } by {
    spares(whole, approved, more, homes, other)
  }
}
