// For proofs: the order of a history's entries, and where new ones go in it.
import time { Date }
import ../history { Entry }

pub spec fn is_by_date(entries: [Entry]) -> Bool {
  every later in 0..entries.size {
    every earlier in 0..later { entries[earlier].date <= entries[later].date }
  }
}

pub spec fn until(entries: [Entry], day: Date) -> [Entry] { entries.filter(it => it.date <= day) }

pub spec fn beyond(entries: [Entry], day: Date) -> [Entry] { entries.filter(it => it.date > day) }

// Each new entry goes after all those of its day, so of two for one day the later wins.
pub spec fn merged(entries: [Entry], more: [Entry]) -> [Entry] {
  last = more.last() else return entries
  others = merged(entries, more[..more.size - 1])
  until(others, last.date) + [last] + beyond(others, last.date)
}

pub proof fn splits_at(entries: [Entry], day: Date, at: Int) {
  require 0 <= at <= entries.size
  require entries[..at].all(it => it.date <= day) and entries[at..].all(it => it.date > day)
  claim until(entries, day) == entries[..at] and beyond(entries, day) == entries[at..]
}

pub proof fn filters_commute(
  entries: [Entry],
  first: fn(Entry) -> Bool,
  second: fn(Entry) -> Bool,
) {
  claim entries.filter(first).filter(second) == entries.filter(second).filter(first)

  if entries.size > 0 { filters_commute(entries[..entries.size - 1], first, second) }
}

// It makes no difference whether entries are picked out before they're merged, or after.
pub proof fn merges_alike(entries: [Entry], more: [Entry], keep: fn(Entry) -> Bool) {
  require is_by_date(entries)
  claim merged(entries, more).filter(keep) == merged(entries.filter(keep), more.filter(keep))

  if more.last() is some(last) {
    merges_alike(entries, more[..more.size - 1], keep)
    spec others = merged(entries, more[..more.size - 1])
    stays_by_date(entries, more[..more.size - 1])
    is_split(others, last.date)
    filter_join(until(others, last.date), beyond(others, last.date), keep)
    filter_join(until(others, last.date) + [last], beyond(others, last.date), keep)
    filters_commute(others, it => it.date <= last.date, keep)
    filters_commute(others, it => it.date > last.date, keep)
  }
}

pub proof fn is_split(entries: [Entry], day: Date) {
  require is_by_date(entries)
  claim until(entries, day) + beyond(entries, day) == entries
}

pub proof fn stays_by_date(entries: [Entry], more: [Entry]) {
  require is_by_date(entries)
  claim is_by_date(merged(entries, more))
  claim every entry in merged(entries, more) { entries.has(entry) or more.has(entry) }

  if more.last() is some(last) {
    stays_by_date(entries, more[..more.size - 1])
    spec others = merged(entries, more[..more.size - 1])
    splits_at(others, last.date, others.find_where(it => it.date > last.date) else others.size)
  }
}

// New entries don't disturb those that are dated no later than all of them.
pub proof fn merges_after(early: [Entry], late: [Entry], more: [Entry], day: Date) {
  require early.all(it => it.date <= day) and more.all(it => it.date >= day)
  claim merged(early + late, more) == early + merged(late, more)

  if more.last() is some(last) {
    merges_after(early, late, more[..more.size - 1], day)
    spec others = merged(late, more[..more.size - 1])
    splits_at(early, last.date, early.size)
    filter_join(early, others, it => it.date <= last.date)
    filter_join(early, others, it => it.date > last.date)
  }
}
