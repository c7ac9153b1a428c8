// For proofs: the order of a history's entries, and where new ones go in it.
import time { Date }
import ./history { Entry }

pub spec fn is_by_date(entries: [Entry]) -> Bool {
  every later in 0..entries.size {
    every earlier in 0..later { entries[earlier].date <= entries[later].date }
  }
}

pub spec fn until(entries: [Entry], day: Date) -> [Entry] { entries.filter(it => it.date <= day) }

pub spec fn beyond(entries: [Entry], day: Date) -> [Entry] { entries.filter(it => it.date > day) }

// Each new entry goes after all those of its day, so of two for one day the later wins.
pub spec fn merged(entries: [Entry], more: [Entry]) -> [Entry] {
  last = more.last() else return entries
  others = merged(entries, more[..more.size - 1])
  until(others, last.date) + [last] + beyond(others, last.date)
}

pub proof fn splits_at(entries: [Entry], day: Date, at: Int) {
  require 0 <= at <= entries.size
  require entries[..at].all(it => it.date <= day) and entries[at..].all(it => it.date > day)
  claim until(entries, day) == entries[..at] and beyond(entries, day) == entries[at..]

  filter_join(entries[..at], entries[at..], it => it.date <= day)
  filter_join(entries[..at], entries[at..], it => it.date > day)
}
