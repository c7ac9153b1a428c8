// For proofs: taking back an approval leaves the history that the others alone would have made.
import ../draft
import ../history { Entry, History }
import ../request { Request }
import ./entry_order

// The entry was asked for by one of these requests.
pub spec fn is_of(entry: Entry, requests: [Request]) -> Bool {
  any request in requests { entry.requests.has(request.id) }
}

pub spec fn others(entries: [Entry], requests: [Request]) -> [Entry] {
  entries.filter(entry => not is_of(entry, requests))
}

// The entries after more approvals, each of which adds its own as `Office.approve` says.
spec fn after_all(entries: [Entry], approvals: [List<Entry>]) -> [Entry] {
  claim if entry_order.is_by_date(entries) { entry_order.is_by_date(result) }

  last = approvals.last() else return entries
  earlier = after_all(entries, approvals[..approvals.size - 1])
  proof if entry_order.is_by_date(entries) { entry_order.stays_by_date(earlier, last) }
  entry_order.merged(earlier, last)
}

// An approval of `requests` added `own` to `before`, and any number of others have followed it.
pub proof fn is_as_if_never_made(
  before: [Entry],
  requests: [Request],
  own: [Entry],
  later: [List<Entry>],
) {
  require entry_order.is_by_date(before) and every entry in before { not is_of(entry, requests) }
  require every entry in own { is_of(entry, requests) }
  require every added in later {
    every entry in added { not is_of(entry, requests) }
  }

  claim others(after_all(entry_order.merged(before, own), later), requests)
    == after_all(before, later)

  entry_order.stays_by_date(before, own)
  if later.last() is some(last) {
    spec earlier = later[..later.size - 1]
    is_as_if_never_made(before, requests, own, earlier)
    entry_order.merges_alike(
      after_all(entry_order.merged(before, own), earlier),
      last,
      entry => not is_of(entry, requests),
    )
  } else {
    entry_order.merges_alike(before, own, entry => not is_of(entry, requests))
  }
}

// An approval of `requests` has just added `own` to a sound history, which is sound again without.
pub proof fn restores(was: History, now: History, requests: [Request], own: [Entry]) {
  require was.is_sound() and every entry in was.entries { not is_of(entry, requests) }
  require now.entries == entry_order.merged(was.entries, own)
  require identical(now.start, was.start) and now.opened == was.opened
  require every entry in own { draft.is_numbered_from(entry, requests) }
  claim now.without(requests).is_sound()

  prove every entry in own {
    entry.requests.has(entry.requests[0]) and is_of(entry, requests)
  }

  is_as_if_never_made(was.entries, requests, own, [])
}
