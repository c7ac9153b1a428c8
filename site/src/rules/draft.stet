// Turns a bundle's requests into the entries that approving it would add to the history.
import time { Date }
import ./history { Entry, History }
import ./person { PersonId }
import ./request { Request }
import ./roll { Change }

// `lone` has the halves of moves that the other household hasn't confirmed. They have no entries.
pub data Draft { entries: List<Entry>, lone: List<Request> }

fn are_halves(first: Request, second: Request) -> Bool {
  first.ask.change == second.ask.change and first.ask.filed_by != second.ask.filed_by
}

// The entry is one move that both of its households asked for, on the later of their two dates.
pub spec fn joins(entry: Entry, first: Request, second: Request) -> Bool {
  entry.change is :move(_, from, to)
    and first.ask.change == entry.change
    and second.ask.change == entry.change
    and (first.ask.filed_by == from or second.ask.filed_by == from)
    and (first.ask.filed_by == to or second.ask.filed_by == to)
    and entry.requests == [first.id, second.id]
    and entry.date >= first.ask.date
    and entry.date >= second.ask.date
    and (entry.date == first.ask.date or entry.date == second.ask.date)
}

// Every move has both of its halves among the requests, and any other entry is just as it was
// asked.
pub spec fn is_asked_for(entry: Entry, requests: [Request]) -> Bool {
  if entry.change is :move(_, _, _) {
    any first in requests {
      any second in requests { joins(entry, first, second) }
    }
  } else {
    any request in requests {
      request.ask.change == entry.change and request.ask.date == entry.date
    }
  }
}

// The entry has some of these requests' numbers, and no others.
pub spec fn is_numbered_from(entry: Entry, requests: [Request]) -> Bool {
  entry.requests.size > 0 and every id in entry.requests {
    any request in requests { request.id == id }
  }
}

// Only half of a move may take effect later than it asked to.
pub spec fn is_granted(request: Request, entries: [Entry]) -> Bool {
  any entry in entries {
    entry.requests.has(request.id)
      and entry.change == request.ask.change
      and (entry.date == request.ask.date
        or (entry.date > request.ask.date and entry.change is :move(_, _, _)))
  }
}

// On one day, making `first` would block `second` if they were about one person, though the other
// order might work.
spec fn gets_in_the_way(first: Change, second: Change) -> Bool {
  (second is :enter(_, _) and first is not :enter(_, _))
    or (first is :exit(_, _) and second is not :exit(_, _))
    or (first is :responsible(_, _) and second is :move(_, _, _))
}

spec fn is_in_working_order(entries: [Entry]) -> Bool {
  every later, second in entries {
    every first in entries[..later] {
      first.date < second.date
        or (first.date == second.date and not gets_in_the_way(first.change, second.change))
    }
  }
}

spec fn are_unpaired(halves: [Request]) -> Bool {
  every one in halves {
    one.ask.change is :move(_, _, _) and every other in halves {
      one.ask.change != other.ask.change or one.ask.filed_by == other.ask.filed_by
    }
  }
}

fn entry_for(request: Request) -> Entry {
  Entry { date: request.ask.date, change: request.ask.change, requests: [request.id] }
}

// On one day, people enter before they can move, arrive before they can be made responsible, and
// leave the registry last.
table turn(change: Change) -> Int {
  :enter(_, _)       => 0
  :income(_, _)      => 1
  :move(_, _, _)     => 2
  :responsible(_, _) => 3
  :exit(_, _)        => 4
}

fn in_order(entries: [Entry]) -> List<Entry> {
  claim is_permutation(result, entries) and is_in_working_order(result)

  entries.sorted_by(entry => (entry.date, turn(entry.change)))
}

// If someone makes the same move twice, the halves are paired in order of date.
pub fn of(requests: [Request]) -> Draft {
  claim every entry in result.entries { is_asked_for(entry, requests) }
  claim every entry in result.entries { is_numbered_from(entry, requests) }
  claim every request in requests {
    result.lone.has(request) or is_granted(request, result.entries)
  }

  claim is_in_working_order(result.entries)

  // No request is used twice, and a half is left alone only if no other could be paired with it.
  claim result.entries.sum(entry => entry.requests.size) + result.lone.size == requests.size
  claim are_unpaired(result.lone) and every half in result.lone { requests.has(half) }

  var entries = List<Entry>(), lone = List<Request>()
  by_date = requests.sorted_by(request => request.ask.date)
  for done, request in by_date {
    invariant every half in lone { requests.has(half) }
    invariant entries.sum(entry => entry.requests.size) + lone.size == done and are_unpaired(lone)
    invariant every entry in entries { is_asked_for(entry, requests) }
    invariant every entry in entries { is_numbered_from(entry, requests) }
    invariant every seen in by_date[..done] { lone.has(seen) or is_granted(seen, entries) }

    if request.ask.change is not :move(_, _, _) {
      entries.push(entry_for(request))
    } else if lone.find_where(other => are_halves(other, request)) is some(at) {
      first = lone.remove(at)
      date = if first.ask.date > request.ask.date { first.ask.date } else { request.ask.date }
      entries.push(Entry { date, change: request.ask.change, requests: [first.id, request.id] })
      prove joins(entries[entries.size - 1], first, request)
    } else {
      lone.push(request)
    }
  }

  Draft { entries: in_order(entries), lone }
}

spec fn is_move_on(entries: [Entry], at: Int, day: Date) -> Bool {
  entries.get(at) is some(entry) and entry.date == day and entry.change is :move(_, _, _)
}

// Where in the entries someone moves just twice on one day, from the earliest day on.
fn double_moves(entries: [Entry]) -> List<(Size, Size)> {
  claim every (first, second) in result {
    any day: Date {
      is_move_on(entries, first, day) and is_move_on(entries, second, day)
    }
  }

  var moves = Map<(PersonId, Date), List<Size>>()
  for at, entry in entries {
    invariant every key, places in moves {
      every place in places { is_move_on(entries, place, key.1) }
    }

    if entry.change is :move(id, _, _) { moves.get_or_insert((id, entry.date), []).push(at) }
  }

  moves.values()
    .filter_map(places => if places is [first, second] { (first, second) } else { none })
}

// Of two moves on one day, the one out of the household that the person is in has to go first.
fn in_travel_order(take entries: List<Entry>, history: History) -> List<Entry> {
  proved require is_in_working_order(entries)
  claim is_permutation(result, old entries) and is_in_working_order(result)

  for (first, second) in double_moves(entries) {
    invariant is_permutation(entries, old entries)
    invariant every at, entry in entries {
      entry.date == (old entries)[at].date and turn(entry.change) == turn((old entries)[at].change)
    }

    (day, change) = (copy entries[second].date, copy entries[second].change)
    roll = history.about(Set.of([change.subject()])).plus(entries[..first]).on(day)
    if roll.misfit(change, day) is none { entries.swap(first, second) }
  }

  entries
}

// The entries to show a clerk, and to add to `history` if they approve. Half a move appears as if
// it had been confirmed, so that they can see what's at stake.
pub fn shown(requests: [Request], history: History) -> List<Entry> {
  claim if of(requests).lone.is_empty() { is_permutation(result, of(requests).entries) }
  claim is_in_working_order(result)
  claim every entry in result {
    any request in requests {
      request.ask.change == entry.change and request.ask.date == entry.date
    }
  }

  claim every entry in result { is_numbered_from(entry, requests) }

  paired = of(requests)
  in_travel_order(in_order(paired.entries + paired.lone.map(half => entry_for(half))), history)
}
