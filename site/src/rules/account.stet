// The month-by-month account of eligibility. A month is judged by how its last day ends. Nothing
// here is given the queue, so a request has no effect until it's approved.
import time { Date, YearMonth }
import ./bands { Bands }
import ./history { Entry, record_after }
import ./person { HouseholdId, PersonId }
import ./registry { Registry }
import ./roll { Roll }
import ./schedule { Schedule }
import ./standing { Shift, Standing }
import ./proofs/approval_as_shown
import ./proofs/exact_account { has_each_once, have_same_members, is_real, misses_nobody }

// `bands` is the set in force on its last day, and `starts` are the days in it when a set starts.
pub data Month {
  key month: YearMonth,
  bands: Bands,
  starts: List<Date>,
  standings: Map<HouseholdId, Standing>,
}

// A household's band or eligibility differs from the month before. `causes` are the month's changes
// to it, and `new_bands` is the start of the month's set if the earlier one would judge it
// otherwise.
pub data Turn {
  month: YearMonth,
  household: HouseholdId,
  before: Standing?,
  after: Standing?,
  causes: List<Entry>,
  new_bands: Date?,
}

pub fn Turn.shift(self) -> Shift { standing.shift(@before, @after) }

pub fn Month.eligible(self) -> Int { @standings.count((_, it) => it.is_eligible) }

pub fn Month.in_band(self, rank: Size) -> Int { @standings.count((_, it) => it.rank == rank) }

// The months of a year, leaving out any from before the registry opened.
pub fn months(registry: Registry, schedule: Schedule, year: time.Year) -> List<Month> {
  claim every it in result { schedule.has_in_force(it.bands, it.month.last_day()) }
  claim every it in result {
    every household: HouseholdId {
      approval_as_shown.is_given(
        it.standings.get(household),
        registry.history,
        household,
        it.month.last_day(),
        it.bands,
      )
    }
  }

  YearMonth { year, month: 1 }.through(YearMonth { year, month: 12 })
    .filter(month => month.last_day() >= registry.history.opened)
    .map(month => {
      bands = schedule.on(month.last_day())
      starts = schedule.starts().filter(start => start.year_month() == month)
      Month {
        month,
        bands,
        starts,
        standings: standing.of_all(registry.on(month.last_day()), bands),
      }
    })
}

// Every change of band or eligibility, oldest first. The first month is compared with the families
// as they were loaded, under the opening day's set.
pub fn turns(registry: Registry, schedule: Schedule) -> List<Turn> {
  claim every turn in result { is_real(turn, registry.history, schedule) }
  claim every month: YearMonth { misses_nobody(result, month, registry.history, schedule) }
  claim has_each_once(result)

  history = registry.history
  eventful = history.eventful_months(history.opened.year_month(), schedule.starts())
  var found = List<Turn>(), roll = copy history.start, from = 0
  var bands = schedule.on(history.opened)
  var standings = standing.of_all(roll, bands)
  prove exact_account.are_eventful(eventful, history, schedule)
  for at, month in eventful {
    // The months before this one are accounted for, and the standings are those at their end.
    invariant 0 <= from <= history.entries.size
      and exact_account.stand_after(roll, standings, history, from, bands)
      and bands == schedule.on(if at == 0 { history.opened } else { eventful[at - 1].last_day() })
    invariant every index, entry in history.entries {
      (index < from) == (at > 0 and entry.date.year_month() <= eventful[at - 1])
    }

    invariant has_each_once(found) and every turn in found {
      is_real(turn, history, schedule) and at > 0 and turn.month <= eventful[at - 1]
    }

    invariant every done in eventful[..at] { misses_nobody(found, done, history, schedule) }

    spec was = roll
    to = history.entries.partition_point(entry => entry.date.year_month() <= month)
    proof exact_account.carries_set(eventful, at, history, schedule)
    proof exact_account.goes_on(history, from, to, was)
    causes = apply_all(edit roll, history.entries[from..to])
    earlier_bands = replace(edit bands, schedule.on(month.last_day()))
    earlier = replace(edit standings, standing.of_all(roll, bands))
    more = compare(month, causes, earlier, standings, earlier_bands)
    proof exact_account.closes(
      more, month, history, from, to, was, roll, earlier, standings, earlier_bands, schedule,
    )
    found.append(more)
    from = to
  }

  // The loop passed over the months in which nothing happens.
  prove every month: YearMonth {
    if not eventful.has(month) { misses_nobody(found, month, history, schedule) }
  } by {
    exact_account.is_quiet(found, month, history, schedule)
  }

  found
}

// The households whose band or eligibility differs, starting with those that requests touched.
fn compare(
  month: YearMonth,
  causes: Map<HouseholdId, List<Entry>>,
  before: Map<HouseholdId, Standing>,
  after: Map<HouseholdId, Standing>,
  earlier_bands: Bands,
) -> List<Turn> {
  claim exact_account.compares(result, month, before, after, earlier_bands)
    and has_each_once(result)
  claim every household: HouseholdId {
    not (causes.has(household) or after.has(household))
      or standing.shift(before.get(household), after.get(household)) == :stays
      or any turn in result { turn.household == household }
  }

  Set.of(causes.keys() + after.keys())
    .keys()
    .filter(household => standing.shift(before.get(household), after.get(household)) != :stays)
    .map(household => Turn {
      month,
      household,
      before: before.get(household),
      after: after.get(household),
      causes: causes.get(household) else [],
      new_bands: new_bands(after.get(household), earlier_bands),
    })
}

fn new_bands(closing: Standing?, earlier_bands: Bands) -> Date? {
  now = try closing
  if standing.shift(now.under(earlier_bands), now) == :stays { none } else { now.from }
}

// Returns the entries that altered each household's size or income.
fn apply_all(edit roll: Roll, entries: [Entry]) -> Map<HouseholdId, List<Entry>> {
  claim every id: PersonId { roll.people.get(id) == record_after(old roll, entries, id) }
  claim every household: HouseholdId {
    result.has(household) or have_same_members(roll, old roll, household)
  }

  var causes = Map<HouseholdId, List<Entry>>()
  for at, entry in entries {
    invariant every id: PersonId {
      roll.people.get(id) == record_after(old roll, entries[..at], id)
    }

    altered: List<HouseholdId> = match entry.change {
      :income(id, _) => [roll.people[id].home]
      :responsible(_, _) => []
      else => entry.change.households()
    }

    for household in altered { causes.get_or_insert(household, []).push(entry) }
    roll.apply(entry.change, entry.date)
  }

  causes
}

// The approved changes that bear on one household, oldest first.
pub fn entries_for(registry: Registry, household: HouseholdId) -> List<Entry> {
  var found = List<Entry>(), roll = copy registry.history.start
  for entry in registry.history.entries {
    if entry.change.households().has(household)
        or roll.lives_in(entry.change.subject(), household) {
      found.push(entry)
    }

    roll.apply(entry.change, entry.date)
  }

  found
}
