// The month-by-month account of eligibility. A month is judged by how its last day ends. Nothing
// here is given the queue, so a request has no effect until it's approved.
import time { YearMonth }
import ./bands { Bands }
import ./history { Entry, record_after }
import ./month_ends { has_each_once, have_same_members, is_real, misses_nobody }
import ./person { HouseholdId, PersonId }
import ./promise
import ./registry { Registry }
import ./roll { Roll }
import ./schedule { Schedule }
import ./standing { Shift, Standing }

pub data Month { key month: YearMonth, bands: Bands, standings: Map<HouseholdId, Standing> }

// A household is in a different band from the month before, because of these entries.
pub data Turn {
  month: YearMonth,
  household: HouseholdId,
  before: Standing?,
  after: Standing?,
  causes: List<Entry>,
}

pub fn Turn.shift(self) -> Shift { standing.shift(@before, @after) }

pub fn Month.eligible(self) -> Int { @standings.count((_, it) => it.is_eligible) }

pub fn Month.in_band(self, rank: Size) -> Int { @standings.count((_, it) => it.rank == rank) }

// The months of a year, leaving out any from before the registry opened.
pub fn months(registry: Registry, schedule: Schedule, year: time.Year) -> List<Month> {
  claim every it in result { schedule.has_in_force(it.bands, it.month.last_day()) }
  claim every it in result {
    every household: HouseholdId {
      promise.is_given(
        it.standings.get(household),
        registry.history,
        household,
        it.month.last_day(),
        it.bands,
      )
    }
  }

  YearMonth { year, month: 1 }.through(YearMonth { year, month: 12 })
    .filter(month => month.last_day() >= registry.history.opened)
    .map(month => {
      bands = schedule.on(month.last_day())
      Month { month, bands, standings: standing.of_all(registry.on(month.last_day()), bands) }
    })
}

// Every change of band, oldest first. The first month is compared with the families as they were
// loaded.
pub fn turns(registry: Registry, bands: Bands) -> List<Turn> {
  claim every turn in result { is_real(turn, registry.history, bands) }
  claim every month: YearMonth { misses_nobody(result, month, registry.history, bands) }
  claim has_each_once(result)

  history = registry.history
  var found = List<Turn>(), roll = copy history.start, from = 0
  var standings = standing.of_all(roll, bands)
  while from < history.entries.size {
    // The months before entry `from` are accounted for, and the standings are those at their end.
    invariant 0 <= from <= history.entries.size
      and month_ends.stand_after(roll, standings, history, from, bands)
      and has_each_once(found)
      and every turn in found { is_real(turn, history, bands) }
    invariant every done in history.entries[..from] {
      misses_nobody(found, done.date.year_month(), history, bands)
    }

    invariant if history.entries.get(from) is some(next) {
      (every turn in found { turn.month < next.date.year_month() })
        and every done in history.entries[..from] {
          done.date.year_month() < next.date.year_month()
        }
    }

    spec was = roll
    month = history.entries[from].date.year_month()
    to = history.entries.partition_point(entry => entry.date.year_month() <= month)
    proof month_ends.goes_on(history, from, to, was)
    causes = apply_all(edit roll, history.entries[from..to])
    earlier = replace(edit standings, standing.of_all(roll, bands))
    more = compare(month, causes, earlier, standings)
    proof month_ends.closes(more, month, history, from, to, was, roll, earlier, standings, bands)
    found.append(more)
    from = to
  }

  // The loop passed over the months that have no entries.
  prove every month: YearMonth {
    if history.entries.all(entry => entry.date.year_month() != month) {
      misses_nobody(found, month, history, bands)
    }
  } by {
    month_ends.is_quiet(found, month, history, bands)
  }

  found
}

// The households in `causes` that are in different bands before and after.
fn compare(
  month: YearMonth,
  causes: Map<HouseholdId, List<Entry>>,
  before: Map<HouseholdId, Standing>,
  after: Map<HouseholdId, Standing>,
) -> List<Turn> {
  claim month_ends.compares(result, month, before, after) and has_each_once(result)
  claim every household, _ in causes {
    standing.shift(before.get(household), after.get(household)) == :stays
      or any turn in result { turn.household == household }
  }

  causes
    .map((household, own) => Turn {
      month,
      household,
      before: before.get(household),
      after: after.get(household),
      causes: own,
    })
    .filter(turn => turn.shift() != :stays)
}

// Returns the entries that altered each household's size or income.
fn apply_all(edit roll: Roll, entries: [Entry]) -> Map<HouseholdId, List<Entry>> {
  claim every id: PersonId { roll.people.get(id) == record_after(old roll, entries, id) }
  claim every household: HouseholdId {
    result.has(household) or have_same_members(roll, old roll, household)
  }

  var causes = Map<HouseholdId, List<Entry>>()
  for at, entry in entries {
    invariant every id: PersonId {
      roll.people.get(id) == record_after(old roll, entries[..at], id)
    }

    altered: List<HouseholdId> = match entry.change {
      :income(id, _) => [roll.people[id].home]
      :responsible(_, _) => []
      else => entry.change.households()
    }

    for household in altered { causes.get_or_insert(household, []).push(entry) }
    roll.apply(entry.change, entry.date)
  }

  causes
}

// The approved changes that bear on one household, oldest first.
pub fn entries_for(registry: Registry, household: HouseholdId) -> List<Entry> {
  var found = List<Entry>(), roll = copy registry.history.start
  for entry in registry.history.entries {
    if entry.change.households().has(household)
        or roll.lives_in(entry.change.subject(), household) {
      found.push(entry)
    }

    roll.apply(entry.change, entry.date)
  }

  found
}
