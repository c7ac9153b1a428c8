// The month-by-month account of eligibility. A month is judged by how its last day ends. Nothing
// here is given the queue, so a request has no effect until it's approved.
import time { YearMonth }
import ./bands { Bands }
import ./history { Entry }
import ./person { HouseholdId }
import ./registry { Registry }
import ./roll { Roll }
import ./standing { Shift, Standing }

pub data Month { key month: YearMonth, standings: Map<HouseholdId, Standing> }

// A household is in a different band from the month before, because of these entries.
pub data Turn {
  month: YearMonth,
  household: HouseholdId,
  before: Standing?,
  after: Standing?,
  causes: List<Entry>,
}

pub fn Turn.shift(self) -> Shift { standing.shift(@before, @after) }

pub fn Month.eligible(self) -> Int { @standings.count((_, it) => it.is_eligible) }

pub fn Month.in_band(self, rank: Size) -> Int { @standings.count((_, it) => it.rank == rank) }

// The months of a year, leaving out any from before the registry opened.
pub fn months(registry: Registry, bands: Bands, year: time.Year) -> List<Month> {
  YearMonth { year, month: 1 }.through(YearMonth { year, month: 12 })
    .filter(month => month.last_day() >= registry.history.opened)
    .map(month => Month { month, standings: standing.of_all(registry.on(month.last_day()), bands) })
}

// Every change of band, oldest first. The first month is compared with the families as they were
// loaded.
pub fn turns(registry: Registry, bands: Bands) -> List<Turn> {
  var by_month = Map<YearMonth, List<Entry>>()
  for entry in registry.history.entries {
    by_month.get_or_insert(entry.date.year_month(), []).push(entry)
  }

  var found = List<Turn>(), roll = copy registry.history.start
  var standings = standing.of_all(roll, bands)
  for month, entries in by_month {
    causes = apply_all(edit roll, entries)
    earlier = replace(edit standings, standing.of_all(roll, bands))
    for household, own in causes {
      turn = Turn {
        month,
        household,
        before: earlier.get(household),
        after: standings.get(household),
        causes: own,
      }

      if turn.shift() != :stays { found.push(turn) }
    }
  }

  found
}

// Returns the entries that altered each household's size or income.
fn apply_all(edit roll: Roll, entries: [Entry]) -> Map<HouseholdId, List<Entry>> {
  var causes = Map<HouseholdId, List<Entry>>()
  for entry in entries {
    altered: List<HouseholdId> = match entry.change {
      :income(id, _) => [roll.people[id].home]
      :responsible(_, _) => []
      else => entry.change.households()
    }

    for household in altered { causes.get_or_insert(household, []).push(entry) }
    roll.apply(entry.change, entry.date)
  }

  causes
}

// The approved changes that bear on one household, oldest first.
pub fn entries_for(registry: Registry, household: HouseholdId) -> List<Entry> {
  var found = List<Entry>(), roll = copy registry.history.start
  for entry in registry.history.entries {
    if entry.change.households().has(household)
        or roll.lives_in(entry.change.subject(), household) {
      found.push(entry)
    }

    roll.apply(entry.change, entry.date)
  }

  found
}
