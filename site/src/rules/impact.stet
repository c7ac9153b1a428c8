// Who would gain or lose the transfer, and in which months, if the sets of bands were changed.
// It's worked out from the registry alone, so a pending request never counts.
import time { Date, YearMonth }
import ./office { Office }
import ./person { HouseholdId }
import ./registry { Registry }
import ./schedule { BadRevision, Revision, Schedule }
import ./standing { Shift }

// Months in a row that end with the same gain or loss. `until` is the first that doesn't, and is
// none if they go on for good.
pub data Run { shift: Shift, from: YearMonth, until: YearMonth? }

// Each household's runs, oldest first. One that neither gains nor loses isn't in it.
pub type Impact = Map<HouseholdId, List<Run>>

pub fn of(registry: Registry, before: Schedule, after: Schedule) -> Impact {
  history = registry.history
  months = history.eventful_months(history.opened.year_month(), before.starts() + after.starts())
  var found = Impact()
  for at, month in months {
    day = month.last_day()
    (was, now) = (before.on(day), after.on(day))
    if was.list == now.list { continue }

    for household, current in standing.of_all(registry.on(day), was) {
      shift = standing.shift(current, current.under(now))
      if shift is :gains | :loses {
        add(edit found.get_or_insert(household, []), Run {
          shift,
          from: month,
          until: months.get(at + 1),
        })
      }
    }
  }

  found
}

// A run that carries on from the last one becomes part of it.
fn add(edit runs: List<Run>, run: Run) {
  if runs.last() is some(last) and last.shift == run.shift and last.until == run.from {
    runs[runs.size - 1].until = run.until
  } else {
    runs.push(run)
  }
}

pub fn of_revision(office: Office, revision: Revision) -> Impact {
  of(office.registry, office.bands, office.bands.revised(revision))
}

// `listed` is what the clerk saw, so nobody gains or loses who wasn't on the screen.
pub fn save(edit office: Office, revision: Revision, listed: Impact, today: Date) {
  if of_revision(office, revision) != listed { fail BadRevision.out_of_date }
  office.revise_bands(revision, today)
}
