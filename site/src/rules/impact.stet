// Who would gain or lose the transfer, and in which months, if the sets of bands were changed.
// It's worked out from the registry alone, so a pending request never counts.
import time { Date, YearMonth }
import ./office { Office }
import ./person { HouseholdId }
import ./registry { Registry }
import ./schedule { BadRevision, Revision, Schedule }
import ./standing { Shift }
import ./proofs/exact_account { are_eventful }
import ./proofs/exact_impact

// Months in a row that end with the same gain or loss. `until` is the first that doesn't, and is
// none if they go on for good.
pub data Run { shift: Shift, from: YearMonth, until: YearMonth? }
  where until is none or (until is some(end) and from < end)

// Each household's runs, oldest first. One that neither gains nor loses isn't in it.
pub type Impact = Map<HouseholdId, List<Run>>

pub fn of(registry: Registry, before: Schedule, after: Schedule) -> Impact {
  claim exact_impact.is_exact(result, registry.history, before, after)

  history = registry.history
  months = history.eventful_months(history.opened.year_month(), before.starts() + after.starts())
  var found = Impact()
  for at, from in months {
    invariant every household: HouseholdId {
      every month: YearMonth {
        if month >= months[0] and (at == months.size or month < months[at]) {
          exact_impact.is_right(found, household, month, history, before, after)
        } else {
          every shift: Shift { not exact_impact.lists(found, household, month, shift) }
        }
      }
    }

    shifts = shifts_on(from.last_day(), registry, before, after)
    proof exact_impact.carry_on(shifts, months, at, history, before, after)
    add_all(edit found, shifts, from, months.get(at + 1))
  }

  found
}

// Has only the households that gain or lose.
fn shifts_on(
  day: Date,
  registry: Registry,
  before: Schedule,
  after: Schedule,
) -> Map<HouseholdId, Shift> {
  claim every household: HouseholdId {
    exact_impact.is_worked_out(
      result.get(household),
      household,
      day,
      registry.history,
      before,
      after,
    )
  }

  (was, now) = (before.on(day), after.on(day))
  var shifts = Map<HouseholdId, Shift>()
  if was.list == now.list { return shifts }

  roll = registry.on(day)
  standings = standing.of_all(roll, was)
  for household, current in standings {
    invariant every other: HouseholdId {
      shifts.get(other) == match standings.get(other) {
        some(it) if not _rest.has(other) => exact_impact.gain_or_loss(it, it.under(now))
        else => none
      }
    }

    shift = standing.shift(current, current.under(now))
    if shift is :gains | :loses { shifts[household] = shift }
  }

  shifts
}

fn add_all(
  edit found: Impact,
  shifts: Map<HouseholdId, Shift>,
  from: YearMonth,
  until: YearMonth?,
) {
  require if until is some(end) { from < end }
  claim every household: HouseholdId {
    every month: YearMonth {
      every shift: Shift {
        exact_impact.lists(found, household, month, shift)
          == (exact_impact.lists(old found, household, month, shift)
            or (shifts.get(household) == shift and exact_impact.is_within(month, from, until)))
      }
    }
  }

  for household, shift in shifts {
    invariant every other: HouseholdId {
      every month: YearMonth {
        every kind: Shift {
          exact_impact.lists(found, other, month, kind)
            == (exact_impact.lists(old found, other, month, kind)
              or (not _rest.has(other)
                and shifts.get(other) == kind
                and exact_impact.is_within(month, from, until)))
        }
      }
    }

    add(edit found.get_or_insert(household, []), Run { shift, from, until })
  }
}

// A run that carries on from the last one becomes part of it.
fn add(edit runs: List<Run>, run: Run) {
  claim every month: YearMonth {
    every shift: Shift {
      exact_impact.covers(runs, month, shift)
        == (exact_impact.covers(old runs, month, shift)
          or (run.shift == shift and exact_impact.is_within(month, run.from, run.until)))
    }
  }

  if runs.last() is some(last) and last.shift == run.shift and last.until == run.from {
    runs[runs.size - 1] = Run { ..run, from: last.from }
  } else {
    runs.push(run)
  }
}

pub fn of_revision(office: Office, revision: Revision) -> Impact {
  of(office.registry, office.bands, office.bands.revised(revision))
}

// `listed` is what the clerk saw, so nobody gains or loses who wasn't on the screen.
pub fn save(edit office: Office, revision: Revision, listed: Impact, today: Date) {
  claim if fails {
    identical(office, old office)
  } else {
    office.bands.follows(old office.bands, revision)
      and identical(office.registry, old office.registry)
      and exact_impact.is_exact(listed, office.registry.history, old office.bands, office.bands)
  }

  if of_revision(office, revision) != listed { fail BadRevision.out_of_date }
  office.revise_bands(revision, today)
}
