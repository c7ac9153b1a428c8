// For proofs: what's listed before the bands are saved is just what saving them changes.
import time { Date, YearMonth }
import ../history { History }
import ../impact { Impact, Run }
import ../person { HouseholdId }
import ../schedule { Schedule }
import ../standing { Shift, Standing }
import ./entry_order
import ./exact_account { are_eventful }

// A household is listed as gaining or losing in a month just when it does so at that month's end.
// Nobody is listed for a month before the opening.
pub spec fn is_exact(listed: Impact, history: History, before: Schedule, after: Schedule) -> Bool {
  every household: HouseholdId {
    every month: YearMonth {
      if month >= history.opened.year_month() {
        is_right(listed, household, month, history, before, after)
      } else {
        every shift: Shift { not lists(listed, household, month, shift) }
      }
    }
  }
}

pub spec fn is_within(month: YearMonth, from: YearMonth, until: YearMonth?) -> Bool {
  from <= month and if until is some(end) { month < end }
}

pub spec fn covers(runs: [Run], month: YearMonth, shift: Shift) -> Bool {
  any run in runs { run.shift == shift and is_within(month, run.from, run.until) }
}

pub spec fn lists(listed: Impact, household: HouseholdId, month: YearMonth, shift: Shift) -> Bool {
  listed.get(household) is some(runs) and covers(runs, month, shift)
}

pub spec fn is_right(
  listed: Impact,
  household: HouseholdId,
  month: YearMonth,
  history: History,
  before: Schedule,
  after: Schedule,
) -> Bool {
  any told: Shift? {
    is_shift(told, household, month.last_day(), history, before, after)
      and every shift: Shift { lists(listed, household, month, shift) == (told == shift) }
  }
}

// `told` is the household's gain or loss on this day, and is none if it has neither.
pub spec fn is_shift(
  told: Shift?,
  household: HouseholdId,
  day: Date,
  history: History,
  before: Schedule,
  after: Schedule,
) -> Bool {
  if history.on(day) returns roll
      and standing.of(roll, household, before.on(day)) returns was
      and standing.of(roll, household, after.on(day)) returns now {
    told == gain_or_loss(was, now)
  }
}

pub spec fn gain_or_loss(before: Standing?, after: Standing?) -> Shift? {
  shift = standing.shift(before, after)
  if shift is :gains | :loses { shift } else { none }
}

// The same, as the code finds it. It judges one standing twice, unless the bands are the same.
pub spec fn is_worked_out(
  told: Shift?,
  household: HouseholdId,
  day: Date,
  history: History,
  before: Schedule,
  after: Schedule,
) -> Bool {
  if before.on(day).list == after.on(day).list { return told is none }
  history.on(day) returns _
    and standing.of(history.on(day), household, before.on(day)) returns _
    and told == match standing.of(history.on(day), household, before.on(day)) {
      some(it) => gain_or_loss(it, it.under(after.on(day)))
      none => none
    }
}

// The gains and losses at the end of one eventful month are those of each month until the next.
pub proof fn carry_on(
  shifts: Map<HouseholdId, Shift>,
  months: [YearMonth],
  at: Int,
  history: History,
  before: Schedule,
  after: Schedule,
) {
  require are_eventful(months, history, before) and are_eventful(months, history, after)
  require 0 <= at < months.size and every household: HouseholdId {
    is_worked_out(shifts.get(household), household, months[at].last_day(), history, before, after)
  }

  claim every household: HouseholdId {
    every month: YearMonth {
      if is_within(month, months[at], months.get(at + 1)) {
        is_shift(shifts.get(household), household, month.last_day(), history, before, after)
      }
    }
  }

  prove every household: HouseholdId {
    every month: YearMonth {
      if is_within(month, months[at], months.get(at + 1)) {
        is_shift(shifts.get(household), household, month.last_day(), history, before, after)
      }
    }
  } by {
    exact_account.holds_still(months, at, month, history, before)
    exact_account.holds_still(months, at, month, history, after)
    is_same_on(
      shifts.get(household),
      household,
      months[at].last_day(),
      month.last_day(),
      history,
      before,
      after,
    )
  }
}

proof fn is_same_on(
  told: Shift?,
  household: HouseholdId,
  day: Date,
  later: Date,
  history: History,
  before: Schedule,
  after: Schedule,
) {
  require is_worked_out(told, household, day, history, before, after)
  require before.on(day) == before.on(later) and after.on(day) == after.on(later)
  require entry_order.until(history.entries, day) == entry_order.until(history.entries, later)
  claim is_shift(told, household, later, history, before, after)

  if history.on(day) returns first and history.on(later) returns roll {
    standing.depends_on_members_alone(first, roll, household, before.on(day))
  }
}
