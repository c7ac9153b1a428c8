// For proofs: the account has just the changes of band between one month's end and the next.
import time { Date, YearMonth }
import ../account { Turn }
import ../bands { Bands }
import ../history { History, record_after }
import ../person { HouseholdId, PersonId }
import ../roll { Roll }
import ../schedule { Schedule, lasts }
import ../standing { Standing }
import ./approval_as_shown { is_found, is_given }
import ./entry_order
import ./part_suffices { as_member }
import ./record_from_entries

// The set that judges a month's end. Before the opening, it's the opening day's.
pub spec fn set_for(month: YearMonth, history: History, schedule: Schedule) -> Bands {
  schedule.on(if month.last_day() < history.opened { history.opened } else { month.last_day() })
}

// The new bands are named just when the closing figures stand otherwise under the earlier set.
spec fn names_new_bands(turn: Turn, earlier: Bands) -> Bool {
  turn.new_bands == match turn.after {
    some(now) if standing.shift(now.under(earlier), now) != :stays => now.from
    else => none
  }
}

// The turn is a change of band, between the household's standings at the two months' ends.
pub spec fn is_real(turn: Turn, history: History, schedule: Schedule) -> Bool {
  bands = set_for(turn.month, history, schedule)
  standing.shift(turn.before, turn.after) != :stays
    and is_given(turn.after, history, turn.household, turn.month.last_day(), bands)
    and every previous: YearMonth {
      spec earlier = set_for(previous, history, schedule)
      if previous.months_until(turn.month) == 1 {
        is_given(turn.before, history, turn.household, previous.last_day(), earlier)
          and names_new_bands(turn, earlier)
      }
    }
}

spec fn keeps_band(
  history: History,
  household: HouseholdId,
  from: YearMonth,
  to: YearMonth,
  schedule: Schedule,
) -> Bool {
  if history.on(from.last_day()) returns was
      and history.on(to.last_day()) returns now
      and standing.of(was, household, set_for(from, history, schedule)) returns before
      and standing.of(now, household, set_for(to, history, schedule)) returns after {
    standing.shift(before, after) == :stays
  }
}

// Each household has a turn in this month, or else ends it in the band that it began it in.
pub spec fn misses_nobody(
  turns: [Turn],
  month: YearMonth,
  history: History,
  schedule: Schedule,
) -> Bool {
  every previous: YearMonth {
    every household: HouseholdId {
      previous.months_until(month) != 1
        or keeps_band(history, household, previous, month, schedule)
        or any turn in turns { turn.month == month and turn.household == household }
    }
  }
}

// The months are in order, and no household is in one twice.
pub spec fn has_each_once(turns: [Turn]) -> Bool {
  every later in 0..turns.size {
    every earlier in 0..later {
      turns[earlier].month < turns[later].month
        or (turns[earlier].month == turns[later].month
          and turns[earlier].household != turns[later].household)
    }
  }
}

pub spec fn have_same_members(one: Roll, other: Roll, household: HouseholdId) -> Bool {
  every id: PersonId {
    as_member(one.people.get(id), household) == as_member(other.people.get(id), household)
  }
}

// The roll and the standings are those after the history's first `count` entries.
pub spec fn stand_after(
  roll: Roll,
  standings: Map<HouseholdId, Standing>,
  history: History,
  count: Int,
  bands: Bands,
) -> Bool {
  (every id: PersonId {
    roll.people.get(id) == record_after(history.start, history.entries[..count], id)
  }) and every household: HouseholdId { is_found(standings.get(household), roll, household, bands) }
}

// The months rise from the opening one, and have every entry and every later start of a set.
pub spec fn are_eventful(months: [YearMonth], history: History, schedule: Schedule) -> Bool {
  months.size >= 1
    and months[0] == history.opened.year_month()
    and (every later in 0..months.size {
      every earlier in 0..later { months[earlier] < months[later] }
    })
    and (every entry in history.entries { months.has(entry.date.year_month()) })
    and every set in schedule.sets {
      if set.from is some(start) {
        start.year_month() < months[0] or months.has(start.year_month())
      }
    }
}

// From the end of one of those months until the next begins, no entry is made and no set starts.
pub proof fn holds_still(
  months: [YearMonth],
  at: Int,
  month: YearMonth,
  history: History,
  schedule: Schedule,
) {
  require are_eventful(months, history, schedule) and 0 <= at < months.size
  require months[at] <= month and (at + 1 == months.size or month < months[at + 1])
  claim schedule.on(month.last_day()) == schedule.on(months[at].last_day())
  claim entry_order.until(history.entries, month.last_day())
    == entry_order.until(history.entries, months[at].last_day())

  filter_same(
    history.entries,
    it => it.date <= months[at].last_day(),
    it => it.date <= month.last_day(),
  )
}

// The set that closed one of those months is still in force as the next begins.
pub proof fn carries_set(months: [YearMonth], at: Int, history: History, schedule: Schedule) {
  spec earlier = schedule.on(if at == 0 { history.opened } else { months[at - 1].last_day() })

  require are_eventful(months, history, schedule) and 0 <= at < months.size

  claim every previous: YearMonth {
    previous.months_until(months[at]) != 1 or earlier == set_for(previous, history, schedule)
  }

  prove every previous: YearMonth {
    if previous.months_until(months[at]) == 1 { earlier == set_for(previous, history, schedule) }
  } by {
    if at > 0 { holds_still(months, at - 1, previous, history, schedule) }
  }
}

// The entries from `from` up to `to` are all those of the month.
pub spec fn spans(history: History, month: YearMonth, from: Int, to: Int) -> Bool {
  0 <= from <= to <= history.entries.size and every at, entry in history.entries {
    (at < from) == (entry.date.year_month() < month)
      and (at < to) == (entry.date.year_month() <= month)
  }
}

// The turns are those of the households whose standings differ in band.
pub spec fn compares(
  turns: [Turn],
  month: YearMonth,
  before: Map<HouseholdId, Standing>,
  after: Map<HouseholdId, Standing>,
  earlier: Bands,
) -> Bool {
  every turn in turns {
    turn.month == month
      and turn.before == before.get(turn.household)
      and turn.after == after.get(turn.household)
      and standing.shift(turn.before, turn.after) != :stays
      and names_new_bands(turn, earlier)
  }
}

proof fn has_ends(history: History, month: YearMonth, from: Int, to: Int, previous: YearMonth) {
  require spans(history, month, from, to)
  claim entry_order.until(history.entries, month.last_day()) == history.entries[..to]
  claim if previous.months_until(month) == 1 {
    entry_order.until(history.entries, previous.last_day()) == history.entries[..from]
  }

  entry_order.splits_at(history.entries, month.last_day(), to)
}

proof fn are_given(
  roll: Roll,
  standings: Map<HouseholdId, Standing>,
  history: History,
  count: Int,
  day: Date,
  bands: Bands,
) {
  require 0 <= count <= history.entries.size and stand_after(roll, standings, history, count, bands)
  require entry_order.until(history.entries, day) == history.entries[..count]
  claim every household: HouseholdId {
    is_given(standings.get(household), history, household, day, bands)
  }

  prove every household: HouseholdId {
    is_given(standings.get(household), history, household, day, bands)
  } by {
    if history.on(day) returns other {
      standing.depends_on_members_alone(roll, other, household, bands)
    }
  }
}

// Comparing the standings on either side of a month's entries gives that month's turns.
pub proof fn closes(
  turns: [Turn],
  month: YearMonth,
  history: History,
  from: Int,
  to: Int,
  was: Roll,
  now: Roll,
  before: Map<HouseholdId, Standing>,
  after: Map<HouseholdId, Standing>,
  earlier: Bands,
  schedule: Schedule,
) {
  spec bands = set_for(month, history, schedule)

  require spans(history, month, from, to) and compares(turns, month, before, after, earlier)
  require every previous: YearMonth {
    previous.months_until(month) != 1 or earlier == set_for(previous, history, schedule)
  }

  require stand_after(was, before, history, from, earlier)
    and stand_after(now, after, history, to, bands)
  require every household: HouseholdId {
    (have_same_members(now, was, household) and not after.has(household))
      or standing.shift(before.get(household), after.get(household)) == :stays
      or any turn in turns { turn.household == household }
  }

  claim every turn in turns { is_real(turn, history, schedule) }
  claim misses_nobody(turns, month, history, schedule)

  has_ends(history, month, from, to, month)
  are_given(now, after, history, to, month.last_day(), bands)
  prove every previous: YearMonth {
    if previous.months_until(month) == 1 {
      every household: HouseholdId {
        is_given(before.get(household), history, household, previous.last_day(), earlier)
      }
    }
  } by {
    has_ends(history, month, from, to, previous)
    are_given(was, before, history, from, previous.last_day(), earlier)
  }

  prove every household: HouseholdId {
    if have_same_members(now, was, household) { before.has(household) == after.has(household) }
  } by {
    standing.depends_on_members_alone(now, was, household, bands)
  }
}

// No band changes in a month that has no entries, and in which no set starts after the opening.
pub proof fn is_quiet(turns: [Turn], month: YearMonth, history: History, schedule: Schedule) {
  spec bands = set_for(month, history, schedule)

  require every entry in history.entries { entry.date.year_month() != month }
  require every set in schedule.sets {
    if set.from is some(start) and start > history.opened { start.year_month() != month }
  }

  claim misses_nobody(turns, month, history, schedule)

  prove every previous: YearMonth {
    every household: HouseholdId {
      if previous.months_until(month) == 1 {
        keeps_band(history, household, previous, month, schedule)
      }
    }
  } by {
    if month.last_day() >= history.opened {
      lasts(
        schedule,
        if previous.last_day() < history.opened { history.opened } else { previous.last_day() },
        month.last_day(),
      )
    }

    filter_same(
      history.entries,
      it => it.date <= previous.last_day(),
      it => it.date <= month.last_day(),
    )
    if history.on(previous.last_day()) returns was and history.on(month.last_day()) returns now {
      standing.depends_on_members_alone(was, now, household, bands)
    }
  }
}

// Replaying some entries and then the next ones is replaying them all.
pub proof fn goes_on(history: History, from: Int, to: Int, was: Roll) {
  require 0 <= from <= to <= history.entries.size
  require every id: PersonId {
    was.people.get(id) == record_after(history.start, history.entries[..from], id)
  }

  claim every id: PersonId {
    record_after(was, history.entries[from..to], id)
      == record_after(history.start, history.entries[..to], id)
  }

  prove every id: PersonId {
    record_after(was, history.entries[from..to], id)
      == record_after(history.start, history.entries[..to], id)
  } by {
    spec (early, late) = (history.entries[..from], history.entries[from..to])
    record_from_entries.goes_on_from(
      history.start.people.get(id),
      record_from_entries.own(early, id),
      record_from_entries.own(late, id),
    )
  }
}
