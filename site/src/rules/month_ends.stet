// For proofs: the account has just the changes of band between one month's end and the next.
import time { Date, YearMonth }
import ./account { Turn }
import ./bands { Bands }
import ./history { History, record_after }
import ./life
import ./order
import ./person { HouseholdId, PersonId }
import ./preview { as_member }
import ./promise { is_found, is_given }
import ./roll { Roll }
import ./standing { Standing }

// The turn is a change of band, between the household's standings at the two months' ends.
pub spec fn is_real(turn: Turn, history: History, bands: Bands) -> Bool {
  standing.shift(turn.before, turn.after) != :stays
    and is_given(turn.after, history, turn.household, turn.month.last_day(), bands)
    and every previous: YearMonth {
      if previous.months_until(turn.month) == 1 {
        is_given(turn.before, history, turn.household, previous.last_day(), bands)
      }
    }
}

spec fn keeps_band(
  history: History,
  household: HouseholdId,
  from: Date,
  to: Date,
  bands: Bands,
) -> Bool {
  if history.on(from) returns was
      and history.on(to) returns now
      and standing.of(was, household, bands) returns before
      and standing.of(now, household, bands) returns after {
    standing.shift(before, after) == :stays
  }
}

// Each household has a turn in this month, or else ends it in the band that it began it in.
pub spec fn misses_nobody(turns: [Turn], month: YearMonth, history: History, bands: Bands) -> Bool {
  every previous: YearMonth {
    every household: HouseholdId {
      previous.months_until(month) != 1
        or keeps_band(history, household, previous.last_day(), month.last_day(), bands)
        or any turn in turns { turn.month == month and turn.household == household }
    }
  }
}

// The months are in order, and no household is in one twice.
pub spec fn has_each_once(turns: [Turn]) -> Bool {
  every later in 0..turns.size {
    every earlier in 0..later {
      turns[earlier].month < turns[later].month
        or (turns[earlier].month == turns[later].month
          and turns[earlier].household != turns[later].household)
    }
  }
}

pub spec fn have_same_members(one: Roll, other: Roll, household: HouseholdId) -> Bool {
  every id: PersonId {
    as_member(one.people.get(id), household) == as_member(other.people.get(id), household)
  }
}

// The roll and the standings are those after the history's first `count` entries.
pub spec fn stand_after(
  roll: Roll,
  standings: Map<HouseholdId, Standing>,
  history: History,
  count: Int,
  bands: Bands,
) -> Bool {
  (every id: PersonId {
    roll.people.get(id) == record_after(history.start, history.entries[..count], id)
  }) and every household: HouseholdId { is_found(standings.get(household), roll, household, bands) }
}

// The entries from `from` up to `to` are all those of the month.
pub spec fn spans(history: History, month: YearMonth, from: Int, to: Int) -> Bool {
  0 <= from <= to <= history.entries.size and every at, entry in history.entries {
    (at < from) == (entry.date.year_month() < month)
      and (at < to) == (entry.date.year_month() <= month)
  }
}

// The turns are those of the households whose standings differ in band.
pub spec fn compares(
  turns: [Turn],
  month: YearMonth,
  before: Map<HouseholdId, Standing>,
  after: Map<HouseholdId, Standing>,
) -> Bool {
  every turn in turns {
    turn.month == month
      and turn.before == before.get(turn.household)
      and turn.after == after.get(turn.household)
      and standing.shift(turn.before, turn.after) != :stays
  }
}

proof fn has_ends(history: History, month: YearMonth, from: Int, to: Int, previous: YearMonth) {
  require spans(history, month, from, to)
  claim order.until(history.entries, month.last_day()) == history.entries[..to]
  claim if previous.months_until(month) == 1 {
    order.until(history.entries, previous.last_day()) == history.entries[..from]
  }

  order.splits_at(history.entries, month.last_day(), to)
}

proof fn are_given(
  roll: Roll,
  standings: Map<HouseholdId, Standing>,
  history: History,
  count: Int,
  day: Date,
  bands: Bands,
) {
  require 0 <= count <= history.entries.size and stand_after(roll, standings, history, count, bands)
  require order.until(history.entries, day) == history.entries[..count]
  claim every household: HouseholdId {
    is_given(standings.get(household), history, household, day, bands)
  }

  prove every household: HouseholdId {
    is_given(standings.get(household), history, household, day, bands)
  } by {
    if history.on(day) returns other {
      standing.depends_on_members_alone(roll, other, household, bands)
    }
  }
}

// Comparing the standings on either side of a month's entries gives that month's turns.
pub proof fn closes(
  turns: [Turn],
  month: YearMonth,
  history: History,
  from: Int,
  to: Int,
  was: Roll,
  now: Roll,
  before: Map<HouseholdId, Standing>,
  after: Map<HouseholdId, Standing>,
  bands: Bands,
) {
  require spans(history, month, from, to) and compares(turns, month, before, after)
  require stand_after(was, before, history, from, bands)
    and stand_after(now, after, history, to, bands)
  require every household: HouseholdId {
    have_same_members(now, was, household)
      or standing.shift(before.get(household), after.get(household)) == :stays
      or any turn in turns { turn.household == household }
  }

  claim every turn in turns { is_real(turn, history, bands) }
  claim misses_nobody(turns, month, history, bands)

  has_ends(history, month, from, to, month)
  are_given(now, after, history, to, month.last_day(), bands)
  prove every previous: YearMonth {
    if previous.months_until(month) == 1 {
      every household: HouseholdId {
        is_given(before.get(household), history, household, previous.last_day(), bands)
      }
    }
  } by {
    has_ends(history, month, from, to, previous)
    are_given(was, before, history, from, previous.last_day(), bands)
  }

  prove every household: HouseholdId {
    if have_same_members(now, was, household) { before.get(household) == after.get(household) }
  } by {
    standing.depends_on_members_alone(now, was, household, bands)
  }
}

// No band changes in a month that has no entries.
pub proof fn is_quiet(turns: [Turn], month: YearMonth, history: History, bands: Bands) {
  require every entry in history.entries { entry.date.year_month() != month }
  claim misses_nobody(turns, month, history, bands)

  prove every previous: YearMonth {
    every household: HouseholdId {
      if previous.months_until(month) == 1 {
        keeps_band(history, household, previous.last_day(), month.last_day(), bands)
      }
    }
  } by {
    filter_same(
      history.entries,
      it => it.date <= previous.last_day(),
      it => it.date <= month.last_day(),
    )
    if history.on(previous.last_day()) returns was and history.on(month.last_day()) returns now {
      standing.depends_on_members_alone(was, now, household, bands)
    }
  }
}

// Replaying some entries and then the next ones is replaying them all.
pub proof fn goes_on(history: History, from: Int, to: Int, was: Roll) {
  require 0 <= from <= to <= history.entries.size
  require every id: PersonId {
    was.people.get(id) == record_after(history.start, history.entries[..from], id)
  }

  claim every id: PersonId {
    record_after(was, history.entries[from..to], id)
      == record_after(history.start, history.entries[..to], id)
  }

  prove every id: PersonId {
    record_after(was, history.entries[from..to], id)
      == record_after(history.start, history.entries[..to], id)
  } by {
    spec (early, late) = (history.entries[..from], history.entries[from..to])
    life.goes_on_from(history.start.people.get(id), life.own(early, id), life.own(late, id))
  }
}
