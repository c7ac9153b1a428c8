// For proofs: approving a bundle does what its review showed.
import time { Date, YearMonth }
import ../bands { Bands }
import ../draft
import ../history { History }
import ../office { Office }
import ../person { HouseholdId }
import ../review { Effect, Review }
import ../roll { Roll }
import ../standing { Standing }
import ./part_suffices { agree }

// This holds for each review in the queue. It covers every household's people on every day, and the
// figures both on the review's own day and at the end of any month.
pub proof fn approval_does_what_was_shown(office: Office, at: Int, today: Date, month: YearMonth) {
  claim if review.queue(office) returns queue
      and queue.get(at) is some(shown)
      and shown.effects_in(month, office.bands) returns monthly
      and approved(office, shown, today) returns some(now) {
    spec was = office.registry.history
    foretells(shown, was, now)
      and come_true(shown.effects, was, now, shown.day, office.bands.on(shown.day))
      and come_true(monthly, was, now, month.last_day(), office.bands.on(month.last_day()))
  }

  if review.queue(office) returns queue
      and queue.get(at) is some(shown)
      and shown.effects_in(month, office.bands) returns monthly
      and approved(office, shown, today) returns some(now) {
    spec was = office.registry.history

    // The approval adds the very entries that the review added to its part of the history.
    prove foretells(shown, was, now)
    all_carry_over(shown.effects, shown, was, now, shown.day, office.bands.on(shown.day))
    all_carry_over(monthly, shown, was, now, month.last_day(), office.bands.on(month.last_day()))
  }
}

// The history after the bundle is approved, or none if that's refused.
fn approved(office: Office, shown: Review, today: Date) -> History? {
  var next = copy office
  next.approve(shown.requests, today) catch _ { return none }
  next.registry.history
}

spec fn shows(shown: Review, household: HouseholdId) -> Bool {
  any effect in shown.effects { effect.household == household }
}

// Going from `was` to `now` does to each household that's shown just what the review's own two
// histories say, and does nothing to any other.
spec fn foretells(shown: Review, was: History, now: History) -> Bool {
  every household: HouseholdId {
    if shows(shown, household) {
      agree(shown.before, was, household) and agree(shown.after, now, household)
    } else {
      agree(now, was, household)
    }
  }
}

// The effects have the standings that the other screens give for that day, before and after.
spec fn come_true(effects: [Effect], was: History, now: History, day: Date, bands: Bands) -> Bool {
  every effect in effects {
    is_given(effect.before, was, effect.household, day, bands)
      and is_given(effect.after, now, effect.household, day, bands)
  }
}

pub spec fn is_given(
  shown: Standing?,
  history: History,
  household: HouseholdId,
  day: Date,
  bands: Bands,
) -> Bool {
  if history.on(day) returns roll and standing.of(roll, household, bands) returns found {
    shown == found
  }
}

pub spec fn is_found(shown: Standing?, roll: Roll, household: HouseholdId, bands: Bands) -> Bool {
  standing.of(roll, household, bands) returns _ and shown == standing.of(roll, household, bands)
}

// The effects were worked out for this day from the review's own two histories.
pub spec fn are_measured(effects: [Effect], shown: Review, day: Date, bands: Bands) -> Bool {
  shown.before.on(day) returns _ and shown.after.on(day) returns _ and every effect in effects {
    is_found(effect.before, shown.before.on(day), effect.household, bands)
      and is_found(effect.after, shown.after.on(day), effect.household, bands)
  }
}

pub spec fn is_true_to(shown: Review, office: Office) -> Bool {
  spec was = office.registry.history
  draft.shown(shown.requests, was) returns _
    and shown.entries == draft.shown(shown.requests, was)
    and are_measured(shown.effects, shown, shown.day, office.bands.on(shown.day))
    and if was.plus(shown.entries) returns now { foretells(shown, was, now) }
}

proof fn all_carry_over(
  effects: [Effect],
  shown: Review,
  was: History,
  now: History,
  day: Date,
  bands: Bands,
) {
  require foretells(shown, was, now) and are_measured(effects, shown, day, bands)
  require every effect in effects { shows(shown, effect.household) }
  claim come_true(effects, was, now, day, bands)

  prove every effect in effects {
    is_given(effect.before, was, effect.household, day, bands)
      and is_given(effect.after, now, effect.household, day, bands)
  } by {
    carries_over(effect.before, shown.before, was, effect.household, day, bands)
    carries_over(effect.after, shown.after, now, effect.household, day, bands)
  }
}

proof fn carries_over(
  found: Standing?,
  part: History,
  whole: History,
  household: HouseholdId,
  day: Date,
  bands: Bands,
) {
  require agree(part, whole, household)
  require part.on(day) returns _ and is_found(found, part.on(day), household, bands)
  claim is_given(found, whole, household, day, bands)

  if part.on(day) returns one and whole.on(day) returns other {
    standing.depends_on_members_alone(one, other, household, bands)
  }
}
