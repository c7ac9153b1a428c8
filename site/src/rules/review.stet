// What a clerk sees before deciding: what a bundle would do to each household, and what's in its
// way.
import time { Date, YearMonth }
import ./bands { Bands }
import ./bundles
import ./draft
import ./history { Entry, History, RequestId }
import ./holds
import ./obstacles { Obstacle }
import ./office { Document, Office }
import ./person { HouseholdId }
import ./request { Request }
import ./roll { Roll }
import ./schedule { Schedule }
import ./standing { Shift, Standing }
import ./proofs/approval_as_shown
import ./proofs/part_suffices

const most_months = 12

// One household on one day, without the bundle and with it. Both are under that day's set.
pub data Effect { key household: HouseholdId, before: Standing?, after: Standing? }

pub fn Effect.shift(self) -> Shift { standing.shift(@before, @after) }

pub type Stage = ready | blocked | held

pub data Review {
  key id: RequestId,  // That of its first request.
  requests: List<Request>,
  entries: List<Entry>,
  stage: Stage,
  obstacles: List<Obstacle>,
  awaited: List<Document>,
  day: Date,  // The day of its last change, which is when `effects` are measured.
  effects: List<Effect>,
  before: History,  // These two have only the people who ever live in the bundle's households.
  after: History,
}

// The oldest change comes first.
pub fn queue(office: Office) -> List<Review> {
  claim every review in result { approval_as_shown.is_true_to(review, office) }
  claim is_permutation(result.map(review => review.requests), office.bundles())

  office.bundles().map(bundle => of(bundle, office)).sorted_by(review => review.entries[0].date)
}

fn of(bundle: [Request], office: Office) -> Review {
  claim result.requests == bundle and approval_as_shown.is_true_to(result, office)

  whole = office.registry.history
  households = bundles.households_of(bundle, whole)
  var people = whole.residents(households)
  for request in bundle { people.add(request.ask.change.subject()) }

  entries = draft.shown(bundle, whole)
  before = whole.about(people)
  after = before.plus(entries)
  proof if whole.plus(entries) returns now {
    part_suffices.is_enough(before, after, whole, now, entries, people, households)
  }

  found = obstacles.of(bundle, entries, before, after, office)
    .filter(obstacle => not is_false_alarm(obstacle, households))
  day = entries[entries.size - 1].date
  Review {
    id: bundle[0].id,
    requests: bundle,
    entries,
    stage: if office.is_held(bundle) {
      :held
    } else if found.is_empty() {
      :ready
    } else {
      :blocked
    },
    obstacles: found,
    awaited: holds.documents_for(bundle, office.awaited),
    day,
    effects: compare(households, before.on(day), after.on(day), office.bands.on(day)),
    before,
    after,
  }
}

// Other households are only partly in a review's history, so they may seem to have nobody
// responsible.
fn is_false_alarm(obstacle: Obstacle, households: [HouseholdId]) -> Bool {
  obstacle is :harm(:fault(:unattended(household, _))) and not households.has(household)
}

fn compare(households: [HouseholdId], before: Roll, after: Roll, bands: Bands) -> List<Effect> {
  claim result.map(effect => effect.household) == households
  claim every effect in result {
    approval_as_shown.is_found(effect.before, before, effect.household, bands)
      and approval_as_shown.is_found(effect.after, after, effect.household, bands)
  }

  households.map(household => Effect {
    household,
    before: standing.of(before, household, bands),
    after: standing.of(after, household, bands),
  })
}

// The same households as in `effects`, at the end of a month.
pub fn Review.effects_in(self, month: YearMonth, schedule: Schedule) -> List<Effect> {
  claim result.map(effect => effect.household) == @effects.map(effect => effect.household)
  claim approval_as_shown.are_measured(
    result,
    self,
    month.last_day(),
    schedule.on(month.last_day()),
  )

  day = month.last_day()
  households = @effects.map(effect => effect.household)
  compare(households, @before.on(day), @after.on(day), schedule.on(day))
}

// The months that show the bundle's effect, including how it meets changes that are approved for
// later and sets that start later. If that's more than a year of them, those in which nothing
// happens are left out.
pub fn Review.months(self, schedule: Schedule) -> List<YearMonth> {
  claim every set in schedule.sets {
    if set.from is some(start) and start >= @entries[0].date { result.has(start.year_month()) }
  }

  first = @entries[0].date.year_month()
  eventful = @after.eventful_months(first, schedule.starts())
  last = eventful[eventful.size - 1]
  prove every set in schedule.sets {
    if set.from is some(start) and start >= @entries[0].date { eventful.has(start.year_month()) }
  }

  from = if first > @after.opened.year_month() { first.plus_months(-1) else first } else { first }
  to = last.plus_months(max(1, 5 - from.months_until(last))) else last
  if from.months_until(to) < most_months {
    span = from.through(to)
    prove every month in eventful { span.get(from.months_until(month)) == month }
    return span
  }

  if from < first { [from] + eventful } else { eventful }
}

// The bundle would give a household the transfer, or take it away. `month` is the first that ends
// that way, and is none if it's so on the review's own day.
pub data Swing { household: HouseholdId, shift: Shift, month: YearMonth? }

spec fn tell_of(swings: [Swing], effects: [Effect]) -> Bool {
  every effect in effects {
    if effect.shift() is :gains | :loses {
      any swing in swings {
        swing.household == effect.household and swing.shift == effect.shift()
      }
    }
  }
}

pub fn Review.swings(self, schedule: Schedule) -> List<Swing> {
  // No household gains or loses the transfer without the clerk being told.
  claim tell_of(result, @effects)
  claim every month in @months(schedule) { tell_of(result, @effects_in(month, schedule)) }

  var found = List<Swing>()
  note_swings(edit found, @effects, none)
  months = @months(schedule)
  for at, month in months {
    invariant every done in months[..at] { tell_of(found, @effects_in(done, schedule)) }

    note_swings(edit found, @effects_in(month, schedule), month)
  }

  found
}

fn note_swings(edit swings: List<Swing>, effects: [Effect], month: YearMonth?) {
  claim tell_of(swings, effects) and every swing in old swings { swings.has(swing) }

  for effect in effects {
    (household, shift) = (effect.household, effect.shift())
    if shift is :gains | :loses
        and not swings.any(it => it.household == household and it.shift == shift) {
      swings.push(Swing { household, shift, month })
    }
  }
}

// The change that says most about the bundle, which is its first move if it has one.
pub fn Review.headline(self) -> Entry {
  @entries.first_where(entry => entry.change is :move(_, _, _) | :exit(_, _)) else @entries[0]
}

// The households that would have members, but nobody to answer for them.
pub fn Review.without_responsible(self) -> List<HouseholdId> {
  roll = @after.on(@day)
  @effects
    .filter(effect => effect.after is not none and not roll.has_responsible(effect.household, @day))
    .map(effect => effect.household)
}
