// The office has the registry, the bands and the queue, and everything that a clerk can do to them.
import json { Json }
import time { Date }
import ./bundles
import ./doubles { Double }
import ./draft
import ./history { Entry, Fault, History, RequestId }
import ./holds { Holds }
import ./obstacles { Obstacle }
import ./person { HouseholdId, Person, PersonId, oldest_age }
import ./registry { Registry }
import ./request { Ask, Request }
import ./schedule { Revision, Schedule }
import ./proofs/as_if_never_approved
import ./proofs/entry_order

part office/holding, office/log, office/taking_back

pub type Document = identity | birth | address | income | custody | death

pub type Verdict =
  | approved
  | returned(reason: Text)
  | held(documents: List<Document>)
  | released
  // They share a name and a birthday, but are two people.
  | told_apart(one: PersonId, other: PersonId)
  | revised(revision: Revision)              // It's about a set of bands, and has no requests.
  | taken_back(approval: Int, reason: Text)  // `approval` is a position in the log, from 0.

pub data Decision { on: Date, verdict: Verdict, requests: List<Request> }

// What became of an earlier request that said the same. `filed` is in the queue or approved.
pub type Repeat = filed | corrected | returned

pub type Refusal =
  | unknown_household
  | before_opening
  | not_born_yet
  | too_old
  | already_filed
  | out_of_date  // The requests have been decided or regrouped since the clerk saw them.
  | on_hold
  | has_obstacles
  | no_reason
  | already_taken_back
  | relied_on  // The other approvals can't stand without it.

pub type Office {
  pub readonly households: Map<HouseholdId, Text>,  // The name of each, including the empty ones.
  pub readonly registry: Registry,
  pub readonly bands: Schedule,
  pub readonly open: List<Request> = [],
  pub readonly awaited: Map<RequestId, List<Document>> = Map(),  // These are `Holds`.
  pub readonly decisions: List<Decision> = [],
  pub readonly corrected: List<Ask> = [],  // What requests said before they were corrected.
  pub readonly next_id: Int = 1,
}
  // Eligibility comes from these two alone. So filing, correcting, holding or returning a request
  // can't change it, and nor can any method that's added later.
  claim every method except [approve, take_back] { identical(@registry, old @registry) }
  claim every method except [revise_bands] { identical(@bands, old @bands) }

  // Holds go by a request's number, so no two requests may share one.
  claim every at in 1..@open.size { Int(@open[at - 1].id) < Int(@open[at].id) }
  claim every request in @open { Int(request.id) < @next_id }

  // While a request waits, only releasing it ends its hold or drops a document. A second hold may
  // add to what it's held for, and so may returning or correcting another request.
  claim every method except [release] {
    every request in @open { holds.keeps(@awaited, old @awaited, request.id) }
  }

  claim every method except [hold, release, send_back, correct] {
    every request in @open { @awaited.get(request.id) == (old @awaited).get(request.id) }
  }

  // No request is lost. It leaves the queue only by a decision that stays in the log.
  claim every method {
    every request in old @open {
      is_among(request.id, @open)
        or (@decisions.last() is some(decision) and decision.requests.has(request))
    }
  }

  // What has once been filed is recognized ever after, so a file can't bring it back as new.
  claim every method {
    every ask: Ask {
      (old self).repeat_of(ask) is none or @repeat_of(ask) is not none
    }
  }

  // Nothing but a clerk's word tells two people apart.
  claim every method except [tell_apart] {
    every one: PersonId {
      every other: PersonId {
        @are_told_apart(one, other) == (old self).are_told_apart(one, other)
      }
    }
  }

  // An approval stands until it's taken back, and never stands again.
  claim every method except [take_back] {
    every at in 0..(old @decisions).size { @stands(at) == (old self).stands(at) }
  }

  // So an approval's numbers are on its own changes alone, which is how a take-back finds them.
  claim every method {
    @keeps_numbers_apart() or not (old self).keeps_numbers_apart()
  }

  // The other approvals can always stand without the newest, which `take_back` then never refuses.
  claim every method {
    @can_spare_newest() or not ((old self).can_spare_newest() and (old self).keeps_numbers_apart())
  }

  claim every method { @decisions.starts_with(old @decisions) }
  claim every method except [name_household] {
    every id, name in old @households { @households.get(id) == name }
  }

pub Office is Json { is_saved = true }

spec fn is_among(id: RequestId, requests: [Request]) -> Bool {
  any request in requests { request.id == id }
}

// No change in the registry has the number of a request that's waiting, or is yet to be filed.
spec fn Office.keeps_numbers_apart(self) -> Bool {
  every entry in @registry.history.entries {
    every id in entry.requests { Int(id) < @next_id and not is_among(id, @open) }
  }
}

// Whoever has the name and birthday that the entry brings has been told apart from its person.
spec fn Office.has_cleared(self, entry: Entry, history: History) -> Bool {
  every id: PersonId {
    if doubles.meets(entry, id, history) { @are_told_apart(entry.change.subject(), id) }
  }
}

// Whether the request can join the queue, if need be in place of another.
spec fn Office.has_room_for(self, ask: Ask, replacing: RequestId?) -> Bool {
  @households.has(ask.filed_by)
    and (every household in ask.change.households() { @households.has(household) })
    and ask.date >= @registry.history.opened
    and (if ask.change is :enter(_, person) {
      person.born <= ask.date and person.age(ask.date) <= 130
    })
    and every other in @open {
      other.id == replacing or Ask { ..other.ask, note: ask.note } != ask
    }
}

pub fn Office.new(
  households: Map<HouseholdId, Text>,
  registry: Registry,
  take bands: Schedule,
) -> Office {
  claim if registry.history.entries.is_empty() { result.keeps_numbers_apart() }
  claim result.can_spare_newest()

  Office { households, registry, bands }
}

// A set that's saved as it was isn't a decision.
pub fn Office.revise_bands(edit self, revision: Revision, today: Date) {
  spec decision = Decision { on: today, verdict: :revised(revision), requests: [] }
  claim if fails { identical(self, old self) } else { @bands.follows(old @bands, revision) }
  claim if succeeds {
    @decisions
      == if revision.before == revision.after {
        old @decisions
      } else {
        old @decisions + [decision]
      }
  }

  claim @open == old @open

  @bands.revise(revision)
  if revision.before != revision.after {
    @decisions.push(Decision { on: today, verdict: :revised(revision), requests: [] })
  }
}

// Adds a household that has nobody in it yet, under the next free code.
pub fn Office.add_household(edit self, name: Str) -> HouseholdId {
  claim not (old @households).has(result) and @households.get(result) == name

  var number = @households.size + 1
  while @households.has(HouseholdId("H{number.zero_pad(2)}")) { number += 1 }
  id = HouseholdId("H{number.zero_pad(2)}")
  @households[id] = name
  id
}

// The same, for a household that a file has given a code. One that's known already keeps its name.
pub fn Office.note_household(edit self, id: HouseholdId, name: Str) {
  if not @households.has(id) { @households[id] = name }
}

// A household with no name goes by its code, and takes the first that it's given.
pub fn Office.name_household(edit self, id: HouseholdId, name: Str) {
  claim every other, known in old @households {
    @households.get(other) == if other == id and known == Text(id) { Text(name) } else { known }
  }

  if @households.get(id) == Text(id) { @households[id] = name }
}

pub fn Office.bundles(self) -> List<List<Request>> { bundles.gather(@open, @registry.history) }

fn Office.check_ask(self, ask: Ask, replacing: RequestId? = none) {
  if (ask.change.households() + [ask.filed_by]).any(household => not @households.has(household)) {
    fail Refusal.unknown_household
  }

  if ask.date < @registry.history.opened { fail Refusal.before_opening }
  if ask.change is :enter(_, person) {
    if person.born > ask.date { fail Refusal.not_born_yet }
    if person.age(ask.date) > oldest_age { fail Refusal.too_old }
  }

  if @open.any(request => request.id != replacing and request.ask.repeats(ask)) {
    fail Refusal.already_filed
  }
}

pub fn Office.has_approved(self, ask: Ask) -> Bool {
  claim result == any at, decision in @decisions {
    @stands(at) and any request in decision.requests { request.ask.repeats(ask) }
  }

  for at, decision in @decisions {
    if decision.requests.any(it => it.ask.repeats(ask)) and @stands(at) { return true }
  }

  false
}

fn Office.has_returned(self, ask: Ask) -> Bool {
  @decisions.any(
    decision => decision.verdict is :returned(_)
      and decision.requests.any(it => it.ask.repeats(ask))
  )
}

// A figure that was both corrected and returned counts as corrected, so that asking for the
// returned ones again never undoes a correction.
pub fn Office.repeat_of(self, ask: Ask) -> Repeat? {
  if @open.any(request => request.ask.repeats(ask)) or @has_approved(ask) { return :filed }
  if @corrected.any(earlier => earlier.repeats(ask)) { return :corrected }
  if @has_returned(ask) { :returned } else { none }
}

pub fn Office.file(edit self, ask: Ask) -> RequestId {
  claim succeeds == (old self).has_room_for(ask, none)
  claim if fails {
    identical(self, old self)
  } else {
    @open == old @open + [Request { id: result, ask }] and @repeat_of(ask) == :filed
  }

  @check_ask(ask)
  id = RequestId(@next_id)
  @open.push(Request { id, ask })
  @next_id += 1
  id
}

// A request that's on hold stays on hold, and so does the rest of its bundle.
pub fn Office.correct(edit self, seen: Request, ask: Ask) {
  claim succeeds == ((old @open).has(seen) and (old self).has_room_for(ask, seen.id))
  claim if fails {
    identical(self, old self)
  } else {
    @open == (old @open).map(it => if it == seen { Request { id: seen.id, ask } } else { it })
      and @awaited == (old self).holds_passed_on([seen])
  }

  at = @open.find(seen) else fail Refusal.out_of_date
  @check_ask(ask, replacing: seen.id)
  @awaited = @holds_passed_on([seen])
  if not ask.repeats(seen.ask) { @corrected.push(seen.ask) }
  @open[at].ask = ask
}

fn Office.are_told_apart(self, one: PersonId, other: PersonId) -> Bool {
  @decisions.any(
    decision => decision.verdict == :told_apart(one, other)
      or decision.verdict == :told_apart(other, one)
  )
}

// Whom these entries might count twice, leaving out the pairs that a clerk has told apart.
pub fn Office.doubles_in(self, entries: [Entry]) -> List<Obstacle> {
  claim if result.is_empty() and @registry.history.plus(entries) returns proposed {
    every entry in entries { @has_cleared(entry, proposed) }
  }

  if not entries.any(entry => entry.change is :enter(_, _)) { return [] }
  proposed = @registry.history.plus(entries)
  entries.flat_map(
    entry => doubles.of(entry, proposed)
      .filter(other => not @are_told_apart(entry.change.subject(), other.id))
      .map(other => Obstacle.double(entry, other))
  )
}

// Records that the person whom a request brings isn't `other`. The request still waits its turn.
pub fn Office.tell_apart(edit self, seen: Request, other: PersonId, today: Date) {
  spec own = seen.ask.change.subject()
  claim succeeds == ((old @open).has(seen) and not (old self).are_told_apart(own, other))
  claim if fails {
    identical(self, old self)
  } else {
    @decisions
      == old @decisions
        + [Decision { on: today, verdict: :told_apart(own, other), requests: [seen] }]
  }

  claim @open == old @open

  id = seen.ask.change.subject()
  if not @open.has(seen) or @are_told_apart(id, other) { fail Refusal.out_of_date }
  @decisions.push(Decision { on: today, verdict: :told_apart(id, other), requests: [seen] })
}

// `bundle` is what the clerk saw, so nothing is approved that wasn't on the screen.
pub fn Office.approve(edit self, bundle: List<Request>, today: Date) {
  spec was = old @registry.history
  spec added = draft.shown(bundle, was)
  claim if fails {
    identical(self, old self)
  } else {
    @follows(old self, Decision { on: today, verdict: :approved, requests: bundle })
  }

  // The history gains what the bundle asked for, with both halves of each move in one entry.
  claim if succeeds {
    is_permutation(@registry.history.entries, was.entries + added)
      and @registry.history.entries == entry_order.merged(was.entries, added)
      and identical(@registry.history.start, was.start)
      and @registry.history.opened == was.opened
  }

  claim if succeeds {
    every entry in @registry.history.entries {
      was.entries.has(entry) or draft.is_asked_for(entry, bundle)
    }
  }

  claim if succeeds {
    every request in bundle { draft.is_granted(request, added) }
  }

  // It can be taken back, which would remove these entries and no others.
  claim if succeeds { @stands((old @decisions).size) }
  claim if succeeds and (old self).keeps_numbers_apart() {
    (every entry in added { draft.is_numbered_from(entry, bundle) })
      and every entry in was.entries { not as_if_never_approved.is_of(entry, bundle) }
  }

  // Only open requests are approved, none of them is on hold, and nothing related is left behind.
  claim if succeeds {
    every request in bundle {
      (old @open).has(request) and not (old @awaited).has(request.id)
    }
  }

  claim if succeeds {
    every left in @open {
      not bundle.has(left)
        and every request in bundle { not bundles.are_related(request, left, was) }
    }
  }

  claim if succeeds { obstacles.gives_own_incomes(bundle, @registry.history) }

  claim if succeeds {
    every entry in added { (old self).has_cleared(entry, @registry.history) }
  }

  // Every change that was approved before stays with its person.
  claim if succeeds {
    every entry in was.entries { not doubles.passes_on(entry, was, @registry.history) }
  }

  // Nothing else stands in a bundle's way.
  claim succeeds
    == ((old self).bundles().has(bundle)
      and not (old self).is_held(bundle)
      and draft.of(bundle).lone.is_empty()
      and obstacles.are_consistent(bundle, was.plus(added))
      and (old self).doubles_in(added).is_empty()
      and doubles.misdirected(was, was.plus(added)).is_empty()
      and was.plus(added).is_sound())

  if not @bundles().has(bundle) { fail Refusal.out_of_date }
  if @is_held(bundle) { fail Refusal.on_hold }

  entries = draft.shown(bundle, @registry.history)
  proposed = @registry.history.plus(entries)
  if not obstacles.in_requests(bundle, proposed).is_empty() { fail Refusal.has_obstacles }
  if not @doubles_in(entries).is_empty() { fail Refusal.has_obstacles }
  if not doubles.misdirected(@registry.history, proposed).is_empty() { fail Refusal.has_obstacles }
  @registry = Registry.of(proposed) catch _ { fail Refusal.has_obstacles }
  @close(Decision { on: today, verdict: :approved, requests: bundle })
  prove every request in bundle {
    Int(request.id) < @next_id and not is_among(request.id, @open)
  }

  prove every entry in @registry.history.entries {
    was.entries.has(entry) or draft.is_numbered_from(entry, bundle)
  }

  proof if (old self).keeps_numbers_apart() {
    as_if_never_approved.restores(was, @registry.history, bundle, entries)
  }
}
