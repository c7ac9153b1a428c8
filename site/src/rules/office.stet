// The office has the registry, the bands and the queue, and everything that a clerk can do to them.
// Each kind of step has a part in office/, and the claims on `Office` here cover all of the parts.
import json { Json }
import time { Date }
import ./bundles
import ./draft
import ./history { Entry, Fault, History, RequestId }
import ./holds { Holds }
import ./household_names
import ./identity
import ./namesakes { Namesake }
import ./obstacles { Harm }
import ./person { HouseholdId, Person, PersonId, oldest_age }
import ./registry { Registry }
import ./request { Ask, Request }
import ./reused_codes
import ./schedule { Revision, Schedule }
import ./proofs/as_if_never_approved
import ./proofs/entry_order

part office/approving, office/filing, office/holding, office/log, office/taking_back

pub type Document = identity | birth | address | income | custody | death

pub type Verdict =
  | approved
  | returned(reason: Text)
  | held(documents: List<Document>)
  | released
  // They share a name and a birthday, but are two people.
  | told_apart(one: PersonId, other: PersonId)
  | revised(revision: Revision)              // It's about a set of bands, and has no requests.
  | taken_back(approval: Int, reason: Text)  // `approval` is a position in the log, from 0.

pub data Decision { on: Date, verdict: Verdict, requests: List<Request> }

pub type Refusal =
  | unknown_household
  | before_opening
  | not_born_yet
  | too_old
  | already_filed
  | out_of_date  // The requests have been decided or regrouped since the clerk saw them.
  | on_hold
  | has_obstacles
  | no_reason
  | already_taken_back
  | relied_on  // The other approvals can't stand without it.

pub type Office {
  pub readonly households: Map<HouseholdId, Text>,  // Even empty ones. See `household_names`.
  pub readonly registry: Registry,
  pub readonly bands: Schedule,
  pub readonly open: List<Request> = [],
  pub readonly awaited: Map<RequestId, List<Document>> = Map(),  // These are `Holds`.
  pub readonly decisions: List<Decision> = [],
  pub readonly corrected: List<Ask> = [],  // What requests said before they were corrected.
  pub readonly next_id: Int = 1,
}
  // Eligibility comes from these two alone. So filing, correcting, holding or returning a request
  // can't change it, and nor can any method that's added later.
  claim every method except [approve, take_back] { identical(@registry, old @registry) }
  claim every method except [revise_bands] { identical(@bands, old @bands) }

  // Holds go by a request's number, so no two requests may share one.
  claim every at in 1..@open.size { Int(@open[at - 1].id) < Int(@open[at].id) }
  claim every request in @open { Int(request.id) < @next_id }

  // While a request waits, only releasing it ends its hold or drops a document. A second hold may
  // add to what it's held for, and so may returning or correcting another request.
  claim every method except [release] {
    every request in @open { holds.keeps(@awaited, old @awaited, request.id) }
  }

  claim every method except [hold, release, send_back, correct] {
    every request in @open { @awaited.get(request.id) == (old @awaited).get(request.id) }
  }

  // No request is lost. It leaves the queue only by a decision that stays in the log.
  claim every method {
    every request in old @open {
      is_among(request.id, @open)
        or (@decisions.last() is some(decision) and decision.requests.has(request))
    }
  }

  // What has once been filed is recognized ever after, so a file can't bring it back as new.
  claim every method {
    every ask: Ask {
      (old self).repeat_of(ask) is none or @repeat_of(ask) is not none
    }
  }

  // Nothing but a clerk's word tells two people apart.
  claim every method except [tell_apart] {
    every one: PersonId {
      every other: PersonId {
        @are_told_apart(one, other) == (old self).are_told_apart(one, other)
      }
    }
  }

  // An approval stands until it's taken back, and never stands again.
  claim every method except [take_back] {
    every at in 0..(old @decisions).size { @stands(at) == (old self).stands(at) }
  }

  // So an approval's numbers are on its own changes alone, which is how a take-back finds them.
  claim every method {
    @keeps_numbers_apart() or not (old self).keeps_numbers_apart()
  }

  // The other approvals can always stand without the newest, which `take_back` then never refuses.
  claim every method {
    @can_spare_newest() or not ((old self).can_spare_newest() and (old self).keeps_numbers_apart())
  }

  claim every method { @decisions.starts_with(old @decisions) }
  claim every method except [name_household_if_unnamed] {
    every id, name in old @households { @households.get(id) == name }
  }

pub Office is Json { is_saved = true }

pub spec fn is_among(id: RequestId, requests: [Request]) -> Bool {
  any request in requests { request.id == id }
}

// No change in the registry has the number of a request that's waiting, or is yet to be filed.
spec fn Office.keeps_numbers_apart(self) -> Bool {
  every entry in @registry.history.entries {
    every id in entry.requests { Int(id) < @next_id and not is_among(id, @open) }
  }
}

pub fn Office.new(
  households: Map<HouseholdId, Text>,
  registry: Registry,
  take bands: Schedule,
) -> Office {
  claim if registry.history.entries.is_empty() { result.keeps_numbers_apart() }
  claim result.can_spare_newest()

  Office { households, registry, bands }
}

// A set that's saved as it was isn't a decision.
pub fn Office.revise_bands(edit self, revision: Revision, today: Date) {
  spec decision = Decision { on: today, verdict: :revised(revision), requests: [] }
  claim if fails { identical(self, old self) } else { @bands.follows(old @bands, revision) }
  claim if succeeds {
    @decisions
      == if revision.before == revision.after {
        old @decisions
      } else {
        old @decisions + [decision]
      }
  }

  claim @open == old @open

  @bands.revise(revision)
  if revision.before != revision.after {
    @decisions.push(Decision { on: today, verdict: :revised(revision), requests: [] })
  }
}

// Adds a household that has nobody in it yet, under the next free code.
pub fn Office.add_household(edit self, name: Str) -> HouseholdId {
  claim not (old @households).has(result) and @households.get(result) == name

  var number = @households.size + 1
  while @households.has(HouseholdId("H{number.zero_pad(2)}")) { number += 1 }
  id = HouseholdId("H{number.zero_pad(2)}")
  @households[id] = name
  id
}

// The same, for a household that a file has given a code. One that's known already stays as it is.
pub fn Office.add_household_if_unknown(edit self, id: HouseholdId, name: Str? = none) {
  household_names.add_if_unknown(edit @households, id, name: name)
}

// A household that has only its code takes the first name that it's given.
pub fn Office.name_household_if_unnamed(edit self, id: HouseholdId, name: Str) {
  claim every other, known in old @households {
    @households.get(other) == if other == id and known == Text(id) { Text(name) } else { known }
  }

  if @households.has(id) and household_names.given_to(id, @households) is none {
    @households[id] = name
  }
}

pub fn Office.bundles(self) -> List<List<Request>> { bundles.gather(@open, @registry.history) }
