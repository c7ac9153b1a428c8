// Whatever stands in the way of approving a bundle.
import ./draft
import ./history { Entry, Fault, History, all_take_effect }
import ./person { HouseholdId }
import ./request { Request }
import ./roll { Change }

pub type Obstacle =
  | lone_half(request: Request)
  | conflict(first: Request, second: Request)
  | stranger(request: Request)  // A household gave the income of someone who has never lived in it.
  | fault(Fault)

// Two changes that differ, and set the same person's income or the same household's responsible
// person.
spec fn disagree(one: Change, other: Change) -> Bool {
  one != other
    and ((one is :income(_, _) and other is :income(_, _) and one.subject() == other.subject())
      or (one is :responsible(_, _)
        and other is :responsible(_, _)
        and one.households() == other.households()))
}

// Two answers to one question on one day, where the order of filing would pick the winner.
fn conflict(first: Request, second: Request) -> Bool {
  claim result
    == (first.ask.date == second.ask.date and disagree(first.ask.change, second.ask.change))

  first.ask.date == second.ask.date and match (first.ask.change, second.ask.change) {
    (:income(one, amount), :income(other, other_amount)) => one == other and amount != other_amount
    (:responsible(one, home), :responsible(other, other_home)) =>
      home == other_home and one != other
    else => false
  }
}

// An income for someone who is nowhere in the registry is left for the history to refuse.
spec fn is_for_another_household(request: Request, history: History) -> Bool {
  request.ask.change is :income(id, _)
    and not history.ever_houses(id, request.ask.filed_by)
    and any home: HouseholdId { history.ever_houses(id, home) }
}

fn is_stranger(request: Request, history: History) -> Bool {
  claim result == is_for_another_household(request, history)

  request.ask.change is :income(id, _)
    and not history.homes_since(id, request.ask.date).is_empty()
    and not history.residents([request.ask.filed_by]).has(id)
}

pub spec fn are_consistent(bundle: [Request], proposed: History) -> Bool {
  every at, request in bundle {
    not is_for_another_household(request, proposed)
      and every earlier in bundle[..at] { not conflict(earlier, request) }
  }
}

// Nobody's income is given by a household that they have left, or never come to.
pub spec fn gives_own_incomes(bundle: [Request], history: History) -> Bool {
  every request in bundle {
    if request.ask.change is :income(id, _) { history.houses_since(id, request.ask.filed_by, request.ask.date) }
  }
}

pub proof fn keeps_out_strangers(bundle: [Request], added: [Entry], approved: History) {
  require are_consistent(bundle, approved) and all_take_effect(approved.start, approved.entries)
  require every request in bundle { draft.is_granted(request, added) }
  require every entry in added { approved.entries.has(entry) }
  claim gives_own_incomes(bundle, approved)

  history.concerns_residents(approved)
}

// What's wrong with the requests themselves. `proposed` is the history with the bundle in it.
pub fn in_requests(bundle: [Request], proposed: History) -> List<Obstacle> {
  claim result.is_empty() == (draft.of(bundle).lone.is_empty() and are_consistent(bundle, proposed))

  var found = draft.of(bundle).lone.map(request => Obstacle.lone_half(request))
  for at, request in bundle {
    invariant found.is_empty()
      == (draft.of(bundle).lone.is_empty() and are_consistent(bundle[..at], proposed))

    if is_stranger(request, proposed) { found.push(:stranger(request)) }
    if bundle[..at].first_where(earlier => conflict(earlier, request)) is some(earlier) {
      found.push(:conflict(earlier, request))
    }
  }

  found
}
