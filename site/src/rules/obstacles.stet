// Whatever stands in the way of approving a bundle.
import ./doubles { Double }
import ./draft
import ./history { Entry, Fault, History }
import ./request { Request }
import ./roll { Change }

pub type Obstacle =
  | lone_half(request: Request)
  | conflict(first: Request, second: Request)
  // A household gave the income of someone who isn't its own that day.
  | stranger(request: Request)
  | double(entry: Entry, other: Double)  // Whom the entry brings may be in the registry already.
  | fault(Fault)

// Two changes that differ, and set the same person's income or the same household's responsible
// person.
spec fn disagree(one: Change, other: Change) -> Bool {
  one != other
    and ((one is :income(_, _) and other is :income(_, _) and one.subject() == other.subject())
      or (one is :responsible(_, _)
        and other is :responsible(_, _)
        and one.households() == other.households()))
}

// Two answers to one question on one day, where the order of filing would pick the winner.
fn conflict(first: Request, second: Request) -> Bool {
  claim result
    == (first.ask.date == second.ask.date and disagree(first.ask.change, second.ask.change))

  first.ask.date == second.ask.date and match (first.ask.change, second.ask.change) {
    (:income(one, amount), :income(other, other_amount)) => one == other and amount != other_amount
    (:responsible(one, home), :responsible(other, other_home)) =>
      home == other_home and one != other
    else => false
  }
}

fn is_stranger(request: Request, history: History) -> Bool {
  ask = request.ask
  ask.change is :income(id, _) and not history.homes_on(id, ask.date).has(ask.filed_by)
}

pub spec fn are_consistent(bundle: [Request], proposed: History) -> Bool {
  every at, request in bundle {
    not is_stranger(request, proposed)
      and every earlier in bundle[..at] { not conflict(earlier, request) }
  }
}

// A household gives an income only for a day on which the person lives in it.
pub spec fn gives_own_incomes(bundle: [Request], history: History) -> Bool {
  every request in bundle {
    if request.ask.change is :income(id, _) {
      history.houses(id, request.ask.filed_by, request.ask.date)
    }
  }
}

// What's wrong with the requests themselves. `proposed` is the history with the bundle in it.
pub fn in_requests(bundle: [Request], proposed: History) -> List<Obstacle> {
  claim result.is_empty() == (draft.of(bundle).lone.is_empty() and are_consistent(bundle, proposed))
  claim if result.is_empty() { gives_own_incomes(bundle, proposed) }

  var found = draft.of(bundle).lone.map(request => Obstacle.lone_half(request))
  for at, request in bundle {
    invariant found.is_empty()
      == (draft.of(bundle).lone.is_empty() and are_consistent(bundle[..at], proposed))
    invariant if found.is_empty() { gives_own_incomes(bundle[..at], proposed) }

    if is_stranger(request, proposed) { found.push(:stranger(request)) }
    if bundle[..at].first_where(earlier => conflict(earlier, request)) is some(earlier) {
      found.push(:conflict(earlier, request))
    }
  }

  found
}
