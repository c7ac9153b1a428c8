// Whatever stands in the way of approving a bundle, apart from a hold.
import ./draft
import ./history { Entry, Fault, History }
import ./namesakes { Namesake }
import ./office { Office }
import ./person { Income, Person }
import ./request { Ask, Request }
import ./reused_codes

pub type Obstacle =
  | lone_half(request: Request)
  | conflict(first: Request, second: Request)
  // A household gave the income of someone who isn't its own that day.
  | stranger(request: Request)
  | harm(Harm)

// What would be wrong with the registry after an approval, or after a take-back.
pub type Harm =
  | namesake(entry: Entry, other: Namesake)  // Whom the entry brings might be counted twice.
  | misdirected(entry: Entry, onto: Person)  // An approved change would fall on someone else.
  | fault(Fault)

// Whom the entry brings may be in the registry already.

// `entries` are the bundle's, and `after` is `before` with them in it. An approval passes the whole
// registry, and a review just the part that the bundle touches. Either way, namesakes are looked
// for in the whole.
pub fn of(
  bundle: [Request],
  entries: [Entry],
  before: History,
  after: History,
  office: Office,
) -> List<Obstacle> {
  claim result.is_empty()
    == (draft.of(bundle).lone.is_empty()
      and are_consistent(bundle, after)
      and office.namesakes_in(entries).is_empty()
      and reused_codes.misdirected(before, after).is_empty()
      and after.is_sound())
  claim if result.is_empty() { gives_own_incomes(bundle, after) }
  claim if result.is_empty() and office.registry.history.plus(entries) returns whole {
    every entry in entries { office.has_cleared(entry, whole) }
  }

  claim if result.is_empty() {
    every entry in before.entries { not reused_codes.passes_on(entry, before, after) }
  }

  harms = office.namesakes_in(entries)
    + reused_codes.misdirected(before, after).map((entry, onto) => Harm.misdirected(entry, onto))
    + after.faults().map(fault => Harm.fault(fault))
  in_requests(bundle, after) + harms.map(harm => Obstacle.harm(harm))
}

// The request says what its person earns. A birth doesn't.
spec fn states(ask: Ask, amount: Income) -> Bool {
  ask.change == :income(ask.change.subject(), amount)
    or (ask.kind() == :newcomer and ask.change is :enter(_, person) and person.income == amount)
}

// The two give one person different incomes, or one household different responsible people.
spec fn disagree(one: Ask, other: Ask) -> Bool {
  (one.change.subject() == other.change.subject() and any amount: Income {
    any other_amount: Income {
      amount != other_amount and states(one, amount) and states(other, other_amount)
    }
  })
    or (one.change is :responsible(_, _)
      and other.change is :responsible(_, _)
      and one.change != other.change
      and one.change.households() == other.change.households())
}

// Two answers to one question on one day, where the order of filing would pick the winner.
fn conflict(first: Request, second: Request) -> Bool {
  claim result == (first.ask.date == second.ask.date and disagree(first.ask, second.ask))

  first.ask.date == second.ask.date and match (first.ask.change, second.ask.change) {
    (:responsible(one, home), :responsible(other, other_home)) =>
      home == other_home and one != other
    (one, other) => one.subject() == other.subject()
      and first.ask.stated_income() is some(amount)
      and second.ask.stated_income() is some(other_amount)
      and amount != other_amount
  }
}

fn is_stranger(request: Request, history: History) -> Bool {
  ask = request.ask
  ask.change is :income(id, _) and not history.homes_on(id, ask.date).has(ask.filed_by)
}

pub spec fn are_consistent(bundle: [Request], proposed: History) -> Bool {
  every at, request in bundle {
    not is_stranger(request, proposed)
      and every earlier in bundle[..at] { not conflict(earlier, request) }
  }
}

// A household gives an income only for a day on which the person lives in it.
pub spec fn gives_own_incomes(bundle: [Request], history: History) -> Bool {
  every request in bundle {
    if request.ask.change is :income(id, _) {
      history.houses(id, request.ask.filed_by, request.ask.date)
    }
  }
}

// What's wrong with the requests themselves. `proposed` is the history with the bundle in it.
fn in_requests(bundle: [Request], proposed: History) -> List<Obstacle> {
  claim result.is_empty() == (draft.of(bundle).lone.is_empty() and are_consistent(bundle, proposed))
  claim if result.is_empty() { gives_own_incomes(bundle, proposed) }

  var found = draft.of(bundle).lone.map(request => Obstacle.lone_half(request))
  for at, request in bundle {
    invariant found.is_empty()
      == (draft.of(bundle).lone.is_empty() and are_consistent(bundle[..at], proposed))
    invariant if found.is_empty() { gives_own_incomes(bundle[..at], proposed) }

    if is_stranger(request, proposed) { found.push(:stranger(request)) }
    if bundle[..at].first_where(earlier => conflict(earlier, request)) is some(earlier) {
      found.push(:conflict(earlier, request))
    }
  }

  found
}
