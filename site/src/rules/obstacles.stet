// Whatever stands in the way of approving a bundle.
import ./draft
import ./history { Fault, History }
import ./request { Request }

pub type Obstacle =
  | lone_half(request: Request)
  | conflict(first: Request, second: Request)
  | stranger(request: Request)  // A household gave the income of someone who has never lived in it.
  | fault(Fault)

// Two answers to one question on one day, where the order of filing would pick the winner.
fn conflict(first: Request, second: Request) -> Bool {
  first.ask.date == second.ask.date and match (first.ask.change, second.ask.change) {
    (:income(one, amount), :income(other, other_amount)) => one == other and amount != other_amount
    (:responsible(one, home), :responsible(other, other_home)) =>
      home == other_home and one != other
    else => false
  }
}

fn is_stranger(request: Request, history: History) -> Bool {
  request.ask.change is :income(id, _)
    and not history.homes_since(id, request.ask.date).is_empty()
    and not history.residents([request.ask.filed_by]).has(id)
}

// What's wrong with the requests themselves. `proposed` is the history with the bundle in it.
pub fn in_requests(bundle: [Request], proposed: History) -> List<Obstacle> {
  claim if result.is_empty() { draft.of(bundle).lone.is_empty() }

  var found = draft.of(bundle).lone.map(request => Obstacle.lone_half(request))
  for at, request in bundle {
    if is_stranger(request, proposed) { found.push(:stranger(request)) }
    if bundle[..at].first_where(earlier => conflict(earlier, request)) is some(earlier) {
      found.push(:conflict(earlier, request))
    }
  }

  found
}
