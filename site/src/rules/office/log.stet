// The log of decisions: how one is entered, and what has become of it since.
part of office

spec fn Office.has_open(self, requests: [Request]) -> Bool {
  not requests.is_empty() and every request in requests { @open.has(request) }
}

fn Office.check_open(self, requests: [Request]) {
  if requests.is_empty() or requests.any(request => not @open.has(request)) {
    fail Refusal.out_of_date
  }
}

// The decision has been logged, and has touched no request or hold but its own.
spec fn Office.follows(self, was: Office, decision: Decision) -> Bool {
  is_final = decision.verdict is :approved | :returned(_)
  @decisions == was.decisions + [decision]
    and @open == was.open.filter(request => not (is_final and decision.requests.has(request)))
    and every id: RequestId {
      if not is_among(id, decision.requests) {
        @awaited.get(id) == was.awaited.get(id)
      } else if decision.verdict is :held(documents) {
        holds.has_gained(@awaited, was.awaited, id, documents)
      } else {
        not @awaited.has(id)
      }
    }
}

fn Office.close(edit self, take decision: Decision) {
  proved require decision.verdict is :approved | :returned(_)
  proved require every request in decision.requests { @open.has(request) }
  claim @follows(old self, old decision)
  claim every request in (old decision).requests { not is_among(request.id, @open) }

  prove every later in 0..@open.size {
    every earlier in 0..later { Int(@open[earlier].id) < Int(@open[later].id) }
  }

  @open.retain(request => not decision.requests.has(request))
  holds.lift_all(edit @awaited, decision.requests)
  @decisions.push(decision)
}

// The position in the log of the approval that this decision takes back, if it takes one back.
fn Decision.reverses(self) -> Int? {
  if @verdict is :taken_back(approval, _) { approval } else { none }
}

// Whether the decision at this position in the log is an approval that hasn't been taken back.
pub fn Office.stands(self, at: Int) -> Bool {
  @decisions.get(at) is some(decision)
    and decision.verdict is :approved
    and not @decisions[at..].any(later => later.reverses() == at)
}

// Where each approval that no longer stands was taken back. It's for listing the whole log, which
// would be read once for each row if every row asked `stands`.
pub fn Office.reversals(self) -> Map<Int, Int> {
  claim every at, decision in @decisions {
    @stands(at) == (decision.verdict is :approved and not result.has(at))
  }

  claim every approval, at in result { @decisions.get(at)?.reverses() == approval }

  var found = Map<Int, Int>()
  for at, decision in @decisions {
    invariant every approval in 0..@decisions.size {
      found.has(approval) == any later in approval..at { @decisions[later].reverses() == approval }
    }

    if decision.reverses() is some(approval) and approval <= at { found[approval] = at }
  }

  found
}

// The approval or return that took a request out of the queue, unless it has come back since.
pub fn Office.outcome_of(self, id: RequestId) -> Decision? {
  last = try @decisions.last_where(
    decision => decision.verdict is :approved | :returned(_) | :taken_back(_, _)
      and decision.requests.any(it => it.id == id)
  )
  if last.verdict is :taken_back(_, _) { none } else { last }
}
