// Holding requests for documents, and returning them, which passes their holds on. What each step
// does to the holds themselves is in holds.stet.
part of office

pub fn Office.is_held(self, bundle: [Request]) -> Bool {
  bundle.any(request => @awaited.has(request.id))
}

// They may be on hold already, as when two tabs have asked the question.
pub fn Office.hold(edit self, requests: List<Request>, documents: List<Document>, today: Date) {
  claim succeeds == (old self).has_open(requests)
  claim if succeeds {
    every request in requests { @awaited.has(request.id) }
  }

  claim if fails {
    identical(self, old self)
  } else {
    @follows(old self, Decision { on: today, verdict: :held(documents), requests })
  }

  @check_open(requests)
  holds.add_to_all(edit @awaited, requests, documents)
  @decisions.push(Decision { on: today, verdict: :held(documents), requests })
}

pub fn Office.release(edit self, requests: List<Request>, today: Date) {
  claim succeeds == ((old self).has_open(requests) and (old self).is_held(requests))
  claim if fails {
    identical(self, old self)
  } else {
    @follows(old self, Decision { on: today, verdict: :released, requests })
  }

  @check_open(requests)
  if not @is_held(requests) { fail Refusal.out_of_date }
  holds.lift_all(edit @awaited, requests)
  @decisions.push(Decision { on: today, verdict: :released, requests })
}

// This may be part of a bundle, so that one bad request needn't keep the others waiting.
pub fn Office.send_back(edit self, requests: List<Request>, reason: Str, today: Date) {
  claim succeeds == (old self).has_open(requests)
  claim if fails {
    identical(self, old self)
  } else {
    @follows(
      Office { ..old self, awaited: (old self).holds_passed_on(requests) },
      Decision { on: today, verdict: :returned(reason), requests },
    )
  }

  @check_open(requests)
  @awaited = @holds_passed_on(requests)
  @close(Decision { on: today, verdict: :returned(reason), requests })
}

fn Office.holds_passed_on(self, leaving: [Request]) -> Holds {
  holds.passed_on(@awaited, @bundles(), leaving)
}
