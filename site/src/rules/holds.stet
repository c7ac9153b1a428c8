// The documents that requests are held for. A bundle is on hold while any of its requests is, so a
// hold has to be passed on before a request is returned or corrected, which may break the bundle
// up.
import ./history { RequestId }
import ./office { Document, is_among }
import ./request { Request }

// It has just the requests that are on hold.
pub type Holds = Map<RequestId, List<Document>>

pub spec fn awaits(holds: Holds, id: RequestId, document: Document) -> Bool {
  holds.get(id) is some(documents) and documents.has(document)
}

// No request has come off hold, or awaits less than it did.
pub spec fn keeps(now: Holds, was: Holds, id: RequestId) -> Bool {
  (now.has(id) or not was.has(id))
    and every document: Document { awaits(now, id, document) or not awaits(was, id, document) }
}

// The request is on hold for these documents and those that it awaited, and for no others.
pub spec fn has_gained(now: Holds, was: Holds, id: RequestId, documents: [Document]) -> Bool {
  now.has(id) and every document: Document {
    awaits(now, id, document) == (awaits(was, id, document) or documents.has(document))
  }
}

// The bundle is on hold, and one of its requests is leaving.
fn is_disturbed(bundle: [Request], leaving: [Request], holds: Holds) -> Bool {
  bundle.any(request => leaving.has(request)) and bundle.any(request => holds.has(request.id))
}

// The request has a hold of its own, for all that those leaving its bundle were held for.
spec fn has_taken_on(
  id: RequestId,
  bundle: [Request],
  leaving: [Request],
  was: Holds,
  now: Holds,
) -> Bool {
  now.has(id) and every request in bundle {
    every document: Document {
      if leaving.has(request) and awaits(was, request.id, document) { awaits(now, id, document) }
    }
  }
}

pub fn documents_for(requests: [Request], holds: Holds) -> List<Document> {
  claim every document: Document {
    result.has(document) == any request in requests { awaits(holds, request.id, document) }
  }

  Document.all.filter(
    document => requests.any(request => holds.get(request.id) is some(own) and own.has(document))
  )
}

// The holds as they have to be once `leaving` are returned or corrected.
pub fn passed_on(holds: Holds, bundles: [List<Request>], leaving: [Request]) -> Holds {
  claim every id: RequestId { keeps(result, holds, id) }
  claim every bundle in bundles {
    if is_disturbed(bundle, leaving, holds) {
      every request in bundle { has_taken_on(request.id, bundle, leaving, holds, result) }
    }
  }

  claim every id: RequestId {
    result.get(id) == holds.get(id) or any bundle in bundles {
      is_disturbed(bundle, leaving, holds) and any request in bundle { request.id == id }
    }
  }

  var now = copy holds
  for at, bundle in bundles {
    invariant every done in bundles[..at] {
      if is_disturbed(done, leaving, holds) {
        every request in done { has_taken_on(request.id, done, leaving, holds, now) }
      }
    }

    if is_disturbed(bundle, leaving, holds) { pass_within(edit now, bundle, leaving, holds) }
  }

  now
}

fn pass_within(edit now: Holds, bundle: [Request], leaving: [Request], was: Holds) {
  claim every id: RequestId { keeps(now, old now, id) }
  claim every request in bundle { has_taken_on(request.id, bundle, leaving, was, now) }
  claim every id: RequestId {
    now.get(id) == (old now).get(id) or any request in bundle { request.id == id }
  }

  passed = documents_for(bundle.filter(request => leaving.has(request)), was)
  whole = documents_for(bundle, was)
  for at, request in bundle {
    invariant every done in bundle[..at] { has_taken_on(done.id, bundle, leaving, was, now) }

    // A request that only joined the held bundle may have been all that tied others to its hold.
    would_be_free = passed.is_empty() and not was.has(request.id)
    add(edit now, request.id, if would_be_free { whole } else { passed })
  }
}

pub fn add_to_all(edit holds: Holds, requests: [Request], documents: [Document]) {
  claim every request in requests { has_gained(holds, old holds, request.id, documents) }
  claim every id: RequestId {
    holds.get(id) == (old holds).get(id) or any request in requests { request.id == id }
  }

  for at, request in requests {
    invariant every id: RequestId {
      if any done in requests[..at] { done.id == id } {
        has_gained(holds, old holds, id, documents)
      } else {
        holds.get(id) == (old holds).get(id)
      }
    }

    add(edit holds, request.id, documents)
  }
}

pub fn lift_all(edit holds: Holds, requests: [Request]) {
  claim every id: RequestId {
    holds.get(id) == if is_among(id, requests) { none } else { (old holds).get(id) }
  }

  for request in requests { holds.swap_remove(request.id) }
}

fn add(edit holds: Holds, id: RequestId, documents: [Document]) {
  claim has_gained(holds, old holds, id, documents)
  claim keeps(holds, old holds, id)
  claim every other: RequestId { other == id or holds.get(other) == (old holds).get(other) }

  own = copy (holds.get(id) else [])
  holds[id] = Document.all.filter(document => own.has(document) or documents.has(document))
}
