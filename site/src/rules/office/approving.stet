// Approving a bundle, and telling apart the namesakes who would block it.
part of office

// `bundle` is what the clerk saw, so nothing is approved that wasn't on the screen.
pub fn Office.approve(edit self, bundle: List<Request>, today: Date) {
  spec was = old @registry.history
  spec added = draft.shown(bundle, was)
  claim if fails {
    identical(self, old self)
  } else {
    @follows(old self, Decision { on: today, verdict: :approved, requests: bundle })
  }

  // The history gains what the bundle asked for, with both halves of each move in one entry.
  claim if succeeds {
    is_permutation(@registry.history.entries, was.entries + added)
      and @registry.history.entries == entry_order.merged(was.entries, added)
      and identical(@registry.history.start, was.start)
      and @registry.history.opened == was.opened
  }

  claim if succeeds {
    every entry in @registry.history.entries {
      was.entries.has(entry) or draft.is_asked_for(entry, bundle)
    }
  }

  claim if succeeds {
    every request in bundle { draft.is_granted(request, added) }
  }

  // It can be taken back, which would remove these entries and no others.
  claim if succeeds { @stands((old @decisions).size) }
  claim if succeeds and (old self).keeps_numbers_apart() {
    (every entry in added { draft.is_numbered_from(entry, bundle) })
      and every entry in was.entries { not as_if_never_approved.is_of(entry, bundle) }
  }

  // Only open requests are approved, none of them is on hold, and nothing related is left behind.
  claim if succeeds {
    every request in bundle {
      (old @open).has(request) and not (old @awaited).has(request.id)
    }
  }

  claim if succeeds {
    every left in @open {
      not bundle.has(left)
        and every request in bundle { not bundles.are_related(request, left, was) }
    }
  }

  claim if succeeds { obstacles.gives_own_incomes(bundle, @registry.history) }

  claim if succeeds {
    every entry in added { (old self).has_cleared(entry, @registry.history) }
  }

  // Every change that was approved before stays with its person.
  claim if succeeds {
    every entry in was.entries { not reused_codes.passes_on(entry, was, @registry.history) }
  }

  // Nothing else stands in a bundle's way.
  claim succeeds
    == ((old self).bundles().has(bundle)
      and not (old self).is_held(bundle)
      and draft.of(bundle).lone.is_empty()
      and obstacles.are_consistent(bundle, was.plus(added))
      and (old self).namesakes_in(added).is_empty()
      and reused_codes.misdirected(was, was.plus(added)).is_empty()
      and was.plus(added).is_sound())

  if not @bundles().has(bundle) { fail Refusal.out_of_date }
  if @is_held(bundle) { fail Refusal.on_hold }

  entries = draft.shown(bundle, @registry.history)
  proposed = @registry.history.plus(entries)
  if not obstacles.of(bundle, entries, @registry.history, proposed, self).is_empty() {
    fail Refusal.has_obstacles
  }

  @registry = Registry.of_sound(proposed)
  @close(Decision { on: today, verdict: :approved, requests: bundle })
  prove every request in bundle {
    Int(request.id) < @next_id and not is_among(request.id, @open)
  }

  prove every entry in @registry.history.entries {
    was.entries.has(entry) or draft.is_numbered_from(entry, bundle)
  }

  proof if (old self).keeps_numbers_apart() {
    as_if_never_approved.restores(was, @registry.history, bundle, entries)
  }
}

// Records that the person whom a request brings isn't `other`. The request still waits its turn.
pub fn Office.tell_apart(edit self, seen: Request, other: PersonId, today: Date) {
  spec own = seen.ask.change.subject()
  claim succeeds == ((old @open).has(seen) and not (old self).are_told_apart(own, other))
  claim if fails {
    identical(self, old self)
  } else {
    @decisions
      == old @decisions
        + [Decision { on: today, verdict: :told_apart(own, other), requests: [seen] }]
  }

  claim @open == old @open

  id = seen.ask.change.subject()
  if not @open.has(seen) or @are_told_apart(id, other) { fail Refusal.out_of_date }
  @decisions.push(Decision { on: today, verdict: :told_apart(id, other), requests: [seen] })
}

fn Office.are_told_apart(self, one: PersonId, other: PersonId) -> Bool {
  @decisions.any(
    decision => decision.verdict == :told_apart(one, other)
      or decision.verdict == :told_apart(other, one)
  )
}

// Whoever has the name and birthday that the entry brings has been told apart from its person.
pub spec fn Office.has_cleared(self, entry: Entry, history: History) -> Bool {
  every id: PersonId {
    if namesakes.meets(entry, id, history) { @are_told_apart(entry.change.subject(), id) }
  }
}

// Whom these entries might count twice, leaving out the pairs that a clerk has told apart.
pub fn Office.namesakes_in(self, entries: [Entry]) -> List<Harm> {
  claim if result.is_empty() and @registry.history.plus(entries) returns proposed {
    every entry in entries { @has_cleared(entry, proposed) }
  }

  if not entries.any(entry => entry.change is :enter(_, _)) { return [] }
  proposed = @registry.history.plus(entries)
  entries.flat_map(
    entry => namesakes.of(entry, proposed)
      .filter(other => not @are_told_apart(entry.change.subject(), other.id))
      .map(other => Harm.namesake(entry, other))
  )
}
