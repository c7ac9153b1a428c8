// Taking back an approval, which is refused if the other approvals rely on it.
part of office

// `seen` is what the clerk saw at this position in the log, which another tab may have replaced.
pub fn Office.take_back(edit self, at: Int, seen: Decision, reason: Str, today: Date) {
  spec was = old @registry.history
  spec logged = Decision { on: today, verdict: :taken_back(at, reason), requests: seen.requests }
  claim if fails {
    identical(self, old self)
  } else {
    @decisions == old @decisions + [logged]
      and is_permutation(@open, old @open + seen.requests)
      and @awaited == old @awaited
      and every other in 0..(old @decisions).size {
        @stands(other) == (other != at and (old self).stands(other))
      }
  }

  // Its changes leave the history, and the rest stay in their order. `as_if_never_approved` shows
  // that this is the history that the other approvals would have made.
  claim if succeeds {
    @registry.history.entries == as_if_never_approved.others(was.entries, seen.requests)
      and identical(@registry.history.start, was.start)
      and @registry.history.opened == was.opened
  }

  // Unless it only puts the registry back as it once was, it brings nobody back to be counted
  // twice, and gives nobody another's change.
  claim if succeeds and not (old self).is_on_top(at) {
    every entry in @registry.history.entries {
      (old self).meets_nobody_new(entry, @registry.history)
        and (old self).finds_its_person(entry, at, @registry.history)
    }
  }

  // The newest is never refused for the others' sake.
  claim if (old self).is_newest(at)
      and (old self).can_spare_newest()
      and (old @decisions)[at] == seen
      and not reason.is_blank()
      and are_numbered_apart(old @open + seen.requests, old @next_id) {
    succeeds
  }

  // Nothing else stands in its way, however old it is.
  claim succeeds
    == ((old @decisions).get(at) == seen
      and seen.verdict is :approved
      and (old self).stands(at)
      and not reason.is_blank()
      and are_numbered_apart(old @open + seen.requests, old @next_id)
      and (old self).harms_without(at).is_empty())

  @check_standing(at, seen)
  if reason.is_blank() { fail Refusal.no_reason }

  open = with_reopened(@open, seen.requests, @next_id) else fail Refusal.out_of_date
  if not @harms_without(at).is_empty() { fail Refusal.relied_on }
  @registry = Registry.of(@registry.history.without(seen.requests)) catch _ {
    fail Refusal.relied_on
  }

  @open = open
  @decisions.push(Decision { on: today, verdict: :taken_back(at, reason), requests: seen.requests })
}

pub fn Office.check_standing(self, at: Int, seen: Decision) {
  if @decisions.get(at) != seen or seen.verdict is not :approved { fail Refusal.out_of_date }
  if not @stands(at) { fail Refusal.already_taken_back }
}

// Why the changes that the approval at this position made can't leave the registry.
pub fn Office.harms_without(self, at: Int) -> List<Harm> {
  require 0 <= at < @decisions.size
  spec left = @registry.history.without(@decisions[at].requests)
  claim result.is_empty()
    == (left.is_sound()
      and (@is_on_top(at)
        or ((every entry in left.entries { @meets_nobody_new(entry, left) })
          and every entry: Entry { @finds_its_person(entry, at, left) })))

  now = @registry.history.without(@decisions[at].requests)

  // The other two would be judged from a history in which some changes were passed over.
  faults = now.faults()
  if not faults.is_empty() { return faults.map(fault => Harm.fault(fault)) }
  if @is_on_top(at) { return [] }

  @new_namesakes(now) + @misdirections(at, now)
}

// The next three are why the newest approval is never refused for the others' sake. The newest
// (`is_newest`) is always on top (`is_on_top`), so `harms_without` asks only that the history be
// sound without it. That it is (`can_spare_newest`) is something that every method of Office keeps
// true.

// This is an approval, and nothing has been approved or taken back since.
spec fn Office.is_newest(self, at: Int) -> Bool {
  @decisions.get(at)?.verdict == some(Verdict.approved) and every later in at + 1..@decisions.size {
    @decisions[later].verdict is not :approved | :taken_back(_, _)
  }
}

// Whether taking back this approval would put the registry back just as it once was. So it would if
// no later approval stands, and no earlier one has been taken back since.
fn Office.is_on_top(self, at: Int) -> Bool {
  require 0 <= at < @decisions.size
  claim if @is_newest(at) { result }

  for later in at + 1..@decisions.size {
    if @stands(later) or (@decisions[later].verdict is :taken_back(other, _) and other < at) {
      return false
    }
  }

  true
}

spec fn Office.can_spare_newest(self) -> Bool {
  every at, decision in @decisions {
    if @is_newest(at) { @registry.history.without(decision.requests).is_sound() }
  }
}

// Whoever an entry would newly find with its person's name and birthday has been told apart.
spec fn Office.meets_nobody_new(self, entry: Entry, now: History) -> Bool {
  every id: PersonId {
    if namesakes.finds_there(entry, id, now) {
      namesakes.finds_there(entry, id, @registry.history)
        or @are_told_apart(entry.change.subject(), id)
    }
  }
}

fn Office.new_namesakes(self, now: History) -> List<Harm> {
  claim result.is_empty() == every entry in now.entries { @meets_nobody_new(entry, now) }

  var found = List<Harm>()
  for at, entry in now.entries {
    invariant found.is_empty() == every done in now.entries[..at] { @meets_nobody_new(done, now) }

    met = namesakes.newly_met(entry, @registry.history, now)
      .filter(other => not @are_told_apart(entry.change.subject(), other.id))
    prove met.is_empty() == @meets_nobody_new(entry, now)
    found.append(met.map(other => Harm.namesake(entry, other)))
  }

  found
}

// The entry falls on the same person in `now`, or goes back to the one whom it had before the
// approval at this position. Earlier releases let an approval take a change from its person.
spec fn Office.finds_its_person(self, entry: Entry, at: Int, now: History) -> Bool {
  not reused_codes.passes_on(entry, @registry.history, now)
    or reused_codes.falls_on_same_person(entry, @history_before(at), now)
}

fn Office.misdirections(self, at: Int, now: History) -> List<Harm> {
  claim result.is_empty() == every entry: Entry { @finds_its_person(entry, at, now) }

  moved = reused_codes.misdirected(@registry.history, now)
  if moved.is_empty() { return [] }
  meant = reused_codes.subjects(@history_before(at))
  moved
    .filter((entry, onto) => not (meant.get(entry) is some(own) and identity.matches(own, onto)))
    .map((entry, onto) => Harm.misdirected(entry, onto))
}

// The history that the approvals before this position in the log make by themselves.
fn Office.history_before(self, at: Int) -> History {
  since = @decisions[at..].filter(decision => decision.verdict is :approved)
  @registry.history.without(since.flat_map(decision => decision.requests))
}

spec fn are_numbered_apart(requests: [Request], next_id: Int) -> Bool {
  every at, request in requests {
    Int(request.id) < next_id and every earlier in requests[..at] { earlier.id != request.id }
  }
}

// It's none if their numbers clash, as they can only in saved work that was edited by hand.
fn with_reopened(open: [Request], approved: [Request], next_id: Int) -> List<Request>? {
  claim if result is some(merged) {
    is_permutation(merged, open + approved)
      and (every request in merged { Int(request.id) < next_id })
      and every at in 1..merged.size { Int(merged[at - 1].id) < Int(merged[at].id) }
  }

  claim (result is not none) == are_numbered_apart(open + approved, next_id)

  all = (open + approved).sorted_by(request => Int(request.id))
  for at, request in all {
    if Int(request.id) >= next_id or (at > 0 and all[at - 1].id == request.id) { return none }
  }

  all
}
