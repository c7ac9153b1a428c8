// Filing and correcting requests, and recognizing one that the office has had before.
part of office

pub fn Office.file(edit self, ask: Ask) -> RequestId {
  claim succeeds == (old self).has_room_for(ask, none)
  claim if fails {
    identical(self, old self)
  } else {
    @open == old @open + [Request { id: result, ask }] and @repeat_of(ask) == :filed
  }

  @check_ask(ask)
  id = RequestId(@next_id)
  @open.push(Request { id, ask })
  @next_id += 1
  id
}

// A request that's on hold stays on hold, and so does the rest of its bundle.
pub fn Office.correct(edit self, seen: Request, ask: Ask) {
  claim succeeds == ((old @open).has(seen) and (old self).has_room_for(ask, seen.id))
  claim if fails {
    identical(self, old self)
  } else {
    @open == (old @open).map(it => if it == seen { Request { id: seen.id, ask } } else { it })
      and @awaited == (old self).holds_passed_on([seen])
  }

  at = @open.find(seen) else fail Refusal.out_of_date
  @check_ask(ask, replacing: seen.id)
  @awaited = @holds_passed_on([seen])
  if not ask.repeats(seen.ask) { @corrected.push(seen.ask) }
  @open[at].ask = ask
}

// Whether the request can join the queue, if need be in place of another.
spec fn Office.has_room_for(self, ask: Ask, replacing: RequestId?) -> Bool {
  @households.has(ask.filed_by)
    and (every household in ask.change.households() { @households.has(household) })
    and ask.date >= @registry.history.opened
    and (if ask.change is :enter(_, person) {
      person.born <= ask.date and person.age(ask.date) <= 130
    })
    and every other in @open {
      other.id == replacing or Ask { ..other.ask, note: ask.note } != ask
    }
}

fn Office.check_ask(self, ask: Ask, replacing: RequestId? = none) {
  if (ask.change.households() + [ask.filed_by]).any(household => not @households.has(household)) {
    fail Refusal.unknown_household
  }

  if ask.date < @registry.history.opened { fail Refusal.before_opening }
  if ask.change is :enter(_, person) {
    if person.born > ask.date { fail Refusal.not_born_yet }
    if person.age(ask.date) > oldest_age { fail Refusal.too_old }
  }

  if @open.any(request => request.id != replacing and request.ask.repeats(ask)) {
    fail Refusal.already_filed
  }
}

// What became of an earlier request that said the same. `filed` is in the queue or approved.
pub type Repeat = filed | corrected | returned

// A figure that was both corrected and returned counts as corrected, so that asking for the
// returned ones again never undoes a correction.
pub fn Office.repeat_of(self, ask: Ask) -> Repeat? {
  if @open.any(request => request.ask.repeats(ask)) or @has_approved(ask) { return :filed }
  if @corrected.any(earlier => earlier.repeats(ask)) { return :corrected }
  if @has_returned(ask) { :returned } else { none }
}

pub fn Office.has_approved(self, ask: Ask) -> Bool {
  claim result == any at, decision in @decisions {
    @stands(at) and any request in decision.requests { request.ask.repeats(ask) }
  }

  for at, decision in @decisions {
    if decision.requests.any(it => it.ask.repeats(ask)) and @stands(at) { return true }
  }

  false
}

fn Office.has_returned(self, ask: Ask) -> Bool {
  @decisions.any(
    decision => decision.verdict is :returned(_)
      and decision.requests.any(it => it.ask.repeats(ask))
  )
}
