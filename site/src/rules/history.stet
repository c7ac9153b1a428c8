// A history is the roll on the day that the registry opened, and the dated changes since. It may
// have faults, as when it shows what would happen if a bundle were approved.
import json { Json }
import time { Date, YearMonth }
import ./person { HouseholdId, Person, PersonId }
import ./request { Request }
import ./roll { Change, Misfit, Roll }
import ./proofs/as_if_never_approved
import ./proofs/entry_order
import ./proofs/part_suffices
import ./proofs/record_from_entries

pub type RequestId = distinct Int

// A change, the day when it takes effect, and the requests that asked for it.
pub data Entry { date: Date, change: Change, requests: List<RequestId> }
pub Entry is Json

pub data History { opened: Date, start: Roll, entries: List<Entry> = [] }
pub History is Json

pub type Fault =
  | too_early(entry: Entry)
  | misfit(entry: Entry, reason: Misfit)
  | unattended(household: HouseholdId, since: Date)

fn changed(roll: Roll, entry: Entry) -> Roll {
  var next = copy roll
  next.apply(entry.change, entry.date)
  next
}

// What the entries up to `day` make of a roll.
spec fn replayed(start: Roll, entries: [Entry], day: Date) -> Roll {
  last = entries.last() else return start
  before = replayed(start, entries[..entries.size - 1], day)
  if last.date <= day { changed(before, last) } else { before }
}

// What the entries make of one person's record.
pub spec fn record_after(start: Roll, entries: [Entry], id: PersonId) -> Person? {
  record_from_entries.after_all(start.people.get(id), record_from_entries.own(entries, id))
}

// Someone's record at the end of a day.
pub spec fn History.record(self, id: PersonId, day: Date) -> Person? {
  record_after(@start, entry_order.until(@entries, day), id)
}

// The roll at the end of a day.
pub fn History.on(self, day: Date) -> Roll {
  claim identical(result, replayed(@start, @entries, day))
  claim every id: PersonId { result.people.get(id) == @record(id, day) }

  var roll = copy @start
  for at, entry in @entries {
    invariant every id: PersonId {
      roll.people.get(id) == record_after(@start, entry_order.until(@entries[..at], day), id)
    }

    if entry.date <= day { roll.apply(entry.change, entry.date) }
  }

  roll
}

pub spec fn History.always_protects_children(self) -> Bool {
  every day: Date {
    day < @opened or replayed(@start, @entries, day).protects_children(day)
  }
}

pub spec fn History.is_in_order(self) -> Bool {
  entry_order.is_by_date(@entries) and every entry in @entries { @opened <= entry.date }
}

// Each of these entries fits the roll as those before it leave it, so none is passed over.
pub spec fn all_take_effect(start: Roll, entries: [Entry]) -> Bool {
  every at, entry in entries {
    record_from_entries.fits(
      record_after(start, entries[..at], entry.change.subject()),
      entry.change,
      entry.date,
    )
  }
}

pub spec fn History.is_sound(self) -> Bool {
  @is_in_order() and all_take_effect(@start, @entries) and @always_protects_children()
}

// Entries for later days make no difference to a day.
proof fn ignores_later(start: Roll, entries: [Entry], count: Int, day: Date) {
  require 0 <= count <= entries.size and every entry in entries[count..] { entry.date > day }
  claim identical(replayed(start, entries, day), replayed(start, entries[..count], day))

  if count < entries.size {
    ignores_later(start, entries[..entries.size - 1], count, day)
  }
}

// People only get older, so a roll that's safe today stays safe until it's changed.
proof fn stays_safe(roll: Roll, today: Date) {
  require roll.protects_children(today)
  claim every day: Date { day < today or roll.protects_children(day) }
}

// Replays the whole history, so a backdated change is also tried against those that come after it.
// Children are looked at once a day is over, which lets a mother and her baby move on the same day.
pub fn History.faults(self) -> List<Fault> {
  claim result.is_empty() == @is_sound()

  var faults = List<Fault>(), roll = copy @start, today = @opened
  for at, entry in @entries {
    invariant if @is_sound() {
      faults.is_empty() and (today == @opened or (at > 0 and today == @entries[at - 1].date))
    }

    invariant if faults.is_empty() { all_take_effect(@start, @entries[..at]) }
    invariant if faults.is_empty() {
      every id: PersonId {
        roll.people.get(id) == record_after(@start, @entries[..at], id)
      }
    }

    invariant if faults.is_empty() {
      @opened <= today
        and entry_order.is_by_date(@entries[..at])
        and every seen in @entries[..at] { @opened <= seen.date <= today }
    }

    // The days before `today` have been checked, and `roll` stands for every day from then on.
    invariant if faults.is_empty() {
      every day: Date {
        spec then = replayed(@start, @entries[..at], day)
        if day >= today {
          identical(then, roll)
        } else {
          day < @opened or then.protects_children(day)
        }
      }
    }

    if entry.date < today {
      faults.push(:too_early(entry))
      continue
    }

    proof if @is_sound() and entry.date > today { ignores_later(@start, @entries, at, today) }
    if entry.date > today { note_unattended(edit faults, roll, today) }
    today = entry.date
    if roll.misfit(entry.change, today) is some(reason) { faults.push(:misfit(entry, reason)) }
    roll.apply(entry.change, today)
  }

  note_unattended(edit faults, roll, today)
  faults
}

// Each household is reported once, on the first day that its children have nobody.
fn note_unattended(edit faults: List<Fault>, roll: Roll, today: Date) {
  claim if faults.is_empty() {
    (old faults).is_empty() and every day: Date { day < today or roll.protects_children(day) }
  }

  claim if roll.protects_children(today) { faults == old faults }

  households = roll.unattended(today)
  for household in households {
    invariant if faults.is_empty() {
      (old faults).is_empty() and every other in households { _rest.has(other) }
    }

    if not faults.any(fault => fault is :unattended(known, _) and known == household) {
      faults.push(:unattended(household, today))
    }
  }

  proof if faults.is_empty() { stays_safe(roll, today) }
}

// `first`, and then each later month that has an entry or one of `starts`. Between these, no
// household's standing can change.
pub fn History.eventful_months(self, first: YearMonth, starts: [Date]) -> List<YearMonth> {
  claim result.size >= 1 and result[0] == first
  claim every later in 0..result.size {
    every earlier in 0..later { result[earlier] < result[later] }
  }

  claim every entry in @entries {
    entry.date.year_month() < first or result.has(entry.date.year_month())
  }

  claim every start in starts { start.year_month() < first or result.has(start.year_month()) }

  months = (@entries.map(entry => entry.date) + starts).map(date => date.year_month())
  [first] + Set.of(months.filter(month => month > first)).keys().sorted()
}

// The history with more entries. On any one day, they come after those that were there already.
pub fn History.plus(self, more: [Entry]) -> History {
  claim result.opened == @opened and identical(result.start, @start)
  claim is_permutation(result.entries, @entries + more)
  claim if entry_order.is_by_date(@entries) {
    result.entries == entry_order.merged(@entries, more) and entry_order.is_by_date(result.entries)
  }

  var entries = copy @entries
  for done, entry in more {
    invariant is_permutation(entries, @entries + more[..done])
    invariant if entry_order.is_by_date(@entries) {
      entries == entry_order.merged(@entries, more[..done]) and entry_order.is_by_date(entries)
    }

    at = entries.partition_point(it => it.date <= entry.date)
    proof if entry_order.is_by_date(@entries) { entry_order.splits_at(entries, entry.date, at) }
    entries.insert(at, entry)
  }

  History { ..self, entries }
}

pub fn Entry.comes_from(self, requests: [Request]) -> Bool {
  requests.any(request => @requests.has(request.id))
}

// The history without the entries that these requests asked for. The rest keep their order.
pub fn History.without(self, requests: [Request]) -> History {
  claim result.opened == @opened and identical(result.start, @start)
  claim result.entries == as_if_never_approved.others(@entries, requests)

  History { ..copy self, entries: @entries.filter(entry => not entry.comes_from(requests)) }
}

// Whether someone starts in this household or ever arrives there.
spec fn comes_to(start: Roll, entries: [Entry], id: PersonId, household: HouseholdId) -> Bool {
  start.lives_in(id, household) or any entry in entries {
    entry.change.subject() == id and record_from_entries.arrival(entry.change) == household
  }
}

pub spec fn History.ever_houses(self, id: PersonId, household: HouseholdId) -> Bool {
  comes_to(@start, @entries, id, household)
}

// Whether `homes` has where someone lives on this day, and everywhere that they go after it.
pub spec fn follows_from(
  start: Roll,
  entries: [Entry],
  id: PersonId,
  day: Date,
  homes: [HouseholdId],
) -> Bool {
  record_from_entries.is_within(record_after(start, entry_order.until(entries, day), id), homes)
    and every entry in entries {
      if entry.change.subject() == id
          and entry.date > day
          and record_from_entries.arrival(entry.change) is some(home) {
        homes.has(home)
      }
    }
}

// The households that someone is in on a day or at any time after it. If they've left the registry
// by then, it has the last one that they were in.
pub fn History.homes_since(self, id: PersonId, day: Date) -> List<HouseholdId> {
  claim every home in result { @ever_houses(id, home) }
  claim result.is_empty() == not any home: HouseholdId { @ever_houses(id, home) }
  claim if @is_in_order() and all_take_effect(@start, @entries) {
    follows_from(@start, @entries, id, day, result)
  }

  var homes = List<HouseholdId>()
  if @start.people.get(id) is some(person) { homes.push(person.home) }
  for at, entry in @entries {
    invariant every home in homes { @ever_houses(id, home) }
    invariant if homes.is_empty() {
      not @start.people.has(id) and every seen in @entries[..at] {
        seen.change.subject() != id or record_from_entries.arrival(seen.change) is none
      }
    }

    invariant if @is_in_order() and all_take_effect(@start, @entries) {
      follows_from(@start, @entries[..at], id, day, homes)
    }

    proof if @is_in_order() and entry.date <= day { entry_order.splits_at(@entries[..at], day, at) }
    home = match entry.change {
      :enter(who, person) if who == id => person.home
      :move(who, _, to) if who == id => to
      else => continue
    }

    if entry.date <= day { homes.clear() }
    homes.push(home)
  }

  homes
}

spec fn leaves(entries: [Entry], id: PersonId, household: HouseholdId, day: Date) -> Bool {
  any entry in entries {
    entry.date == day
      and entry.change is :move(who, from, _) | :exit(who, from)
      and who == id
      and from == household
  }
}

// Someone is in this household at the end of a day, or has left it during that day.
pub spec fn History.houses(self, id: PersonId, household: HouseholdId, day: Date) -> Bool {
  @record(id, day)?.home == household or leaves(@entries, id, household, day)
}

// The households that someone leaves during a day, and then the one that they end it in.
pub fn History.homes_on(self, id: PersonId, day: Date) -> List<HouseholdId> {
  claim every household: HouseholdId { result.has(household) == @houses(id, household, day) }

  var homes = List<HouseholdId>()
  for at, entry in @entries {
    invariant every home: HouseholdId { homes.has(home) == leaves(@entries[..at], id, home, day) }

    if entry.date == day and entry.change is :move(who, from, _) | :exit(who, from) and who == id {
      homes.push(from)
    }
  }

  if @on(day).people.get(id) is some(person) { homes.push(person.home) }
  homes
}

// Everyone who is ever in one of these households.
pub fn History.residents(self, households: [HouseholdId]) -> Set<PersonId> {
  claim every id: PersonId {
    result.has(id) == any household in households { @ever_houses(id, household) }
  }

  var found = Set<PersonId>()
  for id, person in @start.people {
    invariant every who: PersonId {
      found.has(who)
        == (not _rest.has(who) and @start.people.get(who) is some(it) and households.has(it.home))
    }

    if households.has(person.home) { found.add(id) }
  }

  for at, entry in @entries {
    invariant every who: PersonId {
      found.has(who) == any home in households { comes_to(@start, @entries[..at], who, home) }
    }

    match entry.change {
      :enter(id, person) if households.has(person.home) => found.add(id)
      :move(id, _, to) if households.has(to) => found.add(id)
      else => {}
    }
  }

  found
}

// The part of the history that's about these people. It gives the same answers as the whole for
// any household whose residents are all among them, and is much quicker to replay.
pub fn History.about(self, people: Set<PersonId>) -> History {
  claim part_suffices.is_part(result, self, people)

  History {
    opened: @opened,
    start: Roll {
      people: @start.people.filter((id, _) => people.has(id)),
      responsible: @start.responsible.filter((_, id) => people.has(id)),
    },
    entries: @entries.filter(entry => people.has(entry.change.subject())),
  }
}
