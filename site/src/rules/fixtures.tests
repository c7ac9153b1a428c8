// A small town that the rules' tests share.
import time { Date }
import ./bands { Band, Bands }
import ./history { History, RequestId }
import ./office { Office }
import ./person { HouseholdId, Income, Person, PersonId }
import ./registry { Registry }
import ./request { Ask, Request }
import ./roll { Change, Roll }
import ./schedule { Revision, Schedule }

pub const silva = HouseholdId("silva")
pub const costa = HouseholdId("costa")
pub const new_home = HouseholdId("new")

pub const maria = PersonId("maria")
pub const ana = PersonId("ana")
pub const baby = PersonId("baby")
pub const pedro = PersonId("pedro")
pub const rui = PersonId("rui")

pub fn day(text: Str) -> Date { Date.parse(text) else panic("that isn't a date") }

pub fn born(birthday: Str, home: HouseholdId, income: Income = 0) -> Person {
  Person { name: "Someone", born: day(birthday), income, home }
}

// Maria answers for her daughter Ana, Ana's baby, and Pedro, who turns 16 on 10 June 2026. Rui
// lives alone.
pub fn town() -> Roll {
  Roll {
    people: Map.of_pairs([
      (maria, born("1980-05-01", silva, income: 600)),
      (ana, born("2005-02-01", silva, income: 400)),
      (baby, born("2025-11-20", silva)),
      (pedro, born("2010-06-10", silva)),
      (rui, born("1990-01-01", costa, income: 900)),
    ]),
    responsible: Map.of_pairs([(silva, maria), (costa, rui)]),
  }
}

pub fn usual_bands() -> Bands { poor_up_to(218) }

// The usual bands, but for the limit that decides who is eligible.
pub fn poor_up_to(limit: Income, from: Str? = none) -> Bands {
  list = [
    Band { name: "Extreme", up_to: 109, is_eligible: true },
    Band { name: "Poor", up_to: limit, is_eligible: true },
    Band { name: "Low", up_to: 810.50, is_eligible: false },
  ]
  Bands.of(list, from: from.map(it => day(it))) catch _ { panic("these bands are in order") }
}

// The usual bands, and then these.
pub fn schedule_with(sets: [Bands]) -> Schedule {
  var schedule = Schedule(usual_bands())
  for set in sets {
    schedule.revise(Revision { before: none, after: set }) catch _ { panic("their starts differ") }
  }

  schedule
}

pub fn ask(date: Str, filed_by: HouseholdId, change: Change) -> Ask {
  Ask { date: day(date), filed_by, change }
}

// Numbers the requests from 1.
pub fn numbered(asks: [Ask]) -> List<Request> {
  List.filled_by(asks.size, at => Request { id: RequestId(at + 1), ask: asks[at] })
}

// The town's office, which opened on 1 January 2026, with these requests in its queue.
pub fn office_with(asks: [Ask]) -> Office {
  names = Map.of([silva, costa, new_home], household => (household, Text(household)))
  registry = Registry.of(History { opened: day("2026-01-01"), start: town() })
  var office = Office(names, registry, schedule_with([]))
  for each_ask in asks { _ = office.file(each_ask) }

  office
}

pub fn both_halves(date: Str, id: PersonId, from: HouseholdId, to: HouseholdId) -> List<Ask> {
  [ask(date, from, :move(id, from, to)), ask(date, to, :move(id, from, to))]
}

// Ana moves to a home of her own with her baby, but nobody has been made responsible for it.
pub fn ana_moves_out() -> List<Ask> {
  both_halves("2026-03-10", ana, silva, new_home) + both_halves("2026-03-10", baby, silva, new_home)
}

pub fn add_set(edit office: Office, set: Bands) {
  office.revise_bands(Revision { before: none, after: set }, day("2026-12-01"))
}
