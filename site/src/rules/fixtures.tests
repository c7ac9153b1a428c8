// A small town that the rules' tests share.
import time { Date }
import ./bands { Band, Bands }
import ./history { RequestId }
import ./person { HouseholdId, Income, Person, PersonId }
import ./request { Ask, Request }
import ./roll { Change, Roll }

pub const silva = HouseholdId("silva")
pub const costa = HouseholdId("costa")
pub const new_home = HouseholdId("new")

pub const maria = PersonId("maria")
pub const ana = PersonId("ana")
pub const baby = PersonId("baby")
pub const pedro = PersonId("pedro")
pub const rui = PersonId("rui")

pub fn day(text: Str) -> Date { Date.parse(text) else panic("that isn't a date") }

pub fn born(birthday: Str, home: HouseholdId, income: Income = 0) -> Person {
  Person { name: "Someone", born: day(birthday), income, home }
}

// Maria answers for her daughter Ana, Ana's baby, and Pedro, who turns 16 on 10 June 2026. Rui
// lives alone.
pub fn town() -> Roll {
  Roll {
    people: Map.of_pairs([
      (maria, born("1980-05-01", silva, income: 600)),
      (ana, born("2005-02-01", silva, income: 400)),
      (baby, born("2025-11-20", silva)),
      (pedro, born("2010-06-10", silva)),
      (rui, born("1990-01-01", costa, income: 900)),
    ]),
    responsible: Map.of_pairs([(silva, maria), (costa, rui)]),
  }
}

pub fn usual_bands() -> Bands {
  Bands.of([
    Band { name: "Extreme", up_to: 109, is_eligible: true },
    Band { name: "Poor", up_to: 218, is_eligible: true },
    Band { name: "Low", up_to: 810.50, is_eligible: false },
  ]) catch _ {
    panic("these bands are in order")
  }
}

pub fn ask(date: Str, filed_by: HouseholdId, change: Change) -> Ask {
  Ask { date: day(date), filed_by, change }
}

// Numbers the requests from 1.
pub fn numbered(asks: [Ask]) -> List<Request> {
  List.filled_by(asks.size, at => Request { id: RequestId(at + 1), ask: asks[at] })
}
