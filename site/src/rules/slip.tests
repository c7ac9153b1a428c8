import ./fixtures { ask, costa, day, silva }

const march = day("2026-03-01")
const ivo = PersonId("ivo")

// Every field is filled, as in a form whose kind has been changed, so each kind has to pick its
// own.
fn filled(kind: Kind) -> Slip {
  Slip {
    kind,
    date: march,
    household: " silva",
    person: "ivo ",
    other_household: "costa",
    income: 50.25,
    name: " Ivo ",
    born: day("1990-01-01"),
  }
}

test "each kind of slip asks for what was written on it" {
  changes: List<Change> = [
    :enter(ivo, Person { name: "Ivo", born: march, income: 0, home: silva }),
    :enter(ivo, Person { name: "Ivo", born: day("1990-01-01"), income: 50.25, home: silva }),
    :move(ivo, silva, costa),
    :move(ivo, costa, silva),
    :income(ivo, 50.25),
    :responsible(ivo, silva),
    :exit(ivo, silva),
  ]
  for at, kind in Kind.all {
    expect filled(kind).ask() == ask("2026-03-01", silva, changes[at])
  }
}

test "a blank isn't taken for an income of 0, or for a birth on the day" {
  expect Slip { ..filled(:newcomer), income: none }.ask() fails BadSlip.blank(:income)
  expect Slip { ..filled(:income), income: none }.ask() fails BadSlip.blank(:income)
  expect Slip { ..filled(:newcomer), born: none }.ask() fails BadSlip.blank(:born)
}

test "a correction that's saved untouched asks for the same" (
  kind: Kind,
  income: Income,
  born: Date,
  is_born_that_day: Bool,
) {
  asked = Slip {
    ..filled(kind),
    income,
    born: if is_born_that_day { march } else { born },
    note: "Seen",
  }.ask()

  expect Slip.of(asked).ask() == asked
}
