import ./fixtures { ask, born, day, office_with, silva }
import ./person { Person }

test "a returned newcomer keeps their name and their code" {
  ivo = Person { ..born("1990-01-01", silva), name: "Ivo" }
  var office = office_with([ask("2026-03-01", silva, :enter(PersonId("P07"), ivo))])
  office.send_back(copy office.open, "Unsigned", day("2026-04-01"))
  expect Names.of(office).person(PersonId("P07")) == "Ivo"
  expect Names.of(office).unused_code() == "P08"
}
