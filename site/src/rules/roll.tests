import ./fixtures { ana, baby, born, costa, day, maria, new_home, pedro, rui, silva, town }

test "a birthday counts from its own day" {
  teenager = born("2010-06-10", silva)
  expect not teenager.may_be_responsible(day("2026-06-09"))
  expect teenager.may_be_responsible(day("2026-06-10"))
  expect teenager.is_child(day("2028-06-09")) and not teenager.is_child(day("2028-06-10"))

  leapling = born("2008-02-29", silva)
  expect leapling.age(day("2026-02-28")) == 17 and leapling.age(day("2026-03-01")) == 18
}

test "someone who moves takes their income, and is in only the new household" {
  var roll = town()
  roll.apply(:move(ana, silva, costa), day("2026-03-01"))
  expect roll.members(silva).keys() == [maria, baby, pedro]
  expect roll.members(costa).values().map(person => person.income.units) == [400_00, 900_00]
}

test "a responsible person who leaves and comes back has to be named again" {
  var roll = town()
  march = day("2026-03-01")
  roll.apply(:move(maria, silva, costa), march)
  roll.apply(:move(maria, costa, silva), march)
  expect roll.unattended(march) == Set.of([silva])
  roll.apply(:responsible(maria, silva), march)
  expect roll.protects_children(march)
}

test "a household of adults doesn't need a responsible person, and one with a baby does" {
  var roll = town()
  march = day("2026-03-01")
  roll.apply(:move(ana, silva, new_home), march)
  expect roll.protects_children(march)
  roll.apply(:move(baby, silva, new_home), march)
  expect roll.unattended(march) == Set.of([new_home])
}

test "a change that doesn't fit says why" {
  (roll, march) = (town(), day("2026-03-01"))
  expect roll.misfit(:move(rui, silva, new_home), march) == :lives_elsewhere(costa)
  expect roll.misfit(:exit(rui, silva), march) == :lives_elsewhere(costa)
  expect roll.misfit(:responsible(rui, silva), march) == :lives_elsewhere(costa)
  expect roll.misfit(:responsible(pedro, silva), march) == :too_young
  expect roll.misfit(:enter(ana, born("2005-02-01", costa)), march) == :already_registered(silva)
  expect roll.misfit(:income(PersonId("nobody"), 10), march) == :not_registered
}
