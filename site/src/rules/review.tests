import ./fixtures {
  add_set, ana, ana_moves_out, ask, born, both_halves, costa, day, maria, new_home, office_with,
  pedro, poor_up_to, rui, silva,
}
import ./person { Income, PersonId }

fn per_person(effect: Effect) -> Text {
  (before, after) = (effect.before?.per_person.text(), effect.after?.per_person.text())
  "{Text(effect.household)} {before else "-"} {after else "-"} {effect.shift().name}"
}

test "a move is shown for both households, along with what blocks it" {
  [review] = queue(office_with(ana_moves_out())) else panic("there's one bundle")
  expect review.effects.map(per_person) == ["silva 250.00 300.00 stays", "new - 200.00 gains"]
  expect review.obstacles == [:harm(:fault(:unattended(new_home, day("2026-03-10"))))]
  expect review.stage == :blocked
}

test "half a move is shown as if it were confirmed" {
  review = queue(office_with([ask("2026-03-10", silva, :move(ana, silva, costa))]))[0]
  expect review.effects.map(per_person)
    == ["silva 250.00 200.00 gains", "costa 900.00 650.00 changes_band"]
  expect review.obstacles == [:lone_half(review.requests[0])]
}

test "a child who has since moved elsewhere doesn't block a bundle" {
  var office = office_with(both_halves("2026-03-10", pedro, silva, costa))
  office.approve(copy office.open, day("2026-04-01"))
  _ = office.file(ask("2026-05-01", silva, :income(maria, 0)))
  expect queue(office)[0].stage == :ready
}

test "the queue starts with the oldest change" {
  office = office_with([
    ask("2026-05-01", silva, :income(maria, 0)),
    ask("2026-04-01", costa, :income(rui, 0)),
  ])
  expect queue(office).map(review => Int(review.id)) == [2, 1]
}

fn months_for(dates: [Str], starts: [Str] = []) -> Text {
  var office = office_with(dates.map(date => ask(date, costa, :income(rui, 0))))
  for start in starts { add_set(edit office, poor_up_to(250, from: start)) }

  queue(office)[0].months(office.bands).map(month => "{month}").join(" ")
}

test "the months run from just before a bundle to a while after it" {
  expect months_for(["2026-03-10"]) == "2026-02 2026-03 2026-04 2026-05 2026-06 2026-07"
  expect months_for(["2026-01-01"]).starts_with("2026-01 2026-02")
  expect months_for(["2026-03-10", "9999-12-31"]) == "2026-02 2026-03 9999-12"
}

test "the months include each later one in which a set starts, and no earlier one" {
  expect months_for(["2026-03-10"], starts: ["2020-01-01"]) == months_for(["2026-03-10"])
  expect months_for(["2026-03-10"], starts: ["2026-09-30"]).ends_with("2026-08 2026-09 2026-10")
  expect months_for(["2026-03-10", "2029-01-01"], starts: ["2028-07-01", "9999-12-31"])
    == "2026-02 2026-03 2028-07 2029-01 9999-12"
}

test "a gain that only appears under later bands is named, and one that's theirs alone isn't" {
  cases: List<(Income, List<Text>)> = [(245, ["gains 2028-07"]), (250, [])]
  for (limit, expected) in cases {
    var office = office_with([ask("2026-03-10", silva, :income(maria, 560))])
    add_set(edit office, poor_up_to(limit, from: "2028-07-01"))
    swings = queue(office)[0].swings(office.bands)
    expect swings.map(it => "{it.shift.name} {it.month else panic("it's later")}") == expected
  }
}

test "a baby whose birth was approved earlier counts in the next bundle" {
  var office =
    office_with([ask("2026-02-01", costa, :enter(PersonId("lia"), born("2026-02-01", costa)))])
  office.approve(copy office.open, day("2026-04-01"))
  _ = office.file(ask("2026-05-01", costa, :income(rui, 400)))
  expect queue(office)[0].effects.map(per_person) == ["costa 450.00 200.00 gains"]
}

// How someone comes to be in Costa before the two moves.
type Way = lives_there | approved_earlier | approved_that_day | moves_earlier | enters_that_day

test "two moves on one day are accepted just when one of their orders works" (
  way: Way,
  filing_order: (u8, u8, u8, u8),
) {
  homes: List<HouseholdId> = [costa, silva, new_home]
  routes = homes.flat_map(from => homes.filter(to => to != from).map(to => (from, to)))
  (one, other) = (routes[each(0..6)], routes[each(0..6)])
  if one == other { return }

  who = match way {
    :lives_there => rui
    :enters_that_day => PersonId("ivo")
    else => ana
  }

  var office = office_with(match way {
    :lives_there => []
    :enters_that_day => [ask("2026-03-10", costa, :enter(who, born("1970-01-01", costa)))]
    :approved_that_day => both_halves("2026-03-10", who, silva, costa)
    else => both_halves("2026-02-01", who, silva, costa)
  })

  if way is :approved_earlier | :approved_that_day {
    office.approve(copy office.open, day("2026-04-01"))
  }

  halves = [one, other].flat_map(((from, to)) => both_halves("2026-03-10", who, from, to))
  turns = [filing_order.0, filing_order.1, filing_order.2, filing_order.3]
  for at in [0, 1, 2, 3].sorted_by(it => turns[it]) { _ = office.file(halves[at]) }

  ends = [(one, other), (other, one)]
    .filter(((first, second)) => first.0 == costa and first.1 == second.0)
    .map(((_, second)) => second.1)
  expect queue(office).map(it => it.stage) == [if ends.is_empty() { Stage.blocked } else { :ready }]
  for end in ends {
    office.approve(copy office.open, day("2026-04-01"))
    expect office.registry.on(day("2026-03-10")).lives_in(who, end)
  }
}

test "before and after are judged under one set, which is that of the day shown" {
  var office = office_with([ask("2026-03-10", silva, :income(maria, 560))])
  add_set(edit office, poor_up_to(245, from: "2026-03-11"))
  add_set(edit office, poor_up_to(250, from: "2026-04-30"))
  review = queue(office)[0]
  expect review.effects.map(per_person) == ["silva 250.00 240.00 stays"]
  for (month, shift) in [("2026-03-01", Shift.gains), ("2026-04-01", Shift.stays)] {
    expect review.effects_in(day(month).year_month(), office.bands)[0].shift() == shift
  }
}
