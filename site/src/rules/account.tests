import ./fixtures {
  add_set, ana, ask, both_halves, costa, day, maria, office_with, pedro, poor_up_to, rui,
  schedule_with, silva, town,
}
import ./history { History }
import ./office { Office }
import ./person { Income }
import ./request { Ask }

fn after_approving(asks: [Ask]) -> Office {
  var office = office_with(asks)
  for bundle in office.bundles() { office.approve(bundle, day("2026-12-01")) }

  office
}

fn told(office: Office) -> List<Text> {
  turns(office.registry, office.bands).map(turn => {
    bands = turn.new_bands.map(start => " and {start}") else ""
    "{turn.month} {Text(turn.household)} {turn.shift().name} {turn.causes.size}{bands}"
  })
}

test "a change on a month's last day counts for that month" {
  office = after_approving(both_halves("2026-03-31", ana, silva, costa))
  expect months(office.registry, office.bands, 2026)[..4].map(it => it.eligible()) == [0, 0, 1, 1]
  expect told(office) == ["2026-03 silva gains 1", "2026-03 costa changes_band 1"]
}

test "an income that's lost and regained within a month changes nothing" {
  office = after_approving([
    ask("2026-03-05", costa, :income(rui, 0)),
    ask("2026-03-25", costa, :income(rui, 900)),
  ])
  expect told(office) == []
}

test "a change in the opening month is compared with the families as they were loaded" {
  office = after_approving([
    ask("2026-01-01", silva, :income(maria, 0)),
    ask("2027-02-01", silva, :income(maria, 600)),
  ])
  expect told(office) == ["2026-01 silva gains 1", "2027-02 silva loses 1"]
  expect months(office.registry, office.bands, 2025) == []
}

test "a family can gain or lose the transfer through a death" {
  office = after_approving([
    ask("2026-03-10", silva, :exit(ana, silva)),
    ask("2026-05-10", silva, :exit(pedro, silva)),
    ask("2026-05-10", costa, :exit(rui, costa)),
  ])
  expect told(office)
    == ["2026-03 silva gains 1", "2026-05 silva loses 1", "2026-05 costa changes_band 1"]
}

test "the account starts with the month in which the registry opened" {
  for opened in ["2026-10-01", "2026-10-15", "2026-10-31"] {
    registry = Registry.of(History { opened: day(opened), start: town() })
    expect months(registry, schedule_with([]), 2026).map(it => Int(it.month.month)) == [10, 11, 12]
  }
}

test "a month is judged under the set in force on its last day" {
  var office = office_with([])
  add_set(edit office, poor_up_to(250, from: "2026-02-28"))
  add_set(edit office, poor_up_to(218, from: "2026-04-01"))
  expect months(office.registry, office.bands, 2026)[..4].map(it => it.eligible()) == [0, 1, 1, 0]
}

// The Silvas have R$250 each until a request changes that.
test "new bands are in the account though no request touched the household" {
  var office = office_with([])
  add_set(edit office, poor_up_to(250, from: "2026-03-31"))
  add_set(edit office, poor_up_to(260, from: "2026-05-01"))
  add_set(edit office, poor_up_to(218, from: "9999-12-31"))
  expect told(office)
    == ["2026-03 silva gains 0 and 2026-03-31", "9999-12 silva loses 0 and 9999-12-31"]
}

test "new bands are a reason just when the closing income would stand otherwise without them" {
  cases: List<(Income, Income, List<Text>)> = [
    (400, 260, ["2026-03 silva gains 1"]),
    (560, 260, ["2026-03 silva gains 1 and 2026-03-20"]),
    (800, 260, []),
    (400, 199, []),
  ]
  for (income, limit, expected) in cases {
    var office = after_approving([ask("2026-03-10", silva, :income(maria, income))])
    add_set(edit office, poor_up_to(limit, from: "2026-03-20"))
    expect told(office) == expected
  }
}

test "a set that's replaced within its month leaves no trace in the account" {
  var office = office_with([])
  add_set(edit office, poor_up_to(250, from: "2026-03-10"))
  add_set(edit office, poor_up_to(218, from: "2026-03-31"))
  expect told(office) == []
}

test "the first month is compared under the opening day's set" {
  registry = Registry.of(History { opened: day("2026-10-15"), start: town() })
  for (start, count) in [("2020-01-01", 0), ("2026-10-15", 0), ("2026-10-16", 1)] {
    expect turns(registry, schedule_with([poor_up_to(250, from: start)])).size == count
  }
}
