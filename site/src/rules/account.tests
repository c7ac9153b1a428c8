import ./fixtures {
  add_set, ana, ask, both_halves, costa, day, maria, office_with, pedro, poor_up_to, rui,
  schedule_with, silva, town,
}
import ./history { History }
import ./office { Office }
import ./request { Ask }

fn after_approving(asks: [Ask]) -> Office {
  var office = office_with(asks)
  for bundle in office.bundles() { office.approve(bundle, day("2026-12-01")) }

  office
}

fn told(office: Office) -> List<Text> {
  turns(office.registry, office.bands.sets[0])
    .map(turn => "{turn.month} {Text(turn.household)} {turn.shift().name} {turn.causes.size}")
}

test "a change on a month's last day counts for that month" {
  office = after_approving(both_halves("2026-03-31", ana, silva, costa))
  expect months(office.registry, office.bands, 2026)[..4].map(it => it.eligible()) == [0, 0, 1, 1]
  expect told(office) == ["2026-03 silva gains 1", "2026-03 costa changes_band 1"]
}

test "an income that's lost and regained within a month changes nothing" {
  office = after_approving([
    ask("2026-03-05", costa, :income(rui, 0)),
    ask("2026-03-25", costa, :income(rui, 900)),
  ])
  expect told(office) == []
}

test "a change in the opening month is compared with the families as they were loaded" {
  office = after_approving([
    ask("2026-01-01", silva, :income(maria, 0)),
    ask("2027-02-01", silva, :income(maria, 600)),
  ])
  expect told(office) == ["2026-01 silva gains 1", "2027-02 silva loses 1"]
  expect months(office.registry, office.bands, 2025) == []
}

test "a family can gain or lose the transfer through a death" {
  office = after_approving([
    ask("2026-03-10", silva, :exit(ana, silva)),
    ask("2026-05-10", silva, :exit(pedro, silva)),
    ask("2026-05-10", costa, :exit(rui, costa)),
  ])
  expect told(office)
    == ["2026-03 silva gains 1", "2026-05 silva loses 1", "2026-05 costa changes_band 1"]
}

test "the account starts with the month in which the registry opened" {
  for opened in ["2026-10-01", "2026-10-15", "2026-10-31"] {
    registry = Registry.of(History { opened: day(opened), start: town() })
    expect months(registry, schedule_with([]), 2026).map(it => Int(it.month.month)) == [10, 11, 12]
  }
}

test "a month is judged under the set in force on its last day" {
  var office = office_with([])
  add_set(edit office, poor_up_to(250, from: "2026-02-28"))
  add_set(edit office, poor_up_to(218, from: "2026-04-01"))
  expect months(office.registry, office.bands, 2026)[..4].map(it => it.eligible()) == [0, 1, 1, 0]
}
