import ./bands { Bands }
import ./fixtures {
  ask, costa, day, maria, office_with, poor_up_to, rui, schedule_with, silva, town,
}
import ./history { History }

fn listed(registry: Registry, before: [Bands], after: [Bands]) -> List<Text> {
  of(registry, schedule_with(before), schedule_with(after)).map((household, runs) => {
    spans = runs.map(run => "{run.shift.name} {run.from}..{run.until.map(it => "{it}") else ""}")
    "{Text(household)} {spans.join(", ")}"
  })
}

// The Silvas have R$250 each, but R$200 in May and June. Rui's R$230 from August is still pending.
fn registry() -> Registry {
  var office = office_with([
    ask("2026-05-31", silva, :income(maria, 400)),
    ask("2026-07-01", silva, :income(maria, 600)),
    ask("2026-09-01", silva, :income(maria, 590)),
  ])
  office.approve(copy office.open, day("2026-12-01"))
  _ = office.file(ask("2026-08-01", costa, :income(rui, 230)))
  office.registry
}

test "a run stops where the household would be eligible anyway, and goes on through other changes" {
  expect listed(registry(), [], [poor_up_to(250, from: "2026-03-31")])
    == ["silva gains 2026-03..2026-05, gains 2026-07.."]
}

test "a backdated set reaches only as far as the next one" {
  before = [poor_up_to(250, from: "2026-06-30")]
  expect listed(registry(), before, before + [poor_up_to(150, from: "2026-02-01")])
    == ["silva loses 2026-05..2026-06"]
}

test "one change can give a household some months and cost it others" {
  expect listed(
    registry(),
    [poor_up_to(250, from: "2026-08-01")],
    [poor_up_to(250, from: "2026-07-01"), poor_up_to(218, from: "2026-08-01")],
  ) == ["silva gains 2026-07..2026-08, loses 2026-08.."]
}

test "a change that no month's end sees lists nobody" {
  expect listed(registry(), [], [poor_up_to(219, from: "2026-01-01")]) == []
  brief = [poor_up_to(250, from: "2026-03-01"), poor_up_to(218, from: "2026-03-31")]
  expect listed(registry(), [], brief) == []
}

test "the runs reach from the opening month to the last that there is" {
  late = Registry.of(History { opened: day("2026-10-15"), start: town() })
  expect listed(late, [poor_up_to(250, from: "0000-01-01")], [poor_up_to(250, from: "9999-12-31")])
    == ["silva loses 2026-10..9999-12"]
  expect listed(late, [], [poor_up_to(250, from: "9999-12-31")]) == ["silva gains 9999-12.."]
}

test "bands aren't saved if an approval has made their list wrong" {
  var office = office_with([ask("2026-08-01", costa, :income(rui, 230))])
  revision = Revision { before: none, after: poor_up_to(250, from: "2026-03-01") }
  seen = of_revision(office, revision)
  office.approve(copy office.open, day("2026-12-01"))
  expect save(edit office, revision, seen, day("2026-12-01")) fails BadRevision.out_of_date
  expect office.bands == schedule_with([])

  save(edit office, revision, of_revision(office, revision), day("2026-12-01"))
  expect office.bands.sets.size == 2
}
