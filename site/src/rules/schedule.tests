import ./fixtures { day, poor_up_to, schedule_with, usual_bands }

fn june() -> Bands { poor_up_to(250, from: "2026-06-15") }

fn march() -> Bands { poor_up_to(230, from: "2026-03-01") }

fn Schedule.limits_on(self, days: [Str]) -> List<Int> {
  days.map(it => @on(day(it)).list[1].up_to.units / 100)
}

test "each set is in force from its start until the next starts, whichever was added first" {
  schedule = schedule_with([june(), march()])
  expect schedule.starts() == [day("2026-03-01"), day("2026-06-15")]
  expect schedule.limits_on([
    "0000-01-01", "2026-02-28", "2026-03-01", "2026-06-14", "2026-06-15", "9999-12-31",
  ]) == [218, 218, 230, 230, 250, 250]
}

test "a set can be changed, moved past another and removed" {
  var schedule = schedule_with([march(), june()])
  days = ["2026-01-01", "2026-03-01", "2026-06-15", "2026-09-01"]
  schedule.revise(Revision { before: usual_bands(), after: poor_up_to(200) })
  expect schedule.limits_on(days) == [200, 230, 250, 250]
  schedule.revise(Revision { before: march(), after: poor_up_to(230, from: "2026-09-01") })
  expect schedule.limits_on(days) == [200, 200, 250, 230]
  schedule.revise(Revision { before: june(), after: none })
  expect schedule.limits_on(days) == [200, 200, 200, 230]
}

test "no two sets share a start, and the first can't be removed or given one" {
  var schedule = schedule_with([march(), june()])
  cases: List<(Bands?, Bands?, BadRevision)> = [
    (none, poor_up_to(300, from: "2026-06-15"), :same_start),
    (march(), poor_up_to(230, from: "2026-06-15"), :same_start),
    (march(), poor_up_to(230), :same_start),
    (usual_bands(), none, :first_set),
    (usual_bands(), poor_up_to(218, from: "2020-01-01"), :first_set),
    (poor_up_to(231, from: "2026-03-01"), none, :out_of_date),
  ]
  for (before, after, refusal) in cases {
    schedule.revise(Revision { before, after }) catch bad {
      expect bad == refusal and schedule == schedule_with([march(), june()])
      continue
    }

    panic("it should have been refused as {refusal.name}")
  }
}
