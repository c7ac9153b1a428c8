import ./fixtures { ana, costa, day, maria, new_home, silva, town, usual_bands }
import ./person { Income }

fn silvas_when_maria_earns(amount: Income) -> Standing? {
  var roll = town()
  roll.apply(:income(maria, amount), day("2026-03-01"))
  of(roll, silva, usual_bands())
}

test "everyone counts toward the share, with or without an income" {
  expect of(town(), silva, usual_bands())
    == Standing { size: 4, total: 1000, per_person: 250, rank: 2, is_eligible: false }
  expect of(town(), new_home, usual_bands()) is none
}

test "a quarter of a centavo over the limit is over it, and is shown as over it" {
  expect silvas_when_maria_earns(472)
    == Standing { size: 4, total: 872, per_person: 218, rank: 1, is_eligible: true }
  expect silvas_when_maria_earns(472.01)
    == Standing { size: 4, total: 872.01, per_person: 218.01, rank: 2, is_eligible: false }
}

test "a shift tells a change of eligibility from a change of band" {
  (extreme, poor) = (silvas_when_maria_earns(0), silvas_when_maria_earns(100))
  low = silvas_when_maria_earns(600)
  expect [shift(low, poor), shift(none, poor)] == [Shift.gains, :gains]
  expect [shift(poor, low), shift(poor, none)] == [Shift.loses, :loses]
  expect [shift(poor, extreme), shift(none, low)] == [Shift.changes_band, :changes_band]
  expect [shift(poor, silvas_when_maria_earns(200)), shift(none, none)] == [Shift.stays, :stays]
}
