import ./bands { Band }
import ./fixtures { ana, costa, day, maria, new_home, silva, town, usual_bands }
import ./person { Income }

fn silvas_when_maria_earns(amount: Income) -> Standing? {
  var roll = town()
  roll.apply(:income(maria, amount), day("2026-03-01"))
  of(roll, silva, usual_bands())
}

test "everyone counts toward the share, with or without an income" {
  expect of(town(), silva, usual_bands())
    == Standing { size: 4, total: 1000, per_person: 250, rank: 2, is_eligible: false, band: "Low" }
  expect of(town(), new_home, usual_bands()) is none
}

test "a quarter of a centavo over the limit is over it, and is shown as over it" {
  expect silvas_when_maria_earns(472)
    == Standing { size: 4, total: 872, per_person: 218, rank: 1, is_eligible: true, band: "Poor" }
  expect silvas_when_maria_earns(472.01) == Standing {
    size: 4,
    total: 872.01,
    per_person: 218.01,
    rank: 2,
    is_eligible: false,
    band: "Low",
  }
}

test "a shift tells a change of eligibility from a change of band" {
  (extreme, poor) = (silvas_when_maria_earns(0), silvas_when_maria_earns(100))
  low = silvas_when_maria_earns(600)
  expect [shift(low, poor), shift(none, poor)] == [Shift.gains, :gains]
  expect [shift(poor, low), shift(poor, none)] == [Shift.loses, :loses]
  expect [shift(poor, extreme), shift(none, low)] == [Shift.changes_band, :changes_band]
  expect [shift(poor, silvas_when_maria_earns(200)), shift(none, none)] == [Shift.stays, :stays]
}

// Each band is R$100 wide, and those that are named in capitals are eligible.
fn set_of(names: [Str], from: Str? = none) -> Bands {
  list = List.filled_by(names.size, at => Band {
    name: names[at],
    up_to: Reais.units(100_00 * (at + 1)),
    is_eligible: names[at] == names[at].upper_ascii(),
  })

  Bands.of(list, from: from.map(it => day(it)))
}

// The Silvas have R$250 each, which is in a set's third band.
fn shift_between(was: [Str], now: [Str]) -> Shift {
  before = of(town(), silva, set_of(was))
  after = of(town(), silva, set_of(now, from: "2026-06-01"))
  expect before.map(it => it.under(set_of(now, from: "2026-06-01"))) == after
  shift(before, after)
}

test "between sets, a band is the same just when its name is exactly the same" {
  expect shift_between(["a", "b", "c"], ["x", "y", "c", "d"]) == :stays
  expect shift_between(["a", "b", "c"], ["a", "c", "b"]) == :changes_band
  expect shift_between(["a", "b", "low"], ["a", "b", "Low"]) == :changes_band
  expect shift_between(["a"], ["x", "y"]) == :stays
  expect shift_between(["a", "b"], ["a", "b", "c"]) == :changes_band
  expect shift_between(["a", "b", "c"], ["A", "B", "C"]) == :gains
}

test "within a set, two bands that share a name are still two" {
  bands = set_of(["a", "a", "a"])
  poorer = silvas_when_maria_earns(0).map(it => it.under(bands))
  expect shift(poorer, of(town(), silva, bands)) == :changes_band
}
