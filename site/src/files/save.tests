import unicode
import ../rules/bands { BadBands, Band, Bands }
import ../rules/fixtures
import ../rules/person { Income }
import ../sample/sample
import ./load { Upload }

test "saved households load again as they were, in either style" (style: Style) {
  office = sample.office(style)
  for day in [Date { year: 2026, month: 3, day: 31 }, Date { year: 2026, month: 7, day: 31 }] {
    upload = Upload { name: "saved.csv", text: families(office, day, style) }
    loaded = load.all([upload], office, day, day).office else panic("the file was refused")
    expect loaded.registry.on(day) == office.registry.on(day)
  }
}

test "a name can't run as a formula" {
  expect Style.brazilian.write([["=1+1", Style.brazilian.amount(1518.5)]])
    == "\u{feff}\"'=1+1\";\"1518,50\"\r\n"
}

fn expect_sets_load_again(set: Bands, style: Style) {
  var office = sample.office(style)
  fixtures.add_set(edit office, set)
  day = office.registry.history.opened
  upload = Upload { name: "saved.csv", text: bands(office.bands, style) }
  expect load.all([upload], office, day, day).office == office
  expect load.all([upload], sample.office(style), day, day).office?.bands == office.bands
}

test "saved sets load again as they were, and change nothing where they came from" (
  style: Style,
  from: Date,
  typed: Text,
  up_to: Income,
  is_eligible: Bool,
) {
  name = unicode.trim(typed)
  list = [Band { name, up_to, is_eligible }]
  if name.is_blank() {
    expect Bands.of(list, from: from) fails BadBands.unnamed
  } else {
    expect_sets_load_again(Bands.of(list, from: from), style)
  }
}

test "saved sets load again even if their names look like formulas, or have a file's own marks" (
  style: Style,
) {
  name = each("=1", "'=1", "''+1", "-", "'", "a;b,c", `"a"`, "1,5")
  list = [
    Band { name, up_to: 1518.5, is_eligible: true },
    Band { name, up_to: 0, is_eligible: true },
  ]
  expect_sets_load_again(Bands.of(list, from: fixtures.day("0001-02-03")), style)
}
