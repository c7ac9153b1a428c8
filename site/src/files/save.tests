import ../sample/sample
import ./load { Upload }

test "saved households load again as they were, in either style" (style: Style) {
  office = sample.office(style)
  for day in [Date { year: 2026, month: 3, day: 31 }, Date { year: 2026, month: 7, day: 31 }] {
    upload = Upload { name: "saved.csv", text: families(office, day, style) }
    loaded = load.all([upload], office, day, day).office else panic("the file was refused")
    expect loaded.registry.on(day) == office.registry.on(day)
  }
}

test "a name can't run as a formula" {
  expect Style.brazilian.write([["=1+1", Style.brazilian.amount(1518.5)]])
    == "\u{feff}\"'=1+1\";\"1518,50\"\r\n"
}
