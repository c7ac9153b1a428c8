test "a Brazilian spreadsheet is read by its headings" {
  sheet = read("\u{feff}Família;Cor;Renda\r\nH01;azul; 1.518,00\r\n;;\r\nH02;verde;0\r\n")
  expect sheet.columns == [Column.household, :income]
  expect sheet.rows.map(row => (row.line, row.text(:household))) == [(2, "H01"), (4, "H02")]
  expect sheet.rows[0].income(:income) == 1518
  expect sheet.rows[0].date(:born) fails Mistake.blank(:born)
}

test "a row with a stray comma is reported by its line" {
  _ = read("household,income\nH01,5\nH02,1,50\n") catch rejected {
    expect rejected.problems == [Problem { line: 3, mistake: :not_csv }]
    return
  }

  panic("it was read")
}
