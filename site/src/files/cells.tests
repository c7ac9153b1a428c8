test "amounts are read in either country's style" {
  for cell in ["1518.5", "1518,50", "1.518,50", "1,518.50", "R$ 1.518,5", "R$\u{a0}1518,50"] {
    expect income(cell) == 1518.50
  }

  expect income("1.518") == 1518 and income("1,518") == 1518 and income("0") == 0
}

test "an amount that could be misread is refused" {
  for cell in ["", "-5", "1.5180", "1518.505", "0.505", "1.518.50", "1,51.8", "5.", "1e3", "1,é"] {
    expect income(cell) is none
  }

  expect income("999999999999999999999") is none
}

test "any amount reads back" (amount: Income) { expect income(amount.text()) == amount }

test "no cell can make a reader panic" (cell: Text) {
  _ = (income(cell), date(cell), yes_or_no(cell))
}

test "in a date with slashes, the day comes first" {
  expect date("10/03/2026") == Date.of(2026, 3, 10) and date("2026-03-10") == Date.of(2026, 3, 10)
  expect date("03/13/2026") is none and date("10/03/26") is none and date("29/02/2026") is none
}

test "accents survive a file from Excel" {
  expect decode([0x4a, 0x6f, 0xe3, 0x6f]) == "João" and decode("João".bytes) == "João"
  expect yes_or_no("NÃO") == false and yes_or_no("Sim") == true and yes_or_no("maybe") is none
}

test "every sign that Windows-1252 has and Latin-1 lacks survives a file from Excel" {
  expect decode([0x44, 0x92, 0xc1, 0x76, 0x69, 0x6c, 0x61]) == "D’Ávila"
  signs =
    List.filled_by(32, at => u8(0x80 + at)).filter(it => it is not 0x81 | 0x8d | 0x8f | 0x90 | 0x9d)
  expect decode(signs) == "€‚ƒ„…†‡ˆ‰Š‹ŒŽ‘’“”•–—˜™š›œžŸ"
}
