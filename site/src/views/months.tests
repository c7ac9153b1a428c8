import test_tabs { css, open_tab }
import ./clerk { add_set, enter_set, give_income, new_limits }

with test_tabs

test "the account has the sample's approved changes, newest first, and none that are pending" {
  tab = open_tab("/months")
  expect tab.texts(css(".chapter h2"))
    == ["Jul 2026", "Jun 2026", "May 2026", "Apr 2026", "Mar 2026", "Feb 2026"]
  expect tab.texts(css(".turn .who")) == [
    "Teixeira Changes band",
    "Cardoso Changes band",
    "Araújo Loses eligibility",
    "Gomes Changes band",
    "Ribeiro Becomes eligible",
    "Cardoso Becomes eligible",
  ]
  expect tab.texts(css(".turn .number"))[2] == "R$200.00 → R$810.50"
  expect tab.texts(css(".chapter:nth-child(3) .band")) == ["Poverty", "Low income"]
  expect tab.texts(css(".chart b")).join(" ") == "7 8 9 9 8 8 8 8 8 8 8 8"

  // In December, Barbosa is in extreme poverty, and Souza and Gomes are above the bands.
  expect tab.attribute(css(".chart li:last-child .slice:first-child"), "aria-label")
    == "Extreme poverty: 1 household"
  expect tab.texts(css(".chart li:last-child .slice")) == ["", "7", "6", "2"]
  expect (tab.attribute(css(".chart li:last-child .slice:last-child"), "style") else "").contains(
    "12.5%"
  )
}

test "an approval appears in the months when its changes happened" {
  tab = open_tab("/")
  tab.click("Approve all 6")
  tab.click("Months")
  expect tab.texts(css(".chart b")).join(" ") == "7 8 9 9 8 8 8 9 9 10 10 10"
  expect tab.texts(css(".chart .net")).join("|") == "|+1|+1||−1|||+1||+1||"
  expect tab.texts(css(".turn small"))[1] == "Helena Silva is born into Silva."

  tab.click("Every household")
  expect tab.texts(css("tbody tr", showing: "Silva (Ana)"))
    == ["Silva (Ana) — — — — — — — — — 190.00 190.00 190.00"]

  tab.click("Download")
  expect tab.downloads()[0]
    .text()
    .contains(
      "2026-08,H01,Silva,Becomes eligible,Low income,Poverty,245.00,196.00,Helena Silva is born into Silva."
    )
}

test "a later year carries on from the one before, and there's none before the first" {
  tab = open_tab("/months?year=1999")
  expect tab.texts(css(".year")) == ["2026"] and tab.is_disabled("Previous year")
  tab.click("Next year")
  expect tab.is_visible("No household changed band in this year.")
  expect tab.texts(css(".chart b")).join(" ") == "8 8 8 8 8 8 8 8 8 8 8 8"
}

test "a death is in the account once it's approved, and not while it's held or released" {
  tab = open_tab("/months")
  before = tab.texts(css("main"))
  tab.visit("/?request=21")
  tab.click("Documents received")
  tab.click("Months")
  expect tab.texts(css("main")) == before

  tab.visit("/?request=21")
  tab.click("Approve all 2")
  tab.click("Months")
  expect tab.texts(css(".chapter h2"))[0] == "Oct 2026"
  expect tab.texts(css(".turn .who"))[0] == "Almeida Becomes eligible"
  expect tab.texts(css(".turn .number"))[0] == "R$633.67 → R$140.00"
  expect tab.texts(css(".turn small"))[0] == "Benedita Almeida leaves the registry."
}

test "a change that's approved for a later year is listed in that year, and the download has both" {
  tab = open_tab("/")
  give_income(tab, "araujo", "Jéssica Araújo", "300", "2028-02-29")
  tab.click("Approve")

  tab.click("Households")
  expect tab.has_text(css("hgroup p"), "9 of 16 households eligible on February 29, 2028")

  tab.click("Months")
  expect tab.texts(css(".chapter h2")) == ["Feb 2028"]
  tab.click("Download")
  expect tab.downloads()[0].text().lines()[1..].map(line => Text(line[..7]))
    == ["2026-02", "2026-03", "2026-04", "2026-05", "2026-06", "2026-07", "2028-02"]

  tab.visit("/months?year=2026")
  expect tab.texts(css(".chapter h2"))[0] == "Jul 2026"
}

test "the chart has each month's own bands, and marks each day on which a set starts" {
  tab = open_tab("/months")
  expect tab.texts(css(".legend")) == ["Extreme poverty Poverty Low income Above the bands"]
  expect tab.count(css(".start")) == 0

  add_set(tab, "2026-09-05", new_limits)
  enter_set(tab, "2026-09-20", [])
  tab.click("Remove band 1")
  tab.type("Name of band 1", "Poor")
  tab.click("Save bands")
  tab.click("Months")
  expect tab.texts(css(".legend")) == [
    "First set Extreme poverty Poverty Low income Above the bands",
    "From September 20, 2026 Poor Low income Above the bands",
  ]
  expect tab.count(css(".has-start")) == 1
  expect tab.texts(css(".chart li:nth-child(9) .start")) == ["Sep 5", "Sep 20"]
  expect tab.attribute(css(".chart .start:last-child"), "aria-label")
    == "New bands from September 20, 2026"
  for (month, label) in [(8, "Extreme poverty: 1 household"), (9, "Poor: 9 households")] {
    expect tab.attribute(css(".chart li:nth-child({month}) .slice:first-child"), "aria-label")
      == label
  }

  tab.click("Every household")
  silva = "tbody tr:nth-child(14) td"
  expect tab.texts(css("{silva}:first-child")) == ["Silva"]
  expect [9, 10].map(at => tab.attribute(css("{silva}:nth-child({at}) .cell"), "data-tip") else "")
    == ["Low income", "Poor"]

  tab.click("Download")
  expect tab.downloads()[0]
    .text()
    .contains(
      `2026-09,H01,Silva,Becomes eligible,Low income,Poor,245.00,245.00,"New bands from September 20, 2026."`
    )
}

test "a set's start reads as a date in Portuguese too, and keeps to its column on a phone" {
  tab = open_tab("/")
  add_set(tab, "2026-03-30", new_limits)
  tab.resize(360, 760)
  tab.visit("/months?lang=pt-BR")
  expect tab.texts(css(".chart .start")) == ["30 de mar."]
  expect not tab.overflows_horizontally(css(".chart .has-start"))
}
