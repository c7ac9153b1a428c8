import test_tabs { BrowserTab, css, open_tab }

with test_tabs

fn row_for(tab: BrowserTab, code: Str) -> List<Text> { tab.texts(css("tbody tr", showing: code)) }

test "a household changes when its bundle is approved, and not while it's pending" {
  tab = open_tab("/households")
  expect row_for(tab, "H01") == ["Silva H01 Maria Silva 4 R$980.00 R$245.00 Low income No"]
  expect row_for(tab, "H17") == []
  expect tab.has_text(css("hgroup p"), "8 of 16 households eligible on March 1, 2027")

  tab.click("Queue")
  tab.click("Approve all 6")
  tab.click("Households")
  expect row_for(tab, "H01") == ["Silva H01 Maria Silva 3 R$600.00 R$200.00 Poverty Yes"]
  expect row_for(tab, "H17") == ["Silva (Ana) H17 Ana Silva 2 R$380.00 R$190.00 Poverty Yes"]
  expect tab.has_text(css("hgroup p"), "10 of 17 households eligible")

  // One half of the move said 1 October and the other said the 5th, so on the 4th she's still home.
  tab.type("On", "2026-10-04")
  tab.press("enter")
  expect row_for(tab, "H01") == ["Silva H01 Maria Silva 5 R$980.00 R$196.00 Poverty Yes"]
  expect row_for(tab, "H17") == []
}

test "a household's sheet has its members and the changes that were made to it" {
  tab = open_tab("/households")
  tab.click("Teixeira H16")
  expect tab.texts(css(".members .number"))
    == ["R$180.00", "R$300.00", "R$0.00", "R$0.00", "R$120.00"]
  expect tab.texts(css(".changes li")) == [
    "Kátia Gomes moves from Gomes to Teixeira Apr 20, 2026",
    "Ravi Gomes moves from Gomes to Teixeira Apr 20, 2026",
    "Kátia Gomes’s income becomes R$300.00 Jul 1, 2026",
  ]
  tab.click("Close")
  tab.click("Gomes H15")
  expect tab.count(css(".changes li")) == 2
}

test "the download has the households of the day that's shown" {
  tab = open_tab("/households")
  tab.click("Download")
  [file] = tab.downloads() else panic("there's one download")
  expect file.name == "households-2027-03-01.csv"
  expect file.text().contains("H16,Teixeira,P42,Kátia Gomes,1999-11-05,300.00,\r\n")
  expect not file.text().contains("Helena")
}
