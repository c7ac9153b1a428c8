import test_tabs { css, open_tab }

with test_tabs

test "a daughter's move shows both households' income per person, before and after" {
  tab = open_tab("/")

  // Four people shared 980. Now three share Maria's 600, and Ana and the baby share Ana's 380.
  expect tab.texts(css(".figures")) == ["R$245.00 → R$200.00", "No members → R$190.00"]
  expect tab.texts(css(".effect .shift")) == ["Becomes eligible", "Becomes eligible"]
  expect tab.is_visible("On October 5, 2026: ○ as the registry stands, and ● with this bundle.")
}

test "the marks are drawn in the bands that the incomes fall in" {
  tab = open_tab("/")
  tab.click(css(".bundle-card", showing: "Ferreira"))
  expect tab.texts(css(".figures")) == ["R$162.50 → R$374.20"]
  expect tab.attribute(css(".track"), "aria-label") == "From Poverty to Low income"

  // Each of the four stretches is 25% wide. 162.50 is 49% of the way from 109 to 218, and 374.20 is
  // 26% of the way from 218 to 810.50.
  expect (tab.attribute(css(".mark.before"), "style") else "").contains("37.3%")
  expect (tab.attribute(css(".mark.after"), "style") else "").contains("56.6%")
}

test "the months show the birth counting before the move does" {
  tab = open_tab("/")
  expect tab.texts(css(".strip:first-child .month small"))
    == ["Jul 2026", "Aug 2026", "Sep 2026", "Oct 2026", "Nov 2026", "Dec 2026"]
  expect tab.texts(css(".strip:first-child .cell:last-child"))
    == ["R$245.00", "R$196.00", "R$196.00", "R$200.00", "R$200.00", "R$200.00"]
  expect tab.count(css(".strip:first-child .cell:not(:last-child).tone-sand-2")) == 6
  expect tab.count(css(".strip:last-child .cell.tone-green-1")) == 3
}
