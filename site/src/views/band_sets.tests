import test_tabs { css, open_tab }
import ./clerk {
  account_for, add_set, affected, eligible_by_month, enter_set, give_income, new_limits, stage,
}

with test_tabs

test "new bands leave the months before their start as they were" {
  tab = open_tab("/months")
  before = tab.texts(css("main"))
  enter_set(tab, "2027-03-15", new_limits)
  expect affected(tab) == ["Silva Gains from Mar 2027 on"]
  expect tab.texts(css(".set form > p")) == [""]  // They wouldn't be in force today.
  tab.click("Save bands")

  tab.click("Months")
  expect tab.texts(css("main")) == before and eligible_by_month(tab).starts_with("7 ")
  tab.click("Next year")
  expect eligible_by_month(tab).starts_with("8 8 9 9 ")
  expect account_for(tab, "Mar 2027") == [
    "Silva Becomes eligible Low income → Poverty R$245.00 → R$245.00 New bands from March 15, 2027.",
    "Teixeira Changes band Poverty → Extreme poverty R$120.00 → R$120.00 New bands from March 15, 2027.",
  ]

  tab.click("Households")
  for (date, band) in [("2027-03-14", "Low income No"), ("2027-03-15", "Poverty Yes")] {
    tab.type("On", date)
    tab.press("enter")
    expect tab.texts(css("tbody tr", showing: "Maria Silva"))[0].ends_with("R$245.00 {band}")
  }

  tab.click(css(".row-link", showing: "Silva"))
  expect tab.texts(css(".members .band")) == ["Poverty"]
}

test "a new set is one decision and one step of Undo, and no other may share its start" {
  tab = open_tab("/")
  add_set(tab, "2027-03-15", new_limits)
  tab.click("Decisions")
  expect tab.texts(css("tbody tr"))[0].starts_with("6 The office Bands added Mar 1, 2027")
  expect tab.texts(css(".side")) == [
    "Before: no such set.",
    "After: From March 15, 2027 — Extreme poverty up to R$125.00 (eligible); Poverty up to R$250.00 (eligible); Low income up to R$850.00 (not eligible).",
  ]

  tab.click("Undo")
  expect tab.count(css("tbody tr")) == 5 and tab.is_disabled("Undo")
  tab.click("Setup")
  expect tab.texts(css(".set h3")) == ["First set"]
  tab.click("Redo")
  tab.reload()
  expect tab.texts(css(".set header")) == ["First set In force today", "From March 15, 2027 Edit"]

  tab.click("Add a set")
  expect tab.value("Limit of band 2") == "250.00"
  expect tab.is_visible("The set needs a start.") and tab.is_disabled("Save bands")
  tab.type("Starts on", "2027-03-15")
  expect tab.is_visible("Another set starts on that day.") and tab.is_disabled("Save bands")
}

test "a backdated set says who is owed, and is a reason only where it made the difference" {
  tab = open_tab("/")
  enter_set(tab, "2026-02-01", ["109", "270"])
  expect affected(tab) == ["Silva Gains from Feb 2026 on", "Ribeiro Gains Feb 2026"]
  expect tab.is_visible("With these bands, 9 households would be eligible today, against 8 now.")
  tab.click("Save bands")

  tab.click("Months")
  expect eligible_by_month(tab).starts_with("7 10 ")
  expect account_for(tab, "Feb 2026") == [
    "Cardoso Becomes eligible Low income → Extreme poverty R$545.00 → R$95.00 Marcos Cardoso’s income becomes R$0.00.",
    "Silva Becomes eligible Low income → Poverty R$245.00 → R$245.00 New bands from February 1, 2026.",
    "Ribeiro Becomes eligible Low income → Poverty R$266.67 → R$266.67 New bands from February 1, 2026.",
  ]
  expect account_for(tab, "Mar 2026") == []
}

test "a bundle names a gain that only appears under a later set, however late" {
  tab = open_tab("/")
  add_set(tab, "2028-07-01", new_limits)
  give_income(tab, "Araújo", "Jéssica Araújo", "480", "2026-12-10")
  expect stage(tab) == "Ready" and tab.texts(css(".figures")) == ["R$810.50 → R$240.00"]
  expect tab.texts(css(".effect .shift")) == ["Same band", "Becomes eligible in Jul 2028"]
  expect tab.texts(css(".month small")) == ["Nov 2026", "Dec 2026", "Jul 2028"]

  tab.click("Setup")
  tab.click("Edit: From July 1, 2028")
  tab.type("Starts on", "9999-12-31")
  expect affected(tab) == ["Silva Loses Jul 2028 to Nov 9999"]
  tab.click("Save bands")
  expect tab.texts(css(".set h3")) == ["First set", "From December 31, 9999"]
  tab.visit("/?request=29")
  expect tab.texts(css(".effect .shift")) == ["Same band", "Becomes eligible in Dec 9999"]
}

test "a bundle is measured against the limits of its own day" {
  tab = open_tab("/")
  add_set(tab, "2026-12-01", new_limits)
  give_income(tab, "Ribeiro", "Diego Ribeiro", "540", "2026-12-10")
  expect tab.texts(css(".figures")) == ["R$200.00 → R$240.00"]
  expect tab.texts(css(".effect .shift")) == ["Same band"]
  expect tab.texts(css(".scale small")) == ["up to R$125.00", "up to R$250.00", "up to R$850.00"]
  tab.click("Approve")
  expect tab.texts(css(".receipt .band")) == ["Poverty"]
  for _ in 0..2 { tab.click("Undo") }

  give_income(tab, "Ribeiro", "Diego Ribeiro", "540", "2026-11-30")
  expect tab.texts(css(".effect .shift")) == ["Loses eligibility"]
  expect tab.texts(css(".scale small")) == ["up to R$109.00", "up to R$218.00", "up to R$810.50"]
  tab.click("Approve")
  expect tab.texts(css(".receipt .band")) == ["Low income"]

  tab.click("Months")
  expect account_for(tab, "Nov 2026") == [
    "Ribeiro Loses eligibility Poverty → Low income R$200.00 → R$240.00 Diego Ribeiro’s income becomes R$540.00.",
  ]
  expect account_for(tab, "Dec 2026").has(
    "Ribeiro Becomes eligible Low income → Poverty R$240.00 → R$240.00 New bands from December 1, 2026."
  )
}

test "sets may have different bands, which are matched by name" {
  tab = open_tab("/")
  enter_set(tab, "2027-01-01", [])
  tab.click("Remove band 1")
  expect tab.is_visible("No household would gain or lose eligibility in any month.")
  tab.click("Save bands")

  tab.click("Months")
  barbosa = "Barbosa Changes band Extreme poverty → Poverty R$100.00 → R$100.00 New bands from January 1, 2027."
  expect tab.texts(css(".year")) == ["2027"] and account_for(tab, "Jan 2027") == [barbosa]
  tab.click("Previous year")
  expect tab.attribute(css(".chart li:last-child .slice:first-child"), "aria-label")
    == "Extreme poverty: 1 household"

  tab.click("Setup")
  tab.click("Band 2 is eligible")
  six: List<Text> = ["Silva", "Oliveira", "Santos", "Almeida", "Rocha", "Araújo"]
  expect affected(tab) == six.map(name => "{name} Gains from Jan 2027 on")
  tab.click("Save bands")

  tab.click("Months")
  expect eligible_by_month(tab).starts_with("14 ")
  january = account_for(tab, "Jan 2027")
  expect january.size == 7 and january.has(barbosa)
  for name in six {
    expect january.any(it => it.starts_with("{name} Becomes eligible Low income → Low income"))
  }
}

test "removing a set says who is owed first, and leaves the account as it was without it" {
  tab = open_tab("/months")
  sample = tab.texts(css(".chapter"))
  three: List<Text> = ["Nascimento", "Lima", "Cardoso"]
  enter_set(tab, "2026-06-30", ["109", "205"])
  expect affected(tab) == three.map(name => "{name} Loses from Jun 2026 on")
  tab.click("Save bands")
  tab.click("Months")
  expect account_for(tab, "Jun 2026").filter(it => it.starts_with("Cardoso")) == [
    "Cardoso Loses eligibility Extreme poverty → Low income R$95.00 → R$207.50 Marcos Cardoso’s income becomes R$450.00. New bands from June 30, 2026.",
  ]

  enter_set(tab, "2026-10-01", ["109", "218"])
  expect affected(tab) == three.map(name => "{name} Gains from Oct 2026 on")
  tab.click("Save bands")

  tab.click("Edit: From June 30, 2026")
  tab.click("Remove this set…")
  expect affected(tab) == three.map(name => "{name} Gains Jun to Sep 2026")
  tab.click("Remove the set")
  expect tab.texts(css(".set h3")) == ["First set", "From October 1, 2026"]
  tab.click("Edit: First set")
  expect not tab.is_visible("Remove this set…") and not tab.is_visible("Starts on")

  tab.click("Months")
  expect tab.texts(css(".chapter")) == sample
  tab.click("Decisions")
  expect tab.texts(css("tbody .status"))[..3] == ["Bands removed", "Bands added", "Bands added"]
  expect tab.texts(css(".side"))[1] == "After: no such set."
}

test "two tabs keep each other's sets, and can't both take one start" {
  (tab, other) = (open_tab("/"), open_tab("/"))
  enter_set(tab, "2027-03-15", new_limits)
  add_set(other, "2027-06-01", ["109", "218"])
  expect affected(tab) == ["Silva Gains Mar to May 2027"]
  enter_set(other, "2027-03-15", ["109", "205"])
  tab.click("Save bands")
  expect other.is_visible("Another set starts on that day.") and other.is_disabled("Save bands")

  tab.click("Remove this set…")
  other.click("Edit: From March 15, 2027")
  other.type("Limit of band 2", "300")
  other.click("Save bands")
  expect not tab.is_visible("Remove the set") and tab.value("Limit of band 2") == "300.00"
  expect tab.texts(css(".set h3")) == ["First set", "From March 15, 2027", "From June 1, 2027"]
}

test "each screen follows a set that's undone and redone while it's open" {
  address = each("/", "/households", "/months", "/decisions", "/setup")
  judged = css("main .band, .cell, .scale, tbody tr, .set")
  tab = open_tab(address)
  without = tab.texts(judged)
  add_set(tab, "2026-03-01", ["150", "300"])
  tab.click(css("nav a[href='{address}']"))
  with_set = tab.texts(judged)
  expect with_set != without

  tab.click("Undo")
  expect tab.texts(judged) == without
  tab.click("Redo")
  expect tab.texts(judged) == with_set
}
