import test_tabs { BrowserTab, css, open_tab }
import ./clerk { add_adult, begin, file_move, give_income, load_requests, notices, stage }

with test_tabs

test "children who'd be left with nobody are unblocked by naming their grandmother" {
  tab = open_tab("/?request=16")
  tab.click("Name a responsible person")

  // Rita will have gone by then, and the children are too young.
  expect tab.texts(css("dialog label:nth-of-type(4) option")) == ["Choose…", "Aparecida Oliveira"]
  tab.type("Person", "Aparecida Oliveira")
  tab.click("File request")
  tab.click("Approve all 3")
  expect tab.texts(css(".receipt li.card")) == [
    "Oliveira 3 people, R$100.00 each Extreme poverty",
    "Souza 2 people, R$1,500.00 each Above the bands",
  ]
}

test "half a move is unblocked by filing the other half" {
  tab = open_tab("/?request=18")
  expect tab.is_visible("Nothing from Pereira yet")
  tab.click("File the other half")
  tab.click("File request")
  expect not tab.is_visible("Nothing from Pereira yet") and not tab.is_disabled("Approve all 2")
}

test "a conflict is unblocked by returning one side, which can't then be filed twice" {
  tab = open_tab("/?request=27")
  tab.click("More for request #27")
  tab.click("Return only this request…")
  tab.type("What should the family be told?", "The visit found otherwise.")
  tab.click("Return to the family")
  expect tab.texts(css(".figures")) == ["R$206.67 → R$323.34"] and not tab.is_disabled("Approve")

  for _ in 0..2 {
    tab.visit("/?request=27")
    tab.click("File again")
    tab.click("File request")
  }

  expect tab.texts(css("dialog .alert")) == ["That request is already in the queue."]
}

test "correcting a date so that the baby moves before she's born blocks the bundle" {
  tab = open_tab("/")
  tab.click("More for request #10")
  tab.click("Correct…")
  expect tab.value("Name") == "Helena Silva"
  tab.type("Date", "2026-10-06")
  tab.click("Save correction")
  expect notices(tab) == [
    "“Helena Silva moves from Silva to Silva (Ana)” can’t happen on October 5, 2026, because they wouldn’t be in the registry then.",
  ]
  expect tab.is_disabled("Approve all 6")
}

test "a backdated exit can't undo a move that has been approved" {
  tab = open_tab("/")
  tab.click("New request")
  tab.type("What happened", "Exit from the registry")
  tab.type("Date", "2026-03-01")
  tab.type("Filed by", "Gomes")
  tab.press("enter")
  tab.type("Person", "Ravi Gomes")
  tab.click("File request")
  expect notices(tab) == [
    "“Ravi Gomes moves from Gomes to Teixeira” is already approved for April 20, 2026. This bundle would make that impossible, because they wouldn’t be in the registry then.",
  ]
}

fn households(tab: BrowserTab) -> List<Text> {
  tab.click("Households")
  tab.type("On", "2026-12-31")
  rows = tab.texts(css("tbody tr"))
  tab.back()
  rows
}

test "a new member with another's name and birthday is blocked until the clerk tells them apart" {
  tab = open_tab("/")
  before = households(tab)
  add_adult(tab, "H12", "P49", "Elaine Cardoso", "1985-03-13", income: "380")
  expect stage(tab) == "Blocked" and tab.is_disabled("Approve")
  expect tab.has_text(css(".notice.danger"), "P35 in Cardoso")

  tab.click("They’re different people")
  expect stage(tab) == "Ready" and tab.texts(css(".figures")) == ["R$810.50 → R$667.00"]
  expect households(tab) == before
  tab.click("Undo")
  expect stage(tab) == "Blocked"
  tab.click("Redo")
  tab.reload()
  expect stage(tab) == "Ready"

  tab.click("Decisions")
  expect tab.texts(css("tbody tr"))[0]
    == "6 Araújo Different people Mar 1, 2027 #29 P49 and P35 have the same name and birthday."
  tab.click(css("tbody tr:first-child a"))
  tab.click("Approve")
  expect households(tab) != before
}

test "of two households that file one birth, the second is blocked once the first is approved" {
  tab = open_tab("/")
  for (household, name) in [("H12", "Lia Araújo"), ("H13", "Lia Araujo")] {
    begin(tab, "Birth", household)
    tab.type("Name", name)
    tab.click("File request")
    expect stage(tab) == "Ready"
  }

  tab.visit("/?request=29")
  tab.click("Approve")
  tab.visit("/?request=30")
  expect stage(tab) == "Blocked" and tab.has_text(css(".notice.danger"), "P49 in Araújo")
}

test "a double click tells only one pair apart" {
  tab = open_tab("/")
  for code in ["P49", "P50"] { add_adult(tab, "H12", code, "Elaine Cardoso", "1985-03-13") }
  expect tab.count(css(".notice.danger")) == 4
  tab.double_click(css(".notice:first-child button"))
  expect tab.count(css(".notice.danger")) == 3
}

// Elaine's move from Cardoso to Araújo on 10 December is approved, and then her income is given.
fn with_elaines_income(household: Str, date: Str) -> BrowserTab {
  tab = open_tab("/")
  file_move(tab, "Elaine Cardoso", "H13", "H12")
  tab.click("Approve all 2")
  load_requests(tab, ["{date},{household},income,P35,1621,,,"], then_open: 31)
  tab
}

test "a household can't give an income for a day before the person comes to it" {
  (date, written) = each(("2026-07-01", "July 1, 2026"), ("2026-12-09", "December 9, 2026"))
  tab = with_elaines_income("H12", date)
  expect stage(tab) == "Blocked"
  expect notices(tab)
    == ["Araújo gave an income for Elaine Cardoso, who lives in Cardoso on {written}."]
}

test "a household can give an income for its own days, and both can for the day of a move" {
  (household, date, figures) = each(
    ("H12", "2026-12-10", "R$667.00 → R$1,080.67"),
    ("H13", "2026-12-10", "R$667.00 → R$1,080.67"),
    ("H13", "2026-07-01", "R$207.50 → R$517.75"),
  )
  tab = with_elaines_income(household, date)
  expect stage(tab) == "Ready" and tab.texts(css(".figures")).has(figures)
}

test "an income for a day before someone's birth says that they aren't in the registry" {
  tab = open_tab("/")
  load_requests(tab, ["2026-03-15,H14,income,P46,100,,,"], then_open: 29)
  expect notices(tab)[0]
    == "Ribeiro gave an income for Noah Ribeiro, who isn’t in the registry on March 15, 2026."
}

test "a newcomer's income conflicts with a different one for the same day" {
  (date, income, figures) = each(
    ("2026-12-10", "0", ""),
    ("2026-12-10", "1621", "R$200.00 → R$484.20"),
    ("2026-12-11", "0", "R$200.00 → R$160.00"),
  )
  tab = open_tab("/")
  add_adult(tab, "H14", "P49", "Ivo Melo", "1990-02-01", income: "1621")
  give_income(tab, "H14", "Ivo Melo", income, date)
  if figures.is_empty() {
    expect stage(tab) == "Blocked"
    expect notices(tab) == [
      "Requests #29 and #30 give different answers for the same day. Correct or return one of them.",
    ]
  } else {
    expect stage(tab) == "Ready" and tab.texts(css(".figures")) == [figures]
  }
}

test "a bundle with an obstacle of every group has a notice for each, in a fixed order" {
  tab = open_tab("/")
  give_income(tab, "H13", "Elaine Cardoso", "2000", "2026-12-01")
  tab.click("Approve")
  rows: List<Text> = [
    "2026-10-01,H13,exit,P35,,,,",
    "2026-11-01,H14,birth,P35,,,Bia Ribeiro,",
    "2026-11-01,H14,exit,P38,,,,",
    "2026-11-01,H14,newcomer,P90,0,,Osvaldo Barbosa,1962-01-26",
    "2026-11-01,H14,move_out,P39,,H12,,",
  ]
  load_requests(tab, rows, then_open: 30)
  expect stage(tab) == "Blocked"
  expect notices(tab) == [
    "Araújo hasn’t confirmed Diego Ribeiro’s move. Both halves have to take effect together.",
    "Osvaldo Barbosa has the same name and birthday as P31 in Barbosa, and would be counted twice if they’re one person. If so, return or correct request #33. Someone who changes household needs a move.",
    "“Elaine Cardoso’s income becomes R$2,000.00” is already approved for December 1, 2026. This bundle would make it fall on another person with the same code: Bia Ribeiro, born November 1, 2026.",
    "From November 1, 2026, the children in Ribeiro would have no responsible person.",
  ]
}
