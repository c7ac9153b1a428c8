import test_tabs { css, open_tab }
import ./clerk { add_adult, begin, pick }

with test_tabs

test "a birth is filed, and shows its effect at once" {
  tab = open_tab("/")
  begin(tab, "Birth", "araujo")
  tab.type("Name", "Lia Araújo")
  tab.click("File request")
  expect tab.is_visible("20 requests in 8 bundles")
  expect tab.texts(css(".figures")) == ["R$810.50 → R$540.34"]
}

test "a request for a household in the queue joins its bundle" {
  tab = open_tab("/")
  begin(tab, "Change of income", "H17")
  expect tab.texts(css("dialog label:nth-of-type(4) option"))
    == ["Choose…", "Ana Silva", "Helena Silva"]
  tab.type("Person", "Ana Silva")
  tab.type("Monthly income (R$)", "436.02")
  tab.click("File request")
  expect tab.is_visible("20 requests in 7 bundles")
  expect tab.texts(css(".figures")) == ["R$245.00 → R$200.00", "No members → R$218.01"]
}

test "someone can move to a household that's new" {
  tab = open_tab("/")
  begin(tab, "Departure", "Cardoso")
  pick(tab, "Going to", "Cardoso (Elaine)")
  tab.type("Person", "Elaine Cardoso")
  tab.click("File request")
  expect tab.texts(css("article h2")) == ["Cardoso and Cardoso (Elaine)"]
}

test "a half-filled form says what it needs, and keeps what was typed" {
  tab = open_tab("/")
  begin(tab, "Departure", "Cardoso")
  tab.type("Person", "Elaine Cardoso")
  tab.click("File request")
  expect tab.texts(css("dialog .alert")) == ["“Going to” still needs an answer."]
  pick(tab, "Going to", "H13")
  tab.click("File request")
  expect tab.texts(css("dialog .alert")) == ["A move needs two different households."]

  pick(tab, "Going to", "Somewhere new")
  tab.type("Date", "2025-12-31")
  tab.click("File request")
  expect tab.texts(css("dialog .alert")) == ["The date is before the registry opened."]
  tab.click("Cancel")
  expect tab.is_visible("19 requests in 7 bundles") and tab.is_disabled("Undo")
  expect tab.stored(:local, "office") is none
}

test "a person who was picked from another household isn't filed" {
  tab = open_tab("/")
  begin(tab, "Exit from the registry", "Cardoso")
  tab.type("Person", "Elaine Cardoso")
  pick(tab, "Filed by", "Gomes")
  tab.click("File request")
  expect tab.texts(css("dialog .alert")) == ["“Person” still needs an answer."]
}

test "two households with one name are shown with their codes" {
  tab = open_tab("/")
  begin(tab, "Departure", "Cardoso")
  tab.type("Going to", "Cardoso")
  tab.click("New household “Cardoso”")
  tab.type("Person", "Elaine Cardoso")
  tab.click("File request")
  expect tab.texts(css("article h2")) == ["Cardoso H13 and Cardoso H18"]
}

test "a newcomer brings the income and the birthday that were typed" {
  tab = open_tab("/")
  begin(tab, "New member", "araujo")
  tab.type("Name", "Ivo Araújo")
  tab.type("Date of birth", "1990-02-01")
  tab.type("Monthly income (R$)", "479")
  tab.click("File request")
  expect tab.texts(css(".figures")) == ["R$810.50 → R$700.00"]

  tab.click("Approve")
  tab.visit("/households?household=H12")
  expect tab.texts(css(".members li", showing: "Ivo")) == ["Ivo Araújo 37 years · P49 R$479.00"]
}

test "an arrival is of someone in the other household, which is then asked for its half" {
  tab = open_tab("/")
  begin(tab, "Arrival", "araujo")
  pick(tab, "Coming from", "Cardoso")
  tab.type("Person", "Elaine Cardoso")
  tab.click("File request")
  expect tab.is_visible("Nothing from Cardoso yet")

  tab.click("File the other half")
  tab.click("File request")
  tab.click("Approve all 2")
  expect tab.texts(css(".receipt li.card"))
    == ["Cardoso 3 people, R$150.00 each Poverty", "Araújo 3 people, R$667.00 each Low income"]
}

test "a code that's pasted with a no-break space is still that code" {
  tab = open_tab("/")
  begin(tab, "Birth", "araujo")
  tab.type("Person’s code", "P46\u{a0}")
  tab.type("Name", "Noah")
  tab.click("File request")
  expect tab.is_disabled("Approve")
}

test "a baby's arrival can be filed while her birth and her departure are still in the queue" {
  tab = open_tab("/")
  begin(tab, "Birth", "araujo")
  tab.type("Name", "Lia Araújo")
  tab.click("File request")
  for (kind, own, field, other) in [
    ("Departure", "araujo", "Going to", "Cardoso"),
    ("Arrival", "Cardoso", "Coming from", "araujo"),
  ] {
    begin(tab, kind, own)
    pick(tab, field, other)
    tab.type("Person", "Lia Araújo")
    tab.click("File request")
  }

  expect not tab.is_disabled("Approve all 3")
}

test "someone who is given a code that another has left goes by their own name" {
  tab = open_tab("/")
  begin(tab, "Exit from the registry", "Ribeiro")
  tab.type("Person", "Diego Ribeiro")
  tab.click("File request")
  tab.click("Approve")
  add_adult(tab, "Ribeiro", "P39", "Zeca Melo", "1970-01-01")
  begin(tab, "New responsible person", "Ribeiro")
  tab.type("Person", "Zeca Melo")
  tab.click("File request")
  expect tab.texts(css(".timeline strong"))[1] == "Zeca Melo becomes responsible for Ribeiro"

  tab.click("Approve all 2")
  tab.click("Households")
  expect tab.has_text(css("tbody tr", showing: "H14"), "Zeca Melo")
  tab.click("Ribeiro H14")
  expect tab.texts(css(".changes li"))[1] == "Diego Ribeiro leaves the registry Dec 10, 2026"
}

test "two people with one name in a household are shown with their codes" {
  tab = open_tab("/")
  add_adult(tab, "Gomes", "P90", "Sebastião Gomes", "1985-01-01")
  begin(tab, "Exit from the registry", "Gomes")
  expect tab.texts(css("dialog label:nth-of-type(4) option"))
    == ["Choose…", "Sebastião Gomes P41", "Sebastião Gomes P90"]
}

test "the clerk is told of a new member who seems to live in another household already" {
  tab = open_tab("/")
  add_adult(tab, "araujo", "P49", "Elaine Cardoso", "1985-03-13")
  expect tab.texts(css(".notice p")) == [
    "Elaine Cardoso has the same name and birthday as P35 in Cardoso, and would be counted twice if they’re one person. If so, return or correct request #29. Someone who changes household needs a move.",
  ]
}
