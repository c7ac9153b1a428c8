import test_tabs { css, open_tab }

with test_tabs

test "decisions are listed newest first, and each leads to its requests" {
  tab = open_tab("/?request=27")
  tab.click("Return")
  tab.type("What should the family be told?", "Which income is right?")
  tab.click("Return to the family")
  tab.click("Decisions")
  expect tab.texts(css("tbody tr"))[..3] == [
    "6 Nascimento Returned Mar 1, 2027 #27 #28 Which income is right?",
    "5 Almeida Put on hold Oct 12, 2026 #21 #22 Death certificate",
    "4 Araújo Approved Jul 31, 2026 #7 Take back…",
  ]

  tab.click("Gomes and Teixeira")
  expect tab.is_visible("5 requests approved")
}

test "a change to the bands is listed with the bands before and after, and leads to Setup" {
  tab = open_tab("/setup")
  tab.type("Limit of band 2", "250")
  tab.click("Remove band 1")
  tab.click("Save bands")
  tab.click("Decisions")
  expect tab.texts(css("tbody tr"))[0].starts_with("6 The office Bands changed Mar 1, 2027")
  low = "Low income up to R$810.50 (not eligible)."
  expect tab.texts(css("tbody tr:first-child .side")) == [
    "Before: First set — Extreme poverty up to R$109.00 (eligible); Poverty up to R$218.00 (eligible); {low}",
    "After: First set — Poverty up to R$250.00 (eligible); {low}",
  ]

  tab.click("The office")
  expect tab.address() == "/setup"
}
