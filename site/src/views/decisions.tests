import test_tabs { css, open_tab }

with test_tabs

test "decisions are listed newest first, and each leads to its requests" {
  tab = open_tab("/?request=27")
  tab.click("Return")
  tab.type("What should the family be told?", "Which income is right?")
  tab.click("Return to the family")
  tab.click("Decisions")
  expect tab.texts(css("tbody tr"))[..3] == [
    "6 Nascimento Returned Mar 1, 2027 #27 #28 Which income is right?",
    "5 Almeida Put on hold Oct 12, 2026 #21 #22 Death certificate",
    "4 Araújo Approved Jul 31, 2026 #7",
  ]

  tab.click("Gomes and Teixeira")
  expect tab.is_visible("5 requests approved")
}
