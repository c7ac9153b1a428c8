import test_tabs { css, open_tab }
import ./clerk { decisions, file_half, return_only, stage }

with test_tabs

test "approving a bundle updates its households, and lasts through a reload" {
  tab = open_tab("/")
  tab.click("Approve all 6")
  expect tab.is_visible("6 requests approved")
  expect tab.texts(css(".receipt li.card"))
    == ["Silva 3 people, R$200.00 each Poverty", "Silva (Ana) 2 people, R$190.00 each Poverty"]
  tab.reload()
  expect tab.is_visible("13 requests in 6 bundles")
  tab.click("Next bundle")
  expect tab.texts(css("article h2")) == ["Ferreira"]
}

test "a double click approves one bundle" {
  tab = open_tab("/")
  tab.double_click("Approve all 6")
  expect tab.is_visible("13 requests in 6 bundles") and tab.is_visible("6 requests approved")
}

test "a blocked bundle can't be approved, and is returned only with a reason" {
  tab = open_tab("/?request=16")
  expect tab.is_disabled("Approve all 2")
  tab.click("Return")
  tab.type("What should the family be told?", "  ")
  expect tab.is_disabled("Return to the family")
  tab.type("What should the family be told?", "Name someone for the children.")
  tab.click("Return to the family")
  expect tab.is_visible("2 requests returned") and tab.is_visible("17 requests in 6 bundles")
  expect tab.texts(css(".receipt .alert q")) == ["Name someone for the children."]
}

test "a held bundle waits for its documents" {
  tab = open_tab("/")
  tab.click("Hold for documents")
  expect tab.is_checked("Birth certificate") and not tab.is_checked("Custody order")
  tab.click("Identity document")
  tab.click("Put on hold")
  expect tab.texts(css(".notice p"))
    == ["On hold until the family brings: Birth certificate and Proof of address."]
  expect tab.is_disabled("Approve all 6")
  tab.click("Documents received")
  expect not tab.is_disabled("Approve all 6")
}

test "canceling a question decides nothing" {
  tab = open_tab("/")
  tab.click("Return")
  tab.type("What should the family be told?", "Half a thought")
  tab.press("escape")
  tab.click("Hold for documents")
  tab.click("Cancel")
  expect tab.is_visible("19 requests in 7 bundles") and tab.is_disabled("Undo")
}

test "an approval can be undone and redone" {
  tab = open_tab("/")
  tab.click("Approve all 6")
  tab.click("Undo")
  expect tab.texts(css(".figures")) == ["R$245.00 → R$200.00", "No members → R$190.00"]
  tab.click("Redo")
  expect tab.is_visible("6 requests approved")
}

test "two tabs can't both decide a bundle, or undo each other's work" {
  (first, second) = (open_tab("/?request=19"), open_tab("/"))
  first.click("Approve all 2")
  first.click("Next bundle")
  first.click("Return")
  first.type("What should the family be told?", "Too slow")
  second.click("Approve all 6")
  expect first.is_visible("11 requests in 5 bundles") and first.is_disabled("Undo")
  expect first.count(css("dialog[open]")) == 0
}

test "a hold outlasts the return of the half that was held" {
  held = "On hold until the family brings: Proof of address."
  tab = open_tab("/")
  file_half(tab, "Departure", "Elaine Cardoso", "H13", "H12")
  tab.click("Hold for documents")
  tab.click("Put on hold")
  file_half(tab, "Arrival", "Elaine Cardoso", "H13", "H12")
  return_only(tab, 29)
  expect stage(tab) == "On hold" and tab.texts(css(".notice.warning p")) == [held]

  file_half(tab, "Departure", "Elaine Cardoso", "H13", "H12")
  expect stage(tab) == "On hold" and tab.texts(css(".notice p")) == [held]
  tab.click("Documents received")
  expect stage(tab) == "Ready"
  expect tab.texts(css(".figures")) == ["R$207.50 → R$150.00", "R$810.50 → R$667.00"]
}

test "a second tab's hold adds to what the first's awaits" {
  is_custody_alone = each(false, true)
  tabs = [open_tab("/?request=19"), open_tab("/?request=19")]
  for tab in tabs { tab.click("Hold for documents") }

  tabs[0].click("Custody order")
  if is_custody_alone {
    for document in ["Birth certificate", "Proof of income"] { tabs[0].click(document) }
  }

  for tab in tabs { tab.click("Put on hold") }

  for tab in tabs {
    expect tab.texts(css(".notice p"))
      == ["On hold until the family brings: Birth certificate, Proof of income, and Custody order."]
  }

  tabs[1].click("Documents received")
  expect tabs.all(tab => stage(tab) == "Ready")
}

test "Decisions has each of two tabs' holds as it was ticked" {
  tabs = [open_tab("/?request=19"), open_tab("/?request=19")]
  for tab in tabs { tab.click("Hold for documents") }

  tabs[0].click("Custody order")
  for tab in tabs { tab.click("Put on hold") }

  expect decisions(tabs[1])[..2] == [
    "7 Ferreira Put on hold Mar 1, 2027 #19 #20 Birth certificate and Proof of income",
    "6 Ferreira Put on hold Mar 1, 2027 #19 #20 Birth certificate, Proof of income, and Custody order",
  ]
}
