import test_tabs { css, open_tab }

with test_tabs

test "the page can be worked in Portuguese, with amounts as they're written in Brazil" {
  tab = open_tab("/")
  tab.click("Português")
  expect tab.texts(css(".figures")) == ["R$ 245,00 → R$ 200,00", "Sem membros → R$ 190,00"]
  expect tab.texts(css(".scale strong"))
    == ["Extrema pobreza", "Pobreza", "Baixa renda", "Acima das faixas"]
  tab.click("Aprovar os 6")
  tab.reload()
  expect tab.is_visible("13 pedidos em 6 lotes")

  tab.click("Famílias")
  tab.click("Baixar")
  expect tab.downloads()[0].text().contains(`"P02";"Ana Silva";"2005-02-03";"380,00";"x"`)
  tab.click("English")
  expect tab.texts(css("h1")) == ["Households"]
}

test "approvals that couldn't be saved aren't lost to a reload without a question" {
  tab = open_tab("/")
  tab.set_storage_full(true)
  tab.click("Approve all 6")
  tab.click("Next bundle")
  tab.click("Approve all 2")
  expect tab.browser_messages() == []
  tab.reload()
  expect tab.browser_messages() == ["Leave site?"]
}

test "every screen says that work is unsaved, for just as long as it is" {
  set_time_limit(120s)
  steps = (each(false, true), each(false, true), each(false, true))
  tab = open_tab("/")
  var has_saved_approval: Bool? = none, is_unsaved = false
  for (button, is_full) in [("Approve all 6", steps.0), ("Undo", steps.1), ("Redo", steps.2)] {
    tab.set_storage_full(is_full)
    tab.click(button)
    is_approved = button != "Undo"
    if not is_full { has_saved_approval = is_approved }
    is_unsaved = has_saved_approval != is_approved
    for screen in ["Households", "Months", "Decisions", "Setup", "Queue"] {
      tab.click(css("nav a", text: screen))
      expect tab.texts(css("header [aria-current]")) == [screen]
      expect tab.count(css(".unsaved")) == if is_unsaved { 1 } else { 0 }
    }
  }

  tab.reload()
  expect tab.browser_messages().size == if is_unsaved { 1 } else { 0 }
  if not is_unsaved { expect tab.is_visible("13 requests in 6 bundles") }
}
