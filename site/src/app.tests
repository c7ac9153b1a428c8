import test_tabs { css, open_tab }
import ./older_work
import ./views/clerk

with test_tabs

test "saved work that breaks a rule is set aside, and the page says so" {
  tab = open_tab("/")
  expect tab.count(css(".welcome")) == 1
  tab.click("Approve all 6")
  expect tab.count(css(".welcome")) == 0

  // This makes a ten-year-old responsible for the Silvas.
  saved = tab.stored(:local, "office") else panic("the approval was saved")
  tab.store(
    :local,
    "office",
    saved.replace(`["H01","P01"]`, `["H01","P04"]`).replace(`"H01":"P01"`, `"H01":"P04"`),
  )
  tab.reload()
  expect tab.has_text(css(".queue .alert"), "couldn’t be read, or broke a rule")
  expect tab.is_visible("19 requests in 7 bundles")
}

test "an address that leads nowhere leads back to the queue" {
  tab = open_tab("/nowhere")
  tab.click("Go to the queue")
  tab.visit("/?request=999")
  expect tab.texts(css("article h2")) == ["Silva and Silva (Ana)"]
  tab.visit("/households?household=H99")
  expect tab.is_visible("No members")
}

test "every screen fits a phone" {
  set_time_limit(120s)
  tab = open_tab("/")
  tab.resize(360, 760)
  expect not tab.is_visible("Approve all 6")
  tab.click(css(".bundle-card", showing: "Lima"))
  expect tab.is_visible("Approve all 4")
  expect tab.bounding_box(css("article h2")).y > 0  // The list had been scrolled down.
  for address in [
    "/", "/?request=23", "/?request=3", "/households", "/months", "/decisions", "/setup",
  ] {
    tab.visit(address)
    expect not tab.overflows_horizontally(css("html"))
  }
}

test "no run of clicks and keys makes the page panic" {
  set_time_limit(240s)
  for address in ["/", "/?request=16", "/setup"] {
    tab = open_tab(address)
    tab.run_random_steps(30)
    tab.close()
  }
}

test "the sets, their list and their decisions fit a phone, in either language" {
  set_time_limit(120s)
  tab = open_tab("/")
  clerk.add_set(tab, "2026-02-28", ["109", "300"])
  clerk.add_set(tab, "2026-09-30", ["109", "205"])
  tab.resize(360, 760)
  for language in ["en", "pt-BR"] {
    for address in ["/months", "/decisions", "/setup"] {
      tab.visit("{address}?lang={language}")
      expect not tab.overflows_horizontally(css("html"))
    }
  }

  tab.click("Decisões")
  expect tab.bounding_box(css("tbody tr:first-child .side:last-child")).width > 300.0

  tab.click("Dados")
  tab.type("Limite da faixa 2", "800")
  expect tab.texts(css(".affected li"))[0] == "Silva Ganha a partir de set. 2026"
  expect not tab.overflows_horizontally(css("html"))
  tab.click("Remover este conjunto…")
  expect not tab.overflows_horizontally(css("dialog"))
}

test "work that was saved before bands had dates opens with them as its first set" {
  tab = open_tab("/")
  tab.store(:local, "office", older_work.undated_bands)
  tab.visit("/setup")
  expect tab.texts(css(".set h3")) == ["First set"] and tab.value("Name of band 2") == "Poor"

  clerk.add_set(tab, "2027-01-01", ["109", "250"])
  tab.reload()
  expect tab.texts(css(".limits"))[0].contains("Poor up to R$218.00")
  tab.click("Queue")
  expect tab.is_visible("1 request in 1 bundle")
}
