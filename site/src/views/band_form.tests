import test_tabs { css, open_tab }

with test_tabs

test "a higher limit is previewed, and once saved it changes what a bundle would do" {
  tab = open_tab("/setup")
  expect tab.is_disabled("Save bands")

  // That takes in Silva at 245 and Oliveira at exactly 300.
  tab.type("Limit of band 2", "300")
  expect tab.is_visible("With these bands, 10 households would be eligible today, against 8 now.")
  tab.click("Save bands")
  tab.click("Queue")
  expect tab.texts(css(".effect .shift")) == ["Same band", "Becomes eligible"]
}

test "bands that make no sense can't be saved" {
  tab = open_tab("/setup")
  tab.click("Add a band")
  expect tab.is_visible("Every band needs a limit.") and tab.is_disabled("Save bands")
  tab.type("Limit of band 4", "218")
  expect tab.is_visible("Every band needs a name.")
  tab.type("Name of band 4", "Destitute")
  expect tab.is_visible("Two bands have the same limit.")
  tab.type("Limit of band 4", "50")
  expect tab.is_visible("If a band is eligible, every poorer band has to be too.")

  tab.click("Band 4 is eligible")
  tab.click("Remove band 1")
  tab.click("Save bands")
  expect [tab.value("Name of band 1"), tab.value("Name of band 2")] == ["Destitute", "Poverty"]
  tab.click("Undo")
  expect tab.value("Name of band 1") == "Extreme poverty"
}

test "a limit can be typed with its thousands grouped, and a garbled one isn't saved" {
  tab = open_tab("/setup")
  tab.type("Limit of band 3", "1.51.8")
  expect tab.attribute("Limit of band 3", "aria-invalid") == "true"
    and tab.is_disabled("Save bands")
  tab.type("Limit of band 3", "R$ 1.518,00")
  tab.click("Save bands")
  expect tab.value("Limit of band 3") == "1518.00"
}

test "who would gain or lose is listed with each run of months, before anything is saved" {
  tab = open_tab("/setup")
  expect tab.count(css(".affected")) == 0
  tab.type("Limit of band 2", "219")
  expect tab.texts(css(".affected"))
    == ["No household would gain or lose eligibility in any month."]

  tab.type("Limit of band 2", "270")
  expect tab.is_visible("2 households would gain or lose eligibility:")
  expect tab.texts(css(".affected li"))
    == ["Silva Gains from Jan 2026 on", "Ribeiro Gains Jan to Feb 2026"]

  tab.type("Limit of band 2", "205")
  expect tab.texts(css(".affected li"))[2] == "Cardoso Loses from Jun 2026 on"
}

test "the list of who would gain or lose follows what another tab approves" {
  (tab, other) = (open_tab("/setup"), open_tab("/"))
  tab.type("Limit of band 2", "250")
  expect tab.texts(css(".affected li")) == ["Silva Gains from Jan 2026 on"]
  other.click("Approve all 6")
  expect tab.texts(css(".affected li")) == ["Silva Gains Jan to Jul 2026"]
}
