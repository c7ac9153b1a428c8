import test_tabs { css, open_tab }

with test_tabs

test "the sample's requests are gathered into bundles, oldest first" {
  tab = open_tab("/")
  expect tab.is_visible("19 requests in 7 bundles")
  expect tab.texts(css(".bundle-card strong")) == [
    "Silva and Silva (Ana)",
    "Oliveira and Souza",
    "Santos and Pereira",
    "Ferreira",
    "Almeida",
    "Lima, Rocha, and Barbosa",
    "Nascimento",
  ]
  expect tab.texts(css(".bundle-card .status"))
    == ["Ready", "Blocked", "Blocked", "Ready", "On hold", "Ready", "Blocked"]
  expect tab.texts(css(".bundle-card .badge")) == [
    "+2 eligible", "+1 eligible", "+1 eligible", "−1 eligible", "−1 eligible", "+1 eligible",
    "+1 eligible", "−2 eligible", "−1 eligible",
  ]
}
