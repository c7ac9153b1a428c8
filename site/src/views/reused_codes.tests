// A code may be given to someone else, once its person has left the registry.
import test_tabs { BrowserTab, css, open_blank_tab, open_tab }
import ../older_work
import ./clerk {
  approve, begin_take_back, go_to, load_requests, notices, stage, take_back, year_of,
}

with test_tabs

const elaines_income = "2026-12-01,H13,income,P35,2000,,,"
const elaines_exit = "2026-10-01,H13,exit,P35,,,,"

fn bias_birth(home: Str) -> Text { "2026-11-01,{home},birth,P35,,,Bia Ribeiro," }

test "an approved income can't pass to a baby who is given its person's code" {
  tab = open_tab("/")
  load_requests(tab, [elaines_income], then_open: 29)
  approve(tab)
  load_requests(tab, [elaines_exit, bias_birth("H14")], then_open: 30)
  expect stage(tab) == "Blocked" and tab.is_disabled("Approve all 2")
  expect notices(tab) == [
    "“Elaine Cardoso’s income becomes R$2,000.00” is already approved for December 1, 2026. This bundle would make it fall on another person with the same code: Bia Ribeiro, born November 1, 2026.",
  ]
  expect year_of(tab, "Ribeiro")[10..] == ["200.00", "200.00"]
  expect year_of(tab, "Cardoso")[10..] == ["207.50", "612.50"]

  tab.visit("/?request=30&lang=pt-BR")
  expect notices(tab) == [
    "“A renda de Elaine Cardoso passa a R$ 2.000,00” já foi aprovado para 1 de dezembro de 2026. Com este lote, isso passaria a valer para outra pessoa com o mesmo código: Bia Ribeiro, com nascimento em 1 de novembro de 2026.",
  ]
}

test "an approved exit or move can't pass to a baby who is given its person's code" {
  (rows, change) = each(
    ("2026-12-01,H13,exit,P35,,,,", "leaves the registry"),
    (
      "2026-12-01,H13,move_out,P35,,H12,,\n2026-12-01,H12,move_in,P35,,H13,,",
      "moves from Cardoso to Araújo",
    ),
  )
  tab = open_tab("/")
  load_requests(tab, [rows], then_open: 29)
  approve(tab)
  load_requests(tab, [elaines_exit, bias_birth("H13")], then_open: 31)
  expect stage(tab) == "Blocked"
  expect notices(tab).map(it => Text(it.cut('.').0))
    == ["“Elaine Cardoso {change}” is already approved for December 1, 2026"]
}

test "a code can be used again if no approved change would pass on" {
  tab = open_tab("/")
  load_requests(tab, [elaines_exit, bias_birth("H14")], then_open: 29)
  expect stage(tab) == "Ready"
  expect tab.texts(css(".figures")) == ["R$207.50 → R$150.00", "R$200.00 → R$160.00"]
}

test "someone who comes back under their code keeps their approved income" {
  tab = open_tab("/")
  load_requests(tab, [elaines_income], then_open: 29)
  approve(tab)
  load_requests(
    tab,
    [elaines_exit, "2026-11-01,H14,newcomer,P35,380,,ELAINE CARDOSO,1985-03-13"],
    then_open: 30,
  )
  expect stage(tab) == "Ready"
  approve(tab)
  expect year_of(tab, "Ribeiro")[10..] == ["236.00", "560.00"]
  take_back(tab, 7)
  expect year_of(tab, "Ribeiro")[10..] == ["200.00", "200.00"]
}

test "a birthday is put right once the person's later changes are back in the queue" {
  tab = open_tab("/")
  load_requests(
    tab,
    ["2026-05-01,H16,exit,P42,,,,", "2026-05-02,H16,newcomer,P42,0,,Kátia Gomes,1998-11-05"],
    then_open: 29,
  )
  expect stage(tab) == "Blocked"
  expect notices(tab) == [
    "“Kátia Gomes’s income becomes R$300.00” is already approved for July 1, 2026. This bundle would make it fall on another person with the same code: Kátia Gomes, born November 5, 1998.",
  ]

  take_back(tab, 3)
  expect stage(tab) == "Ready"
  tab.click("Approve all 7")
  tab.click("Households")
  tab.type("On", "2026-07-01")
  tab.press("enter")
  tab.click("Teixeira H16")
  expect tab.texts(css(".members li", showing: "Kátia")) == ["Kátia Gomes 27 years · P42 R$300.00"]
  expect tab.texts(css(".members .number")).last() == "R$120.00"
  tab.click("Close")

  take_back(tab, 7)
  expect tab.is_visible("26 requests in 8 bundles")
}

fn open_saved(saved: Str) -> BrowserTab {
  tab = open_blank_tab()
  tab.store(:local, "office", saved)
  tab.visit("/")
  tab
}

fn figures(tab: BrowserTab) -> List<Text> {
  go_to(tab, "Months")
  account = tab.texts(css("main"))
  download = clerk.households_file(tab)
  account + tab.texts(css("main")) + [download]
}

test "a new birthday that an earlier release approved can be taken back" {
  tab = open_saved(older_work.katias_new_birthday)
  expect figures(tab).any(it => it.contains("P42,Kátia Gomes,1998-11-05,300.00"))
  take_back(tab, 6)
  expect figures(tab) == figures(open_tab("/", browser: "other"))
}

test "taking back a birth in older work gives the income that it took over back to its person" {
  is_newest = each(true, false)
  tab = open_saved(older_work.bias_birth)
  expect year_of(tab, "Ribeiro")[10..] == ["160.00", "560.00"]
  if not is_newest {
    tab.visit("/?request=19")
    approve(tab)
    take_back(tab, 4)
  }

  take_back(tab, 7)
  expect stage(tab) == "Blocked" and tab.texts(css(".slip b")).size == 2
  expect notices(tab)[0].starts_with("“Elaine Cardoso’s income becomes R$2,000.00” is already")
  expect year_of(tab, "Ribeiro")[10..] == ["200.00", "200.00"]
  expect year_of(tab, "Cardoso")[10..] == ["207.50", "612.50"]
}

test "a birth under a reused code isn't taken back while a later approval is meant for the baby" {
  tab = open_saved(older_work.bias_birth)
  load_requests(tab, ["2027-01-10,H14,income,P35,0,,,"], then_open: 32)
  approve(tab)
  begin_take_back(tab, 7)
  expect tab.texts(css("dialog .alert p"))[1..] == [
    "“Bia Ribeiro’s income becomes R$0.00” is approved for January 10, 2027. It would fall on Elaine Cardoso, who would still have that code. Take back No. 8 (#32) first.",
  ]

  tab.click("Cancel")
  take_back(tab, 8)
  take_back(tab, 7)
  expect year_of(tab, "Cardoso")[10..] == ["207.50", "612.50"]
}
