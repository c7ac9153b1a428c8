import test_tabs { BrowserTab, css, open_tab }
import ./clerk {
  account_for, add_set, affected, choose_file, decisions, eligible_by_month, new_limits,
  return_only, stage,
}

with test_tabs

const families = """
  Família;Nome da família;Pessoa;Nome;Nascimento;Renda;Responsável
  A;Dias;1;Lúcia Dias;02/05/1980;1.200,00;sim
  A;Dias;2;Bia Dias;01/02/2004;300,50;
  """

const requests = """
  Data;Família;Tipo;Pessoa;Outra família
  15/06/2026;A;Saída;2;B
  15/06/2026;B;Entrada;2;A
  """

fn drop(tab: BrowserTab, name: Str, text: Str) {
  tab.add_file(name, "text/csv", text.bytes)
  tab.drop_files(css(".drop-zone"), [name])
}

test "an office's own files replace the sample, and Undo brings it back" {
  tab = open_tab("/setup")
  drop(tab, "pedidos.csv", requests)
  drop(tab, "familias.csv", families)
  drop(tab, "faixas.csv", "Faixa;Até;Elegível\nPobreza;400,00;sim\n")
  expect tab.texts(css(".report p")) == [
    "2 people, to replace the registry, the queue and the decisions",
    "First set: 1 band, to replace the current ones",
    "2 requests, to add to the queue",
  ]
  expect tab.count(css(".affected")) == 0
  expect tab.is_visible("The requests name new households: B.")
  tab.click("Load")

  expect tab.texts(css(".figures")) == ["R$750.25 → R$1,200.00", "No members → R$300.50"]
  expect tab.texts(css(".effect .shift")) == ["Same band", "Becomes eligible"]
  expect tab.texts(css(".notice p"))
    == ["B would have no responsible person. That’s allowed, since it would have no children."]
  tab.click("Undo")
  expect tab.is_visible("19 requests in 7 bundles")
}

test "a file with a mistake holds back the others, until it's mended" {
  tab = open_tab("/setup")
  drop(tab, "pedidos.csv", requests)
  drop(tab, "familias.csv", "{families}\nC;Melo;2;Bia Dias;01/02/2004;0;")
  expect tab.texts(css(".report p.danger"))
    == ["Line 4: 2 is listed twice, and nobody can be in two households."]
  expect tab.is_disabled("Load")

  drop(tab, "familias.csv", families)
  expect not tab.is_disabled("Load")
  tab.type("The families are as they were on", "2026-07-01")
  expect tab.texts(css(".report p.danger"))[0] == "Line 2: The date is before the registry opened."
}

test "the example requests are all in the sample already" {
  tab = open_tab("/setup")
  tab.click("requests.csv")
  drop(tab, "requests.csv", tab.downloads()[0].text())
  expect tab.texts(css(".report p"))
    == ["0 requests, to add to the queue", "28 were filed before, and are skipped"]
}

test "every screen copes with an empty queue, and the sample can be restored" {
  tab = open_tab("/setup")
  drop(tab, "familias.csv", families)
  tab.click("Load")
  expect tab.is_visible("The queue is empty")
  tab.click("Months")
  expect tab.is_visible("No household changed band in this year.")

  tab.click("Setup")
  tab.click("Restore the sample")
  tab.click(css("dialog .danger"))
  expect tab.is_visible("19 requests in 7 bundles")
}

test "the registry opens on the day that was given for the families" {
  tab = open_tab("/setup")
  drop(tab, "familias.csv", families)
  tab.type("The families are as they were on", "2026-10-15")
  tab.click("Load")
  tab.click("Months")
  expect tab.texts(css(".chart li > span")) == ["Oct", "Nov", "Dec"]
}

test "a cell that would be thrown away is named, with its line" {
  tab = open_tab("/setup")
  drop(
    tab,
    "requests.csv",
    """
      date,household,household_name,kind,person,other_household,income
      2026-03-10,H12,,move_in,P35,H13,2000
      2026-03-10,H13,Melo,move_out,P35,H12,
      """,
  )
  expect tab.texts(css(".report p.danger")) == [
    "Line 2: This kind of request has no place for “2000” as “income”. Clear the cell, or use another kind.",
    "Line 3: H13 is already the code of “Cardoso”. Another household needs a code of its own.",
  ]
}

test "staff are warned of someone whom the families seem to list under two codes" {
  tab = open_tab("/setup")
  drop(tab, "familias.csv", "{families}\nC;Melo;3;BIA DIAS;01/02/2004;0;")
  expect tab.texts(css(".loader .warning"))
    == ["2 and 3 have the same name and birthday. If they’re one person, take one row out."]
  drop(tab, "familias.csv", families)
  expect tab.count(css(".loader .warning")) == 0
}

test "a row that was corrected is skipped, both while it waits and once it's approved" {
  mistyped = "date,household,kind,person,income\n2026-12-10,H14,income,P39,3800"
  skipped: List<Text> = ["0 requests, to add to the queue", "1 was corrected, and is skipped"]
  tab = open_tab("/setup")
  drop(tab, "diego.csv", mistyped)
  tab.click("Load")
  tab.visit("/?request=29")
  tab.click("More for request #29")
  tab.click("Correct…")
  tab.type("Monthly income (R$)", "400")
  tab.click("Save correction")
  expect tab.texts(css(".figures")) == ["R$200.00 → R$205.00"]

  tab.click("Setup")
  drop(tab, "diego.csv", mistyped)
  expect tab.texts(css(".report p")) == skipped
  tab.visit("/?request=29")
  tab.click("Approve")

  tab.reload()
  tab.click("Setup")
  drop(tab, "diego.csv", mistyped)
  expect tab.texts(css(".report p")) == skipped and tab.count(css(".loader [type=checkbox]")) == 0
  tab.click("Load")
  expect tab.is_visible("19 requests in 7 bundles")
  tab.click("Households")
  expect tab.has_text(css("tbody tr", showing: "H14"), "R$205.00")
}

test "a row that was returned is skipped, unless the clerk asks for it" {
  box = "File the returned requests again"
  tab = open_tab("/?request=27")
  return_only(tab, 27)
  tab.click("Approve")
  tab.click("Setup")
  tab.click("requests.csv")
  text = tab.downloads()[0].text()
  drop(tab, "requests.csv", text)
  expect tab.texts(css(".report p")) == [
    "0 requests, to add to the queue",
    "27 were filed before, and are skipped",
    "1 was returned, and is skipped",
  ]
  expect tab.count(css(".loader [type=checkbox]")) == 1 and not tab.is_checked(box)
  tab.click("Load")
  expect tab.is_visible("17 requests in 6 bundles")

  // A tick is for the files that the clerk had seen.
  tab.click("Setup")
  for _ in 0..2 {
    drop(tab, "requests.csv", text)
    expect not tab.is_checked(box)
    tab.click(box)
  }

  expect tab.texts(css(".report p"))
    == ["1 request, to add to the queue", "27 were filed before, and are skipped"]
  tab.click("Load")
  expect tab.is_visible("18 requests in 7 bundles")
  tab.visit("/?request=29")
  expect stage(tab) == "Ready" and tab.texts(css(".figures")) == ["R$323.34 → R$156.67"]
}

const decree = """
  desde;faixa;até;elegível
  15/03/2027;Extreme poverty;125;sim
  15/03/2027;Poverty;250;sim
  15/03/2027;Low income;850;não
  """

fn example(tab: BrowserTab, name: Str) -> Text {
  tab.click("Setup")
  tab.click(name)
  tab.downloads().last()?.text() else panic("it was downloaded")
}

test "a file of dated bands does what the form does, and nothing more when it's loaded again" {
  by_form = open_tab("/", browser: "other")
  add_set(by_form, "2027-03-15", new_limits)
  by_form.visit("/months?year=2027")

  tab = open_tab("/setup")
  drop(tab, "decreto.csv", decree)
  expect tab.texts(css(".report p")) == ["From March 15, 2027: 3 bands, as a new set"]
  expect affected(tab) == ["Silva Gains from Mar 2027 on"]
  tab.click("Load")
  tab.visit("/months?year=2027")
  expect tab.texts(css("main")) == by_form.texts(css("main"))

  tab.click("Setup")
  drop(tab, "decreto.csv", decree)
  expect tab.texts(css(".report p")) == ["From March 15, 2027: the same as now"]
  expect tab.is_visible("No household would gain or lose eligibility in any month.")
  tab.click("Load")
  expect decisions(tab) == decisions(by_form)
}

test "the downloaded sets are one file, and loading it decides nothing" {
  tab = open_tab("/")
  add_set(tab, "2027-03-15", new_limits)
  before = decisions(tab)
  sets = example(tab, "Download the sets")
  expect sets.lines()[3..5] == [",Low income,810.50,no", "2027-03-15,Extreme poverty,125.00,yes"]
  drop(tab, "sets.csv", sets)
  expect tab.texts(css(".report p"))
    == ["First set: the same as now", "From March 15, 2027: the same as now"]
  tab.click("Load")
  expect decisions(tab) == before
}

test "a file with no dates replaces the first set alone" {
  tab = open_tab("/")
  add_set(tab, "2027-03-15", new_limits)
  drop(tab, "bands.csv", example(tab, "bands.csv").replace("218", "250"))
  expect affected(tab) == ["Silva Gains Jan 2026 to Feb 2027"]
  tab.click("Load")
  tab.click("Setup")
  expect tab.texts(css(".set h3")) == ["First set", "From March 15, 2027"]
}

test "a file's sets are loaded all or none, and are one step of Undo" {
  tab = open_tab("/setup")
  for (row, mistake) in [
    ("31/02/2027;Poverty;250;sim", "Line 5: “31/02/2027” can’t be read as “from”."),
    ("2027-03-15;Other;250;sim", "In the set from March 15, 2027: Two bands have the same limit."),
  ] {
    drop(tab, "decreto.csv", "{decree}\n{row}")
    expect tab.texts(css(".report p")) == [Text(mistake)] and tab.is_disabled("Load")
    expect tab.count(css(".affected")) == 0
  }

  drop(tab, "decreto.csv", "{decree}\n;Poverty;250;sim")
  tab.click("Load")
  expect decisions(tab).size == 7
  tab.click("Undo")
  expect decisions(tab).size == 5
}

test "loading families keeps every set, and the account starts under the opening day's" {
  (opened, is_before) = each(("2027-03-10", true), ("2027-03-20", false))
  tab = open_tab("/")
  add_set(tab, "2027-03-15", new_limits)
  drop(tab, "families.csv", example(tab, "families.csv"))
  tab.type("The families are as they were on", opened)
  tab.click("Load")
  tab.click("Setup")
  expect tab.texts(css(".set h3")) == ["First set", "From March 15, 2027"]

  tab.click("Months")
  expect eligible_by_month(tab).starts_with("8 8 ")
  expect tab.count(css(".turn")) == if is_before { 1 } else { 0 }
  if is_before {
    expect account_for(tab, "Mar 2027") == [
      "Silva Becomes eligible Low income → Poverty R$245.00 → R$245.00 New bands from March 15, 2027.",
    ]
  }
}

test "the word that the files are loaded doesn't cover a bundle's buttons" {
  set_time_limit(120s)
  (width, height) = each((1280, 800), (900, 600), (880, 600), (360, 760))
  tab = open_tab("/")
  tab.resize(width, height)
  clerk.load_requests(tab, ["2026-12-10,H14,income,P39,540,,,"])
  tab.click(css(".bundle-card", showing: "Silva"))
  tab.focus("Approve all 6")
  expect tab.is_visible("The files are loaded.")
  (toast, buttons) = (tab.bounding_box(css(".toast")), tab.bounding_box(css(".decide")))
  expect toast.x >= 0.0 and toast.y >= 0.0 and buttons.y < F64(height)
  expect toast.x + toast.width <= buttons.x or toast.y + toast.height <= buttons.y
}

const move_heading = "date,household,household_name,kind,person,other_household"

const teixeiras_half = """
  {move_heading}
  2026-12-01,H16,,move_out,P42,H18
  2026-12-01,H16,,move_out,P43,H18
  """

fn katias_half(name: Str) -> Text {
  """
    {move_heading}
    2026-12-01,H18,{name},move_in,P42,H16
    2026-12-01,H18,{name},move_in,P43,H16
    2026-12-01,H18,{name},responsible,P42,
    """
}

const diegos_move = """
  {move_heading}
  2027-01-05,H14,,move_out,P39,H18
  2027-01-05,H18,Ribeiro (Diego),move_in,P39,H14
  """

fn expect_named_for_katia(tab: BrowserTab) {
  tab.visit("/?request=29")
  expect stage(tab) == "Ready" and tab.is_visible("24 requests in 8 bundles")
  expect tab.texts(css(".effect strong")) == ["Teixeira", "Gomes (Kátia)"]
  expect tab.texts(css(".figures"))[1] == "No members → R$150.00"

  choose_file(tab, "diego.csv", diegos_move)
  expect tab.is_disabled("Load")
  expect tab.texts(css(".report p")) == [
    "Line 3: H18 is already the code of “Gomes (Kátia)”. Another household needs a code of its own.",
  ]
}

test "a new household gets its name whichever half of the move is loaded first" {
  (is_named_first, is_together) = (each(false, true), each(false, true))
  halves: List<Text> = [teixeiras_half, katias_half("Gomes (Kátia)")]
  tab = open_tab("/")
  for at, half in if is_named_first { halves.reversed() } else { halves } {
    choose_file(tab, "{at}.csv", half)
    if at == 1 or not is_together { tab.click("Load") }
  }

  expect_named_for_katia(tab)
}

test "a household that has only its code is named by a file that adds no request" {
  tab = open_tab("/")
  for half in [Text(teixeiras_half), katias_half("")] {
    choose_file(tab, "half.csv", half)
    tab.click("Load")
  }

  tab.reload()
  choose_file(tab, "half.csv", katias_half("Gomes (Kátia)"))
  expect tab.texts(css(".report p"))
    == ["0 requests, to add to the queue", "3 were filed before, and are skipped"]
  tab.click("Load")
  expect_named_for_katia(tab)
}

fn ivos_rows(name: Str, second_name: Str) -> Text {
  """
    date,household,household_name,kind,person,income,name,born
    2026-12-11,H18,,income,P90,300,,
    2026-12-10,H18,{name},newcomer,P90,100,Ivo Melo,1990-02-01
    2026-12-10,H18,{second_name},responsible,P90,,,
    """
}

test "a new household may file an income above the row that names it, and keeps the first spelling" {
  tab = open_tab("/")
  choose_file(tab, "ivo.csv", ivos_rows("", ""))
  expect tab.texts(css(".report p")) == ["Line 2: That household isn’t in the registry."]
  expect tab.is_disabled("Load")

  choose_file(tab, "ivo.csv", ivos_rows("Melo", "MELO"))
  tab.click("Load")
  tab.visit("/?request=29")
  expect stage(tab) == "Ready"
  expect tab.texts(css(".effect strong, .figures")) == ["Melo", "No members → R$300.00"]
}

test "in a file of families, a household has the last spelling of its name, or else its code" {
  tab = open_tab("/")
  text = """
    household,household_name,person,name,born,income
    A,,1,Eva,1990-01-01,0
    A,Melo,2,Ivo,1990-01-01,0
    A,MELO,3,Rui,1990-01-01,0
    B,,4,Lia,1990-01-01,0
    """
  choose_file(tab, "families.csv", text)
  tab.click("Load")
  tab.click("Households")
  expect tab.texts(css("tbody .row-link")).sorted() == ["B B", "MELO A"]
}

// Each is saved by another tab just before Load is pressed, and the first tab doesn't hear of it.
type Meanwhile = approval_that_matters | other_approval | new_families

test "bands and requests are loaded after another tab's save only if they'd do what was shown" {
  meanwhile = Meanwhile.all[each(0..Meanwhile.all.size)]
  other = open_tab("/", browser: "other")
  match meanwhile {
    :approval_that_matters => clerk.approve_for(other, "Silva")
    :other_approval => clerk.approve_for(other, "Ferreira")
    :new_families => {
      choose_file(other, "familias.csv", families)
      other.click("Load")
    }
  }

  tab = open_tab("/")
  if meanwhile != :new_families { choose_file(tab, "decreto.csv", decree) }
  choose_file(tab, "diego.csv", "date,household,kind,person,income\n2026-12-10,H14,income,P39,540")
  saved = other.stored(:local, "office")
  tab.store(:local, "office", saved, is_heard: false)
  tab.click("Load")
  if meanwhile == :other_approval {
    expect tab.is_visible("18 requests in 7 bundles")
    expect decisions(tab)[1].starts_with("6 Ferreira Approved")
  } else {
    expect tab.is_visible("Another tab has just changed the office. Have another look.")
    expect tab.address() == "/setup" and tab.stored(:local, "office") == saved
  }
}
