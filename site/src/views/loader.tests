import test_tabs { BrowserTab, css, open_tab }

with test_tabs

const families = """
  Família;Nome da família;Pessoa;Nome;Nascimento;Renda;Responsável
  A;Dias;1;Lúcia Dias;02/05/1980;1.200,00;sim
  A;Dias;2;Bia Dias;01/02/2004;300,50;
  """

const requests = """
  Data;Família;Tipo;Pessoa;Outra família
  15/06/2026;A;Saída;2;B
  15/06/2026;B;Entrada;2;A
  """

fn drop(tab: BrowserTab, name: Str, text: Str) {
  tab.add_file(name, "text/csv", text.bytes)
  tab.drop_files(css(".drop-zone"), [name])
}

test "an office's own files replace the sample, and Undo brings it back" {
  tab = open_tab("/setup")
  drop(tab, "pedidos.csv", requests)
  drop(tab, "familias.csv", families)
  drop(tab, "faixas.csv", "Faixa;Até;Elegível\nPobreza;400,00;sim\n")
  expect tab.texts(css(".report p")) == [
    "2 people, to replace the registry, the queue and the decisions",
    "1 band, to replace the current ones",
    "2 requests, to add to the queue",
  ]
  expect tab.is_visible("The requests name new households: B.")
  tab.click("Load")

  expect tab.texts(css(".figures")) == ["R$750.25 → R$1,200.00", "No members → R$300.50"]
  expect tab.texts(css(".effect .shift")) == ["Same band", "Becomes eligible"]
  expect tab.texts(css(".notice p"))
    == ["B would have no responsible person. That’s allowed, since it would have no children."]
  tab.click("Undo")
  expect tab.is_visible("19 requests in 7 bundles")
}

test "a file with a mistake holds back the others, until it's mended" {
  tab = open_tab("/setup")
  drop(tab, "pedidos.csv", requests)
  drop(tab, "familias.csv", "{families}\nC;Melo;2;Bia Dias;01/02/2004;0;")
  expect tab.texts(css(".report p.danger"))
    == ["Line 4: 2 is listed twice, and nobody can be in two households."]
  expect tab.is_disabled("Load")

  drop(tab, "familias.csv", families)
  expect not tab.is_disabled("Load")
  tab.type("The families are as they were on", "2026-07-01")
  expect tab.texts(css(".report p.danger"))[0] == "Line 2: The date is before the registry opened."
}

test "the example requests are all in the sample already" {
  tab = open_tab("/setup")
  tab.click("requests.csv")
  drop(tab, "requests.csv", tab.downloads()[0].text())
  expect tab.texts(css(".report p"))
    == ["0 requests, to add to the queue", "28 were filed before, and are skipped"]
}

test "every screen copes with an empty queue, and the sample can be restored" {
  tab = open_tab("/setup")
  drop(tab, "familias.csv", families)
  tab.click("Load")
  expect tab.is_visible("The queue is empty")
  tab.click("Months")
  expect tab.is_visible("No household changed band in this year.")

  tab.click("Setup")
  tab.click("Restore the sample")
  tab.click(css("dialog .danger"))
  expect tab.is_visible("19 requests in 7 bundles")
}

test "the registry opens on the day that was given for the families" {
  tab = open_tab("/setup")
  drop(tab, "familias.csv", families)
  tab.type("The families are as they were on", "2026-10-15")
  tab.click("Load")
  tab.click("Months")
  expect tab.texts(css(".chart li > span")) == ["Oct", "Nov", "Dec"]
}

test "a cell that would be thrown away is named, with its line" {
  tab = open_tab("/setup")
  drop(
    tab,
    "requests.csv",
    """
      date,household,household_name,kind,person,other_household,income
      2026-03-10,H12,,move_in,P35,H13,2000
      2026-03-10,H13,Melo,move_out,P35,H12,
      """,
  )
  expect tab.texts(css(".report p.danger")) == [
    "Line 2: This kind of request has no place for “2000” as “income”. Clear the cell, or use another kind.",
    "Line 3: H13 is already the code of “Cardoso”. Another household needs a code of its own.",
  ]
}

test "staff are warned of someone whom the families seem to list under two codes" {
  tab = open_tab("/setup")
  drop(tab, "familias.csv", "{families}\nC;Melo;3;BIA DIAS;01/02/2004;0;")
  expect tab.texts(css(".loader .warning"))
    == ["2 and 3 have the same name and birthday. If they’re one person, take one row out."]
  drop(tab, "familias.csv", families)
  expect tab.count(css(".loader .warning")) == 0
}
