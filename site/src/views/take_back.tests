import test_tabs { BrowserTab, css, open_tab }
import ./clerk {
  begin_take_back, decisions, eligible_by_month, give_income, go_to, load_requests, stage,
  take_back, year_of,
}

with test_tabs

const question = "Why is it being taken back?"
const confirm = "Take back the approval"

fn screen(tab: BrowserTab, name: Str) -> List<Text> {
  go_to(tab, name)
  tab.texts(css("main"))
}

fn months(amount: Str, count: Size) -> List<Text> { List.filled(count, Text(amount)) }

// The household of each change in the account.
fn in_account(tab: BrowserTab) -> List<Text> {
  go_to(tab, "Months")
  tab.texts(css(".turn a"))
}

fn objections(tab: BrowserTab) -> List<Text> { tab.texts(css("dialog .alert p")) }

test "a wrong payslip is taken back, as one step that lasts through a reload" {
  tab = open_tab("/")
  screens = ["Households", "Months", "Decisions"]
  before = screens.map(name => screen(tab, name))
  begin_take_back(tab, 4)
  expect tab.texts(css("dialog h2")) == ["Take back approval No. 4"]
  expect tab.texts(css("dialog li"))
    == ["Jéssica Araújo’s income becomes R$1,621.00 #7 · May 4, 2026"]
  tab.type(question, " Wrong payslip ")
  tab.click(confirm)

  expect tab.address() == "/?request=7" and tab.is_visible("20 requests in 8 bundles")
  expect stage(tab) == "Ready"
    and tab.texts(css(".slip"))
      == ["#7 Change of income Filed by Araújo for May 4, 2026 Signed on at the bakery."]
  expect tab.texts(css(".figures")) == ["R$200.00 → R$810.50"]
  expect tab.texts(css(".effect .shift")) == ["Loses eligibility"]
  expect in_account(tab) == ["Teixeira", "Cardoso", "Gomes", "Ribeiro", "Cardoso"]
  expect eligible_by_month(tab) == "7 8 9 9 9 9 9 9 9 9 9 9"
  expect decisions(tab) == [
    "6 Araújo Taken back Mar 1, 2027 #7 Wrong payslip",
    "5 Almeida Put on hold Oct 12, 2026 #21 #22 Death certificate",
    "4 Araújo Approved, then taken back Jul 31, 2026 #7 See No. 6.",
    "3 Gomes and Teixeira Approved Jul 31, 2026 #3 #4 #5 #6 #9 Take back…",
    "2 Ribeiro Approved Jul 31, 2026 #2 Take back…",
    "1 Cardoso Approved Jul 31, 2026 #1 #8 Take back…",
  ]

  after = screens.map(name => screen(tab, name))
  tab.click("Undo")
  expect screens.map(name => screen(tab, name)) == before and tab.is_disabled("Undo")
  tab.click("Queue")
  expect tab.is_visible("19 requests in 7 bundles")
  tab.click("Redo")
  tab.reload()
  expect tab.is_visible("20 requests in 8 bundles")
  expect screens.map(name => screen(tab, name)) == after
}

const sample_requests: Str = embed "../sample/requests.csv"

test "a request that was taken back can be corrected, and its file doesn't bring it back" {
  tab = open_tab("/")
  take_back(tab, 4)
  tab.click("More for request #7")
  tab.click("Correct…")
  tab.type("Monthly income (R$)", "430")
  tab.click("Save correction")
  tab.click("Approve")
  expect not in_account(tab).has("Araújo")
  expect year_of(tab, "Araújo") == months("200.00", 4) + months("215.00", 8)

  tab.click("Setup")
  tab.add_file("requests.csv", "text/csv", sample_requests.bytes)
  tab.type(css("input[type=file]"), "requests.csv")
  expect tab.texts(css(".report p")) == [
    "0 requests, to add to the queue",
    "27 were filed before, and are skipped",
    "1 was corrected, and is skipped",
  ]
}

test "a move is taken back whole, and can be approved and taken back again" {
  tab = open_tab("/")
  account = screen(tab, "Months")
  take_back(tab, 3)
  expect stage(tab) == "Ready"
  expect tab.texts(css(".slip b")).map(it => Text(it[..2])).sorted()
    == ["#3", "#4", "#5", "#6", "#9"]

  tab.click("Households")
  tab.type("On", "2026-07-01")
  tab.press("enter")
  expect tab.texts(css("tbody tr", showing: "Teixeira"))
    == ["Teixeira H16 Conceição Teixeira 2 R$180.00 R$90.00 Extreme poverty Yes"]
  tab.click("Gomes H15")
  expect tab.texts(css(".members .number")).last() == "R$540.34"
  expect ["Kátia Gomes", "Ravi Gomes"].all(name => tab.has_text(css(".members"), name))
  tab.click("Close")
  without = screen(tab, "Months")
  expect tab.texts(css(".chapter h2")) == ["Jun 2026", "May 2026", "Mar 2026", "Feb 2026"]

  tab.visit("/?request=3")
  tab.click("Approve all 5")
  expect screen(tab, "Months") == account
  take_back(tab, 7)
  expect screen(tab, "Months") == without
  expect decisions(tab).filter(row => row.contains("Gomes")) == [
    "8 Gomes and Teixeira Taken back Mar 1, 2027 #3 #4 #5 #6 #9 Wrong payslip",
    "7 Gomes and Teixeira Approved, then taken back Mar 1, 2027 #3 #4 #5 #6 #9 See No. 8.",
    "6 Gomes and Teixeira Taken back Mar 1, 2027 #3 #4 #5 #6 #9 Wrong payslip",
    "3 Gomes and Teixeira Approved, then taken back Jul 31, 2026 #3 #4 #5 #6 #9 See No. 6.",
  ]
}

test "a later approval for the same person keeps its effect" {
  tab = open_tab("/")
  give_income(tab, "H13", "Marcos Cardoso", "1000", "2026-09-01")
  tab.click("Approve")
  take_back(tab, 1)
  expect not in_account(tab).has("Cardoso")
  expect eligible_by_month(tab) == "7 7 8 8 7 7 7 7 7 7 7 7"
  expect year_of(tab, "Cardoso") == months("545.00", 8) + months("345.00", 4)
}

test "a request that comes back to a held bundle is on hold with it" {
  tab = open_tab("/")
  give_income(tab, "H14", "Diego Ribeiro", "540", "2026-12-10")
  tab.click("Hold for documents")
  tab.click("Put on hold")
  take_back(tab, 2)
  expect tab.texts(css(".slip b")) == ["#2 Birth", "#29 Change of income"]
  expect stage(tab) == "On hold"
  expect tab.texts(css(".notice p")) == ["On hold until the family brings: Proof of income."]
  expect year_of(tab, "Ribeiro") == months("266.67", 12)
}

test "a saved approval is taken back, and its bundle reads as it first did" {
  tab = open_tab("/")
  bundle = tab.texts(css("article"))
  households = screen(tab, "Households")
  tab.click("Queue")
  tab.click("Approve all 6")
  tab.reload()
  take_back(tab, 6)
  expect tab.texts(css("article")) == bundle
  expect year_of(tab, "Silva") == months("245.00", 12)
  expect screen(tab, "Households") == households
  tab.visit("/households?household=H17")
  expect tab.is_visible("No members")
}

test "the page opens the first request's bundle, if those that come back fall into several" {
  tab = open_tab("/")
  clerk.file_move(tab, "Elaine Cardoso", "H13", "H12")
  tab.click("Approve all 2")
  give_income(tab, "H13", "Elaine Cardoso", "500", "2026-11-01")
  give_income(tab, "H12", "Jéssica Araújo", "400", "2026-11-01")
  tab.click("Approve all 2")

  // Only Elaine's move tied the two incomes together.
  take_back(tab, 6)
  tab.click("Return")
  tab.type("What should the family be told?", "She never moved.")
  tab.click("Return to the family")
  take_back(tab, 7)

  expect tab.is_visible("21 requests in 9 bundles") and tab.address() == "/?request=31"
  expect stage(tab) == "Ready" and tab.texts(css(".slip b")) == ["#31 Change of income"]
  expect tab.texts(css(".effect strong, .figures")) == ["Cardoso", "R$207.50 → R$237.50"]
  tab.visit("/?request=32")
  expect stage(tab) == "Ready" and tab.texts(css(".slip b")) == ["#32 Change of income"]
  expect tab.texts(css(".effect strong, .figures")) == ["Araújo", "R$810.50 → R$200.00"]
}

test "only an approval has the button, and it needs a reason and a yes" {
  tab = open_tab("/?request=27")
  clerk.return_only(tab, 27)
  clerk.add_set(tab, "2027-01-01", clerk.new_limits)
  before = decisions(tab)
  expect before.map(row => row.ends_with("Take back…"))
    == [false, false, false, true, true, true, true]

  begin_take_back(tab, 4)
  expect tab.is_disabled(confirm)
  tab.type(question, " \n\u{a0}")
  expect tab.is_disabled(confirm)
  tab.type(question, "Wrong payslip")
  tab.click("Cancel")
  expect decisions(tab) == before
}

test "two tabs can't both take back an approval" {
  (first, second) = (open_tab("/"), open_tab("/"))
  begin_take_back(second, 4)
  second.type(question, "Wrong month")
  take_back(first, 4)
  expect objections(second) == ["This approval has already been taken back."]
  expect second.is_disabled(confirm)
  second.click("Cancel")
  expect decisions(second).count(row => row.contains("Taken back")) == 1
  second.visit("/?request=7")
  expect second.texts(css(".slip b")) == ["#7 Change of income"]
  expect second.is_visible("20 requests in 8 bundles")
}

test "an approval that another tab has put in its place isn't taken back unseen" {
  first = open_tab("/")
  first.click("Approve all 6")
  second = open_tab("/")
  begin_take_back(second, 6)
  second.type(question, "Wrong month")
  first.click("Undo")
  first.visit("/?request=19")
  first.click("Approve all 2")
  expect objections(second)
    == ["These requests have changed since you opened them. Have another look."]
  expect second.is_disabled(confirm)
}

const relied_on = "This can’t be taken back, because other approvals rely on it."

test "the page names an approval that has to be taken back first" {
  tab = open_tab("/")
  give_income(tab, "H14", "Noah Ribeiro", "50", "2026-12-10")
  tab.click("Approve")
  begin_take_back(tab, 2)
  expect tab.is_disabled(confirm)
    and objections(tab) == [
      relied_on,
      "“Noah Ribeiro’s income becomes R$50.00” is approved for December 10, 2026. It would be impossible, because they wouldn’t be in the registry then. Take back No. 6 (#29) first.",
    ]

  tab.click("Cancel")
  take_back(tab, 6)
  take_back(tab, 2)
  expect tab.texts(css(".slip b")) == ["#2 Birth", "#29 Change of income"]
}

test "the page says which children a take-back would leave with nobody" {
  tab = open_tab("/")
  for (row, number) in [("responsible,P39", 29), ("exit,P38", 30)] {
    load_requests(tab, ["2026-12-10,H14,{row},,,,"], then_open: number)
    tab.click("Approve")
  }

  begin_take_back(tab, 6)
  expect objections(tab) == [
    relied_on,
    "From December 10, 2026, the children in Ribeiro would have no responsible person. First approve one, or take back the change that would leave them without.",
  ]
}

test "the page says whom a take-back would count twice" {
  tab = open_tab("/")
  load_requests(tab, ["2026-11-01,H13,exit,P35,,,,"], then_open: 29)
  tab.click("Approve")
  clerk.add_adult(tab, "H12", "P90", "Elaine Cardoso", "1985-03-13")
  tab.click("Approve")
  begin_take_back(tab, 6)
  expect objections(tab)[1].ends_with(
    "P35 would still be in Cardoso with the same name and birthday, so one person might be counted twice. Take back No. 7 (#30) first."
  )
}

test "the page says whom another's income would fall on" {
  tab = open_tab("/")
  load_requests(tab, ["2026-11-01,H13,exit,P35,,,,"])
  clerk.add_adult(tab, "H13", "P35", "Joana Melo", "1970-01-01")
  tab.click("Approve all 2")
  give_income(tab, "H13", "Joana Melo", "50", "2026-12-20")
  tab.click("Approve")
  begin_take_back(tab, 6)
  expect objections(tab)[1]
    == "“Joana Melo’s income becomes R$50.00” is approved for December 20, 2026. It would fall on Elaine Cardoso, who would still have that code. Take back No. 7 (#31) first."
}

test "a take-back fits a phone, in Portuguese too" {
  set_time_limit(120s)
  tab = open_tab("/decisions?lang=pt-BR")
  tab.resize(360, 760)
  tab.click("Anular… Nº 3")
  expect tab.texts(css("dialog small")).map(line => Text(line.cut_text(" ·").0))
    == ["#3 #5", "#4 #6", "#9"]
  expect not tab.overflows_horizontally(css("dialog"))
  tab.type("Qual é o motivo da anulação?", "Comprovante_errado_".repeat(5))
  tab.double_click("Anular a aprovação")
  expect tab.is_visible("Aprovar os 5")

  tab.click("Decisões")
  expect tab.texts(css("tbody .status"))[..4]
    == ["Anulação", "Posto em espera", "Aprovado", "Aprovado e depois anulado"]
  expect tab.texts(css("tbody .row-link"))[0] == "Nº 6 · Gomes e Teixeira"
  expect tab.bounding_box(css("td .reason")).width > 300.0
  expect not tab.overflows_horizontally(css("html"))
}
