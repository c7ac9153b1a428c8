// Steps at the counter that the page tests share. A request is for 10 December 2026 unless it's
// given another date.
import test_tabs { BrowserTab, css }

pub fn go_to(tab: BrowserTab, screen: Str) { tab.click(css("nav a", text: screen)) }

pub fn pick(tab: BrowserTab, field: Str, typed: Str) {
  tab.type(field, typed)
  tab.press("enter")
}

pub fn begin(tab: BrowserTab, kind: Str, household: Str) {
  tab.click("New request")
  tab.type("What happened", kind)
  tab.type("Date", "2026-12-10")
  pick(tab, "Filed by", household)
}

pub fn add_adult(
  tab: BrowserTab,
  household: Str,
  code: Str,
  name: Str,
  born: Str,
  income: Str = "0",
) {
  begin(tab, "New member", household)
  tab.type("Person’s code", code)
  tab.type("Name", name)
  tab.type("Date of birth", born)
  tab.type("Monthly income (R$)", income)
  tab.click("File request")
}

// That of the bundle that's open.
pub fn stage(tab: BrowserTab) -> Text { tab.texts(css("article > header .status")).join(" ") }

pub fn notices(tab: BrowserTab) -> List<Text> { tab.texts(css(".notice p")) }

// It approves the bundle that's open, however many requests that has.
pub fn approve(tab: BrowserTab) { tab.click(css(".decide .primary")) }

pub fn approve_for(tab: BrowserTab, household: Str) {
  go_to(tab, "Queue")
  tab.click(css(".bundle-card", showing: household))
  approve(tab)
}

pub fn return_only(tab: BrowserTab, number: Int) {
  tab.click("More for request #{number}")
  tab.click("Return only this request…")
  tab.type("What should the family be told?", "Unsigned")
  tab.click("Return to the family")
}

pub fn file_half(tab: BrowserTab, kind: Str, name: Str, from: Str, to: Str) {
  is_departure = kind == "Departure"
  begin(tab, kind, if is_departure { from } else { to })
  if is_departure { pick(tab, "Going to", to) } else { pick(tab, "Coming from", from) }
  tab.type("Person", name)
  tab.click("File request")
}

pub fn file_move(tab: BrowserTab, name: Str, from: Str, to: Str) {
  for kind in ["Departure", "Arrival"] { file_half(tab, kind, name, from, to) }
}

pub fn choose_file(tab: BrowserTab, name: Str, text: Str) {
  tab.click("Setup")
  tab.add_file(name, "text/csv", text.bytes)
  tab.type(css("input[type=file]"), name)
}

// The form offers only those who live in a household that day, but a file can name anyone.
// `then_open` is the number of a request whose bundle to open.
pub fn load_requests(tab: BrowserTab, rows: [Text], then_open: Int? = none) {
  headings = "date,household,kind,person,income,other_household,name,born"
  choose_file(tab, "rows.csv", "{headings}\n{rows.join("\n")}")
  tab.click("Load")
  if then_open is some(number) { tab.visit("/?request={number}") }
}

// The rows in Decisions, newest first.
pub fn decisions(tab: BrowserTab) -> List<Text> {
  go_to(tab, "Decisions")
  tab.texts(css("tbody tr"))
}

pub fn begin_take_back(tab: BrowserTab, order: Int) {
  go_to(tab, "Decisions")
  tab.click("Take back… No. {order}")
}

pub fn take_back(tab: BrowserTab, order: Int) {
  begin_take_back(tab, order)
  tab.type("Why is it being taken back?", "Wrong payslip")
  tab.click("Take back the approval")
}

pub fn give_income(tab: BrowserTab, household: Str, name: Str, income: Str, date: Str) {
  go_to(tab, "Queue")
  begin(tab, "Change of income", household)
  tab.type("Date", date)
  tab.type("Person", name)
  tab.type("Monthly income (R$)", income)
  tab.click("File request")
}

pub const new_limits: List<Text> = ["125", "250", "850"]

// Fills in a new set of bands, and leaves it unsaved.
pub fn enter_set(tab: BrowserTab, start: Str, limits: [Text]) {
  tab.click("Setup")
  tab.click("Add a set")
  tab.type("Starts on", start)
  for at, limit in limits { tab.type("Limit of band {at + 1}", limit) }
}

pub fn add_set(tab: BrowserTab, start: Str, limits: [Text]) {
  enter_set(tab, start, limits)
  tab.click("Save bands")
}

// Who is said to gain or lose by a change to the bands.
pub fn affected(tab: BrowserTab) -> List<Text> { tab.texts(css(".affected li")) }

// Each household that Months lists for a month such as "Mar 2027", with its reason.
pub fn account_for(tab: BrowserTab, month: Str) -> List<Text> {
  at = tab.texts(css(".chapter h2")).find(month) else return []
  tab.texts(css(".chapter:nth-child({at + 1}) .turn"))
}

pub fn eligible_by_month(tab: BrowserTab) -> Text { tab.texts(css(".chart b")).join(" ") }

// What Households gives as its download.
pub fn households_file(tab: BrowserTab) -> Text {
  go_to(tab, "Households")
  tab.click("Download")
  tab.downloads().last()?.text() else panic("it was downloaded")
}

// A household's income per person in each month of the year that Months opens on.
pub fn year_of(tab: BrowserTab, name: Str) -> List<Text> {
  go_to(tab, "Months")
  tab.click("Every household")
  [row] = tab.texts(css("tbody tr", showing: name)) else panic("one household has that name")
  figures = row.strip_prefix("{name} ") else panic("a row starts with its household's name")
  figures.words().list().map(figure => Text(figure))
}
