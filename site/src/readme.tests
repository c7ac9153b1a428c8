// Follows the example in README.md, with its own files, and compares the page with its tables.
import test_tabs { css, open_tab }
import ./views/clerk { choose_file, go_to, stage }

with test_tabs

const readme: Str = embed "../../README.md"

// The file that README.md says to save under this name.
fn file(name: Str) -> Text {
  below = readme.cut_text("Save this as `{name}`").1 else panic("README.md has the file")
  block = below.cut_text("```csv\n").1 else panic("its rows follow")
  block.cut_text("```").0
}

// The rows of the table that has these headings, with a space between cells.
fn rows_under(headings: Str) -> List<Text> {
  below = readme.cut_text("| {headings} |\n").1 else panic("README.md has the table")
  below.cut_text("\n\n").0.lines()[1..].map(row => Text(row.replace("| ", "").replace(" |", "")))
}

test "the example in README.md runs as it's shown" {
  tab = open_tab("/")
  for name in ["families.csv", "requests.csv"] { choose_file(tab, name, file(name)) }

  expect tab.value("The families are as they were on") == "2026-01-01"
  tab.click("Load")
  expect tab.is_visible("6 requests in 1 bundle") and stage(tab) == "Ready"
  expect tab.texts(css(".effect strong, .effect .shift, .figures")).join(" ")
    == rows_under("Household | Effect | Income per person").join(" ")

  tab.click("Approve all 6")
  go_to(tab, "Months")
  expect tab.texts(css(".chapter h2, .turn")).join(" ")
    == rows_under("Month | Household | Outcome | Band | Income per person | Why").join(" ")
}
