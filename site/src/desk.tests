import test_tabs { BrowserTab, css, open_tab }
import ./views/clerk

with test_tabs

const overtaken = "Another tab has saved, so this tab’s unsaved work can’t be kept, and nor can anything more that you do here. Reload the page to go on from what was saved. Until then, you can still download the households and the months."

fn approve(tab: BrowserTab, household: Str) {
  tab.click(css("nav a", text: "Queue"))
  tab.click(css(".bundle-card", showing: household))
  tab.click(css(".decide .primary"))
}

// Who filed each approval that has been made since the sample's, newest first.
fn approved(tab: BrowserTab) -> List<Text> {
  tab.click(css("nav a", text: "Decisions"))
  filers = tab.texts(css("tbody .row-link"))
  filers[..filers.size - 5].map(it => Text(it.cut_text("· ").1 else it))
}

fn warnings(tab: BrowserTab) -> List<Text> { tab.texts(css(".unsaved")) }

fn try_to(tab: BrowserTab, button: Str) {
  if not tab.is_disabled(button) { tab.click(button) }
}

test "a tab that couldn't save doesn't erase another's approval, and says that it's overtaken" {
  next = each("Undo", "Redo", "Approve")
  first = open_tab("/")
  first.set_storage_full(next != "Redo")
  approve(first, "Silva")
  if next == "Redo" {
    first.set_storage_full(true)
    first.click("Undo")
  }

  first.set_storage_full(false)
  second = open_tab("/")
  approve(second, "Ferreira")
  kept = approved(second)
  expect kept[0] == "Ferreira"

  if next == "Approve" { approve(first, "Lima") } else { try_to(first, next) }
  expect approved(second) == kept
  expect warnings(first) == [overtaken] and warnings(second) == []
  for tab in [first, second] {
    tab.reload()
    expect approved(tab) == kept and warnings(tab) == []
  }
}

test "with no other tab, the next approval that there's room for saves both" {
  tab = open_tab("/")
  tab.set_storage_full(true)
  approve(tab, "Silva")
  expect warnings(tab)[0].starts_with("This browser couldn’t save")
  tab.set_storage_full(false)
  approve(tab, "Ferreira")
  expect warnings(tab) == []
  tab.reload()
  expect approved(tab) == ["Ferreira", "Silva and Silva (Ana)"]
}
