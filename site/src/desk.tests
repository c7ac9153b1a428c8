import random
import test_tabs { BrowserTab, css, open_tab }
import ./views/clerk { approve_for, decisions, go_to, households_file }

with test_tabs

const overtaken = "Another tab has saved, so this tab’s unsaved work can’t be kept, and nor can anything more that you do here. Reload the page to go on from what was saved. Until then, you can still download the households and the months."

// Who filed each approval that has been made since the sample's, newest first.
fn approved(tab: BrowserTab) -> List<Text> {
  go_to(tab, "Decisions")
  filers = tab.texts(css("tbody .row-link"))
  filers[..filers.size - 5].map(it => Text(it.cut_text("· ").1 else it))
}

fn warnings(tab: BrowserTab) -> List<Text> { tab.texts(css(".unsaved")) }

fn try_to(tab: BrowserTab, button: Str) {
  if not tab.is_disabled(button) { tab.click(button) }
}

test "a tab that couldn't save doesn't erase another's approval, and says that it's overtaken" {
  next = each("Undo", "Redo", "Approve")
  first = open_tab("/")
  first.set_storage_full(next != "Redo")
  approve_for(first, "Silva")
  if next == "Redo" {
    first.set_storage_full(true)
    first.click("Undo")
  }

  first.set_storage_full(false)
  second = open_tab("/")
  approve_for(second, "Ferreira")
  kept = approved(second)
  expect kept[0] == "Ferreira"

  if next == "Approve" { approve_for(first, "Lima") } else { try_to(first, next) }
  expect approved(second) == kept
  expect warnings(first) == [overtaken] and warnings(second) == []
  for tab in [first, second] {
    tab.reload()
    expect approved(tab) == kept and warnings(tab) == []
  }
}

test "a tab that couldn't save can't undo another's approval by first making the same one" {
  first = open_tab("/")
  first.set_storage_full(true)
  approve_for(first, "Silva")
  first.set_storage_full(false)
  second = open_tab("/")
  for household in ["Silva", "Ferreira"] { approve_for(second, household) }

  approve_for(first, "Ferreira")
  try_to(first, "Undo")
  expect approved(second) == ["Ferreira", "Silva and Silva (Ana)"]
}

test "emptying the storage isn't taken for another tab's save" {
  tab = open_tab("/")
  approve_for(tab, "Silva")
  tab.set_storage_full(true)
  approve_for(tab, "Ferreira")
  tab.set_storage_full(false)
  tab.store(:local, "office", none)
  expect warnings(tab)[0].starts_with("This browser couldn’t save")
  tab.click("Undo")
  tab.reload()
  expect approved(tab) == ["Silva and Silva (Ana)"]
}

test "with no other tab, the next approval that there's room for saves both" {
  tab = open_tab("/")
  tab.set_storage_full(true)
  approve_for(tab, "Silva")
  expect warnings(tab)[0].starts_with("This browser couldn’t save")
  tab.set_storage_full(false)
  approve_for(tab, "Ferreira")
  expect warnings(tab) == []
  tab.reload()
  expect approved(tab) == ["Ferreira", "Silva and Silva (Ana)"]
}

type Deed = approve | undo | redo | add_set | load_families | restore

// Goes as far as the deed's last press, and returns its button.
fn prepare(tab: BrowserTab, deed: Deed) -> Text {
  match deed {
    :approve => {
      go_to(tab, "Queue")
      if tab.count(css(".decide")) == 0 { return "Undo" }
      tab.texts(css(".decide .primary"))[0]
    }
    :undo => "Undo"
    :redo => "Redo"
    :add_set => {
      clerk.enter_set(tab, "2027-01-01", clerk.new_limits)
      "Save bands"
    }
    :load_families => {
      clerk.choose_file(tab, "a.csv", "household,person,name,born,income\nA,1,Eva,1990-01-01,0")
      "Load"
    }
    :restore => {
      tab.click("Setup")
      tab.click("Restore the sample")
      css("dialog button", text: "Restore the sample")
    }
  }
}

fn stored(tab: BrowserTab) -> Text? { tab.stored(:local, "office") }

fn shows_what_is_saved(tab: BrowserTab) -> Bool {
  fresh = open_tab("/")
  is_same = ["Households", "Decisions", "Queue"].all(screen => {
    for it in [tab, fresh] { go_to(it, screen) }

    tab.texts(css("tbody tr, .bundle-card")) == fresh.texts(css("tbody tr, .bundle-card"))
  })

  fresh.close()
  is_same
}

test "whatever two tabs do as storage fills and empties, neither writes over what it hasn't seen" {
  set_time_limit(240s)
  var rng = random.new(each(0..6))
  tabs = [open_tab("/"), open_tab("/")]

  // What was saved when each tab last had nothing unsaved.
  var seen: List<Text?> = [none, none]
  for _ in 0..15 {
    at = rng.below(2)
    (tab, before) = (tabs[at], stored(tabs[at]))
    if warnings(tab).is_empty() { seen[at] = before }
    tab.set_storage_full(rng.chance(0.4))
    try_to(tab, prepare(tab, Deed.all[rng.below(Deed.all.size)]))
    go_to(tab, "Queue")
    if seen[at] != before {
      expect stored(tab) == before and tab.is_disabled("Undo") and tab.is_disabled("Redo")

      // It has nothing to lose if it has just come to the very office that the other tab saved.
      expect warnings(tab) == [overtaken] or (warnings(tab) == [] and shows_what_is_saved(tab))
      if rng.chance(0.3) { tab.reload() }
    } else {
      expect warnings(tab) != [overtaken]
      expect stored(tab) == before or warnings(tab) == []
    }
  }
}

// A tab that's frozen in the background misses a save in this way.
test "no step erases a save that its tab hasn't heard of" {
  set_time_limit(240s)
  (deed, has_failed) = (Deed.all[each(0..Deed.all.size)], each(false, true))
  other = open_tab("/", browser: "other")
  approve_for(other, "Lima")

  // It has a step to undo, and one to redo.
  tab = open_tab("/")
  approve_for(tab, "Ferreira")
  approve_for(tab, "Lima")
  tab.set_storage_full(has_failed)
  tab.click("Undo")
  tab.set_storage_full(false)

  button = prepare(tab, deed)
  tab.store(:local, "office", stored(other), is_heard: false)
  tab.click(button)
  expect (warnings(tab) == [overtaken]) == has_failed
  tab.reload()
  expect approved(tab).has("Lima, Rocha, and Barbosa")
}

test "the sample isn't restored over a save that its tab hasn't heard of, until a reload" {
  other = open_tab("/", browser: "other")
  approve_for(other, "Ferreira")

  tab = open_tab("/")
  button = prepare(tab, :restore)
  expect tab.is_visible("Restore the sample town?")
  tab.store(:local, "office", stored(other), is_heard: false)
  tab.click(button)
  expect tab.address() == "/setup"
  expect tab.is_visible("Another tab has just changed the office. Have another look.")
  expect decisions(tab)[0].starts_with("6 Ferreira Approved")

  tab.reload()
  tab.click(prepare(tab, :restore))
  expect tab.is_visible("19 requests in 7 bundles")
}

test "an overtaken tab downloads its own work, and what was saved once it's reloaded" {
  first = open_tab("/")
  first.set_storage_full(true)
  approve_for(first, "Silva")
  first.set_storage_full(false)
  approve_for(open_tab("/"), "Ferreira")

  own = households_file(first)
  expect own.contains("H17,Silva (Ana),P02,")
  expect own.contains("P16,José Ferreira,1990-09-03,400.00,")

  first.reload()
  kept = households_file(first)
  expect kept.contains("H01,Silva,P02,")
  expect kept.contains("P16,José Ferreira,1990-09-03,1621.00,")
}

test "undoing a file of families that was too big to save doesn't erase another tab's approval" {
  set_time_limit(300s)
  rows = List.filled_by(60_000, at => "H{at},P{at},Person {at},1980-01-01,400")
  first = open_tab("/")
  first.resize(1280, 800)
  clerk.choose_file(first, "big.csv", "household,person,name,born,income\n{rows.join("\n")}")
  first.click("Load")
  expect warnings(first)[0].starts_with("This browser couldn’t save")

  second = open_tab("/")
  approve_for(second, "Ferreira")
  try_to(first, "Undo")
  expect warnings(first) == [overtaken]
  for tab in [first, second] {
    tab.reload()
    expect approved(tab) == ["Ferreira"]
  }
}
