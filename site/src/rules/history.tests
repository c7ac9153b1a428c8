import json
import ./fixtures { ana, baby, costa, day, maria, new_home, pedro, rui, silva, town }
import ./registry { Registry, Unsound }

fn entry(date: Str, change: Change) -> Entry { Entry { date: day(date), change, requests: [] } }

fn with_entries(entries: [Entry]) -> History {
  History { opened: day("2026-01-01"), start: town() }.plus(entries)
}

test "a move counts from its own day, and not before" {
  history = with_entries([entry("2026-03-10", :move(ana, silva, costa))])
  expect history.on(day("2026-03-09")).lives_in(ana, silva)
  expect history.on(day("2026-03-10")).lives_in(ana, costa)
  expect history.faults() == []
}

test "a baby may be alone during a day's changes, but not overnight" {
  baby_moves = entry("2026-03-10", :move(baby, silva, new_home))
  for date in ["2026-03-10", "2026-03-11"] {
    faults = with_entries([
      baby_moves,
      entry(date, :move(ana, silva, new_home)),
      entry(date, :responsible(ana, new_home)),
    ]).faults()
    expect faults
      == if date == "2026-03-10" { [] } else { [:unattended(new_home, baby_moves.date)] }
  }
}

test "a household is reported once, from the first day that it has nobody" {
  history =
    with_entries([entry("2026-03-10", :exit(maria, silva)), entry("2026-04-01", :income(ana, 500))])
  expect history.faults() == [:unattended(silva, day("2026-03-10"))]
}

test "a backdated change can't undermine a later one" {
  later = entry("2026-08-01", :responsible(pedro, silva))
  history = with_entries([later]).plus([entry("2026-02-01", :move(pedro, silva, costa))])
  expect history.faults() == [:misfit(later, :lives_elsewhere(costa))]
}

test "nothing can change before the registry opened" {
  early = entry("2025-12-31", :income(rui, 0))
  expect with_entries([early]).faults() == [:too_early(early)]
}

test "a history with a fault can't be a registry, even if it's read from saved text" {
  history = with_entries([entry("2026-03-10", :exit(maria, silva))])
  expect Registry.of(history) fails Unsound {}
  expect json.try_decode<Registry>(json.encode(history)) is none
  expect json.try_decode<Registry>(json.encode(with_entries([]))) is not none
}
