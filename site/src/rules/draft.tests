import ./fixtures { ana, ask, baby, born, costa, maria, new_home, numbered, silva }

fn outline(draft: Draft) -> List<Text> {
  draft.entries.map(entry => "{entry.date} {entry.requests.map(id => "#{Int(id)}").join("")}")
}

test "the halves of a move become one entry, on the later date" {
  move = Change.move(ana, silva, costa)
  draft = of(numbered([ask("2026-03-20", silva, move), ask("2026-03-05", costa, move)]))
  expect outline(draft) == ["2026-03-20 #2#1"] and draft.lone == []
}

test "a household can't confirm its own move, and nor can a third one" {
  requests = numbered([
    ask("2026-03-05", silva, :move(ana, silva, costa)),
    ask("2026-03-06", silva, :move(ana, silva, costa)),
    ask("2026-03-07", new_home, :move(ana, silva, new_home)),
    ask("2026-03-08", costa, :move(maria, silva, costa)),
  ])
  expect of(requests) == Draft { entries: [], lone: requests }
}

test "the same move made twice is paired by date" {
  move = Change.move(ana, silva, costa)
  draft = of(numbered([
    ask("2026-09-01", silva, move),
    ask("2026-03-01", silva, move),
    ask("2026-03-02", costa, move),
    ask("2026-09-02", costa, move),
  ]))
  expect outline(draft) == ["2026-03-02 #2#3", "2026-09-02 #1#4"]
}

test "a day's changes are made in an order that works, whatever order they were filed in" {
  draft = of(numbered([
    ask("2026-03-01", costa, :responsible(ana, costa)),
    ask("2026-03-01", costa, :move(ana, silva, costa)),
    ask("2026-03-01", silva, :move(ana, silva, costa)),
    ask("2026-03-01", silva, :enter(baby, born("2026-03-01", silva))),
  ]))
  expect outline(draft) == ["2026-03-01 #4", "2026-03-01 #2#3", "2026-03-01 #1"]
}

test "someone leaves the registry only after the day's other changes" {
  draft = of(numbered([
    ask("2026-03-01", costa, :exit(ana, costa)),
    ask("2026-03-01", costa, :move(ana, silva, costa)),
    ask("2026-03-01", silva, :move(ana, silva, costa)),
    ask("2026-03-01", silva, :income(ana, 0)),
  ]))
  expect outline(draft) == ["2026-03-01 #4", "2026-03-01 #2#3", "2026-03-01 #1"]
}
