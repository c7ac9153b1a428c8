import ./fixtures { ana, ask, costa, day, maria, new_home, numbered, rui, silva, town }
import ./history { Entry }

fn ids(asks: [Ask], approved: [Entry] = []) -> List<List<Int>> {
  history = History { opened: day("2026-01-01"), start: town() }.plus(approved)
  gather(numbered(asks), history).map(bundle => bundle.map(request => Int(request.id)))
}

test "separate households have separate bundles, until a move ties them together" {
  raises = [
    ask("2026-03-01", silva, :income(maria, 700)),
    ask("2026-03-01", costa, :income(rui, 700)),
    ask("2026-09-01", silva, :income(ana, 700)),
  ]
  expect ids([]) == []
  expect ids(raises) == [[1, 3], [2]]
  expect ids(raises + [ask("2026-05-01", silva, :move(ana, silva, costa))]) == [[1, 2, 3, 4]]
  expect ids(raises + [ask("2026-05-01", new_home, :move(ana, silva, new_home))])
    == [[1, 3, 4], [2]]
}

test "an income from before an approved move reaches the new household, and not the other way" {
  moved = [Entry { date: day("2026-06-01"), change: :move(ana, silva, costa), requests: [] }]
  backdated = ask("2026-03-01", silva, :income(ana, 700))
  expect ids([backdated, ask("2026-08-01", costa, :income(rui, 0))], approved: moved) == [[1, 2]]

  since = ask("2026-06-01", costa, :income(ana, 700))
  expect ids([since, ask("2026-08-01", silva, :income(maria, 0))], approved: moved) == [[1], [2]]
}

type Place = Int where 0 <= it < 12

test "two lists have one label only if a chain of links joins them" (pairs: List<(Place, Place)>) {
  links = pairs.map(((a, b)) => [a, b].map(place => Link.household(HouseholdId("{place}"))))
  labels = label(links)
  for start in 0..min(pairs.size, 5) {
    var reached = Set.of([pairs[start].0])
    for _ in 0..12 {
      for (a, b) in pairs {
        if reached.has(a) { reached.add(b) }
        if reached.has(b) { reached.add(a) }
      }
    }

    for at, pair in pairs { expect (labels[at] == labels[start]) == reached.has(pair.0) }
  }
}

test "a backdated income reaches a household that the person only passed through" {
  moved = [
    Entry { date: day("2026-04-01"), change: :move(ana, silva, costa), requests: [] },
    Entry { date: day("2026-06-01"), change: :move(ana, costa, new_home), requests: [] },
  ]
  asks = [ask("2026-03-01", silva, :income(ana, 700)), ask("2026-08-01", costa, :income(rui, 0))]
  expect ids(asks, approved: moved) == [[1, 2]]
}
