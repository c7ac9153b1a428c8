import ./fixtures { usual_bands }

fn band(up_to: Income, is_eligible: Bool = true) -> Band { Band { name: "A", up_to, is_eligible } }

test "a limit belongs to its own band" {
  bands = usual_bands()
  incomes: List<Reais> = [0, 109, 109.01, 218, 218.01, 810.50, 810.51]
  expect incomes.map(income => bands.rank(income)) == [0, 0, 1, 1, 2, 2, 3]
  expect bands.is_eligible(218) and not bands.is_eligible(218.01)
}

test "bands are put in order" {
  expect Bands.of([band(200, is_eligible: false), band(100)]).list[0] == band(100)
}

test "bands that make no sense are refused" {
  expect Bands.of([]) fails BadBands.no_bands
  expect Bands.of([Band { ..band(100), name: " " }]) fails BadBands.unnamed
  expect Bands.of([Band { ..band(100), name: "\u{200d}" }]) fails BadBands.unnamed
  expect Bands.of([band(100), band(100)]) fails BadBands.same_limit
  expect Bands.of([band(100, is_eligible: false), band(200)]) fails BadBands.gap_in_eligibility
}
