test "the town is the same in both languages, apart from its words" {
  (english, brazilian) = (office(:english), office(:brazilian))
  expect english.registry == brazilian.registry and english.households == brazilian.households
  expect english.open.size == brazilian.open.size
  for at, request in english.open { expect request.ask.repeats(brazilian.open[at].ask) }

  expect english.bands.sets.size == 1 and brazilian.bands.sets.size == 1
  expect english.bands.sets[0].list.map(band => (band.up_to, band.is_eligible))
    == brazilian.bands.sets[0].list.map(band => (band.up_to, band.is_eligible))
}
