// The made-up town that the page starts with. It's loaded from the same files that staff can
// download as templates.
import time { Date }
import ../files/load { Content, Upload }
import ../files/families
import ../files/save { Style }
import ../files/sheet
import ../rules/office { Office }
import ../rules/person { HouseholdId }
import ../rules/schedule { Schedule }

const families_csv: Str = embed "families.csv"
const bands_csv: Str = embed "bands.csv"
const requests_csv: Str = embed "requests.csv"
const familias_csv: Str = embed "familias.csv"
const faixas_csv: Str = embed "faixas.csv"
const pedidos_csv: Str = embed "pedidos.csv"

const opened = Date { year: 2026, month: 1, day: 1 }

// Earlier requests have been approved, so that the account has something to show.
const caught_up = Date { year: 2026, month: 7, day: 31 }

pub fn file(content: Content, style: Style) -> Upload {
  match (style, content) {
    (:english, :families) => Upload { name: "families.csv", text: families_csv }
    (:english, :bands) => Upload { name: "bands.csv", text: bands_csv }
    (:english, :requests) => Upload { name: "requests.csv", text: requests_csv }
    (:brazilian, :families) => Upload { name: "familias.csv", text: familias_csv }
    (:brazilian, :bands) => Upload { name: "faixas.csv", text: faixas_csv }
    (:brazilian, :requests) => Upload { name: "pedidos.csv", text: pedidos_csv }
  }
}

pub fn office(style: Style) -> Office {
  build(style) catch _ { panic("the sample's files have a mistake") }
}

fn build(style: Style) -> Office {
  town = families.read(sheet.read(file(:families, style).text), opened)
  bands = Schedule(load.read_bands(sheet.read(file(:bands, style).text))[0])
  outcome =
    load.all([file(:requests, style)], Office(town.names, town.registry, bands), opened, opened)
  var office = outcome.office else panic("one of the sample's requests has a mistake")
  for bundle in office.bundles() {
    if bundle.all(request => request.ask.date <= caught_up) {
      office.approve(bundle, caught_up)
    } else if bundle[0].ask.filed_by == HouseholdId("H07") {
      office.hold(bundle, [:death], bundle[0].ask.date)
    }
  }

  office
}
