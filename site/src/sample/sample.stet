// The made-up town that the page starts with. It's loaded from the same files that staff can
// download as templates.
import time { Date }
import ../files/load { Content, Upload }
import ../files/families
import ../files/sheet
import ../rules/office { Office }
import ../rules/person { HouseholdId }

const families_csv: Str = embed "families.csv"
const bands_csv: Str = embed "bands.csv"
const requests_csv: Str = embed "requests.csv"

const opened = Date { year: 2026, month: 1, day: 1 }

// Earlier requests have been approved, so that the account has something to show.
const caught_up = Date { year: 2026, month: 7, day: 31 }

pub fn file(content: Content) -> Upload {
  text = match content {
    :families => families_csv
    :bands => bands_csv
    :requests => requests_csv
  }

  Upload { name: "{content.name}.csv", text }
}

pub fn office() -> Office {
  build() catch _ { panic("the sample's files have a mistake") }
}

fn build() -> Office {
  town = families.read(sheet.read(file(:families).text), opened)
  empty = Office(town.names, town.registry, load.read_bands(sheet.read(file(:bands).text)))
  var office = load.all([file(:requests)], empty, opened).office else panic("a request is wrong")
  for bundle in office.bundles() {
    if bundle.all(request => request.ask.date <= caught_up) {
      office.approve(bundle, caught_up)
    } else if bundle[0].ask.filed_by == HouseholdId("H07") {
      office.hold(bundle, [:death], bundle[0].ask.date)
    }
  }

  office
}
