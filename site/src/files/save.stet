// Writes files for a spreadsheet.
import csv
import time { Date }
import ../rules/office { Office }
import ../rules/person { Reais }
import ../rules/schedule { Schedule }
import ../rules/seating
import ./sheet { Column }

// Excel in Brazil expects semicolons between cells, and a comma before the centavos.
pub type Style = english | brazilian

pub fn Style.amount(self, amount: Reais) -> Text {
  if self == :brazilian { amount.text().replace(".", ",") } else { amount.text() }
}

pub fn Style.heading(self, column: Column) -> Text {
  if self == :brazilian { column.portuguese } else { column.name }
}

fn Style.yes_or_no(self, is_yes: Bool) -> Text {
  (yes, no) = if self == :brazilian { ("sim", "não") } else { ("yes", "no") }
  if is_yes { yes } else { no }
}

// The mark at the start tells Excel that the accents are in UTF-8.
pub fn Style.write(self, rows: [List<Text>]) -> Text {
  var writer = csv.Writer.for_people(if self == :brazilian { ';' } else { ',' })
  for row in rows { writer.write_row(row) }

  "\u{feff}{writer.take_text()}"
}

// The households on one day, in the form that families are loaded from.
pub fn families(office: Office, day: Date, style: Style) -> Text {
  columns = [Column.household, :household_name, :person, :name, :born, :income, :responsible]
  var rows: List<List<Text>> = [columns.map(column => style.heading(column))]

  roll = office.registry.on(day)
  for household, name in office.households {
    for seat in seating.seats(roll, household) {
      rows.push([
        Text(household),
        name,
        Text(seat.id),
        seat.person.name,
        "{seat.person.born}",
        style.amount(seat.person.income),
        if seat.is_responsible { "x" } else { "" },
      ])
    }
  }

  style.write(rows)
}

// Every set, in the form that bands are loaded from.
pub fn bands(schedule: Schedule, style: Style) -> Text {
  columns = [Column.from, :band, :up_to, :eligible]
  var rows: List<List<Text>> = [columns.map(column => style.heading(column))]
  for set in schedule.sets {
    from = set.from.map(start => "{start}") else ""
    for band in set.list {
      rows.push([from, band.name, style.amount(band.up_to), style.yes_or_no(band.is_eligible)])
    }
  }

  style.write(rows)
}
