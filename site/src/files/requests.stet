// Reads a file of requests into the queue.
import ../rules/office { Office, Repeat }
import ../rules/person { HouseholdId }
import ../rules/request { Ask, Kind }
import ../rules/slip { BadSlip, Slip }
import ./cells
import ./sheet { Column, Mistake, Row, Sheet }

pub table portuguese(kind: Kind) -> Str {
  :birth       => "nascimento"
  :newcomer    => "inclusao"
  :move_out    => "saida"
  :move_in     => "entrada"
  :income      => "renda"
  :responsible => "responsavel"
  :exit        => "exclusao"
}

// What became of a row. One that's `refiled` had been returned, and the clerk asked for it again.
pub type Fate = added | refiled | skipped(Repeat)

// Rows that the office has had before are skipped, so that a file can be loaded again. A code that
// isn't known starts a new, empty household.
pub fn file_all(file: Sheet, edit office: Office, refiles_returned: Bool) -> List<Fate> {
  add_named_households(file, edit office)

  var fates = List<Fate>()
  file.each_row(row => {
    ask = ask_in(row)
    name = row.household_name(office.households)
    for household in ask.change.households() { office.add_household_if_unknown(household) }

    if name is some(given) { office.name_household_if_unnamed(ask.filed_by, given) }
    fates.push(file_if_new(ask, edit office, refiles_returned))
  })

  fates
}

// An income doesn't start a household, so that a mistyped code is refused. A new household's income
// may still come above the row that names it, so all that the file names are added beforehand.
fn add_named_households(file: Sheet, edit office: Office) {
  for row in file.rows {
    name = row.text(:household_name)
    if not name.is_empty() {
      office.add_household_if_unknown(HouseholdId(row.text(:household)), name: name)
    }
  }
}

fn file_if_new(ask: Ask, edit office: Office, refiles_returned: Bool) -> Fate {
  claim if (old office).repeat_of(ask) is some(repeat)
      and not (repeat == :returned and refiles_returned) {
    identical(office, old office)
  }

  claim if succeeds { office.repeat_of(ask) is not none }

  fate: Fate = match office.repeat_of(ask) {
    none => :added
    some(:returned) if refiles_returned => :refiled
    some(repeat) => return :skipped(repeat)
  }

  _ = office.file(ask) catch refusal { fail Mistake.refused(refusal) }
  fate
}

fn ask_in(row: Row) -> Ask {
  word = cells.word(row.needed(:kind))
  kind = Kind.all.first_where(it => it.name == word or portuguese(it) == word)
    else fail Mistake.unreadable(:kind, row.text(:kind))

  slip = Slip {
    kind,
    date: row.date(:date),
    household: row.text(:household),
    person: row.text(:person),
    other_household: row.text(:other_household),
    income: if row.text(:income).is_empty() { none } else { row.income(:income) },
    name: row.text(:name),
    born: if row.text(:born).is_empty() { none } else { row.date(:born) },
    note: row.text(:note),
  }

  ask = slip.ask() catch bad {
    :blank(field) = bad else fail Mistake.same_household
    fail Mistake.blank(Column.from_name(field.name) else panic("each field has a column"))
  }

  if left_out(slip, Slip.of(ask)) is some(column) { fail Mistake.unused(column, row.text(column)) }
  ask
}

// A name and a birthday only describe someone who is in the registry already.
fn left_out(written: Slip, kept: Slip) -> Column? {
  if written.other_household != kept.other_household { return :other_household }
  if written.income is not none and written.income != kept.income { return :income }
  if written.kind.enters() and written.born is not none and written.born != kept.born {
    return :born
  }

  none
}
