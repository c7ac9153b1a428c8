// A CSV file as rows of named cells, and the mistakes that can be found in one.
import csv
import time { Date }
import unicode
import ../rules/bands { BadBands }
import ../rules/household_names { HouseholdNames }
import ../rules/office { Refusal }
import ../rules/person { HouseholdId, Income }
import ./cells

// A heading may be in either language.
pub table Column  | portuguese: Str {
  household       | "familia"
  household_name  | "nome_da_familia"
  person          | "pessoa"
  name            | "nome"
  born            | "nascimento"
  income          | "renda"
  responsible     | "responsavel"
  date            | "data"
  kind            | "tipo"
  other_household | "outra_familia"
  note            | "observacao"
  band            | "faixa"
  up_to           | "ate"
  eligible        | "elegivel"
  from            | "desde"
}

pub type Mistake =
  | not_csv
  | unknown_file
  | second_file  // Only one file of families and one of bands can be loaded at a time.
  | no_rows
  | blank(Column)
  | unreadable(Column, cell: Text)
  | unused(Column, cell: Text)  // The row's kind of request has no place for it.
  | other_name(household: Text, name: Text)
  | listed_twice(person: Text)
  | second_responsible(household: Text)
  | too_young(person: Text)
  | born_later(person: Text)
  | unattended(household: Text)
  | same_household
  | refused(Refusal)
  | bad_bands(BadBands)
  | bad_set(start: Date, BadBands)  // The same, for a set that has a start.

// There's no line if it's the whole file that's wrong.
pub data Problem { line: Int?, mistake: Mistake }

pub data Rejected { problems: List<Problem> }

pub fn whole_file(mistake: Mistake) -> Rejected {
  Rejected { problems: [Problem { line: none, mistake }] }
}

pub data Row { line: Int, cells: Map<Column, Text> }

pub data Sheet { columns: List<Column>, rows: List<Row> }

// Columns that it doesn't know are ignored, and so are rows with nothing in them.
pub fn read(text: Str) -> Sheet {
  read_rows(text) catch error {
    fail Rejected { problems: [Problem { line: error.line, mistake: :not_csv }] }
  }
}

fn read_rows(text: Str) -> Sheet fails csv.ParseError {
  separator = csv.guess_separator(text)
  repaired = csv.repair(text, separator)
  var reader = csv.named_reader(repaired, separator)
  reader.rename_columns(heading => column_for(heading)?.name else "")
  columns = Column.all.filter(column => reader.names.has(column.name))

  var rows = List<Row>()
  while reader.next() {
    found = Map.of(
      columns,
      column => (column, Text(unicode.trim(csv.unescape_formula(reader.get(column.name) else "")))),
    )
    if found.any((_, cell) => not cell.is_empty()) {
      rows.push(Row { line: reader.line, cells: found })
    }
  }

  Sheet { columns, rows }
}

fn column_for(heading: Str) -> Column? {
  word = cells.word(heading)
  Column.all.first_where(column => column.name == word or column.portuguese == word)
}

pub fn Row.text(self, column: Column) -> Text { @cells.get(column) else "" }

pub fn Row.needed(self, column: Column) -> Text {
  if @text(column).is_empty() { fail Mistake.blank(column) }
  @text(column)
}

pub fn Row.date(self, column: Column) -> Date {
  cells.date(@needed(column)) else fail Mistake.unreadable(column, @text(column))
}

pub fn Row.income(self, column: Column) -> Income {
  cells.income(@needed(column)) else fail Mistake.unreadable(column, @text(column))
}

pub fn Row.is_ticked(self, column: Column) -> Bool {
  cells.yes_or_no(@text(column)) else fail Mistake.unreadable(column, @text(column))
}

// The name that the row gives its household, if it gives one. It fails if the household already has
// another, since a second name for one code may be a second family.
pub fn Row.household_name(self, known: HouseholdNames) -> Text? {
  (code, name) = (@text(:household), @text(:household_name))
  if name.is_empty() { return none }
  if household_names.given_to(HouseholdId(code), known) is some(own)
      and cells.word(name) != cells.word(own) {
    fail Mistake.other_name(code, own)
  }

  name
}

// Carries on past a bad row, so that staff can mend them all in one go.
pub fn Sheet.each_row(self, read_row: fn(Row) fails Mistake) {
  var problems = List<Problem>()
  for row in @rows {
    read_row(row) catch mistake { problems.push(Problem { line: row.line, mistake }) }
  }

  if not problems.is_empty() { fail Rejected { problems } }
}
