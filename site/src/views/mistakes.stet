// Puts a file's mistakes into words.
import messages
import time { Date }
import ../desk
import ../files/sheet { Column, Mistake }
import ../rules/person { responsible_age }
import ./words

table Say                                 | text: Literal? {
  not_csv                                 | `This isn’t well-formed CSV. Look for a stray quote, or too many or too few cells.`
  unknown_file                            | `The headings aren’t those of families, requests or bands. Start from an example file.`
  second_file                             | `Only one file of this kind can be loaded at a time.`
  no_rows                                 | `The file has headings, but no rows.`
  blank(column: Text)                     | `“{column}” is missing.`
  unreadable(column: Text, cell: Text)    | `“{cell}” can’t be read as “{column}”.`
  unused(column: Text, cell: Text)        | `This kind of request has no place for “{cell}” as “{column}”. Clear the cell, or use another kind.`
  other_name(household: Text, name: Text) | `{household} is already the code of “{name}”. Another household needs a code of its own.`
  listed_twice(person: Text)              | `{person} is listed twice, and nobody can be in two households.`
  second_responsible(household: Text)     | `{household} already has a responsible person.`
  too_young(person: Text, age: Int)       | `{person} is under {age}, and can’t be responsible.`
  born_later(person: Text)                | `{person} is born after the date that the families are from.`
  unattended(household: Text)             | `{household} has children, but no responsible person.`
  in_set(start: Date, mistake: Text)      | `In the set from {start, date, long}: {mistake}`
}

Say is translated

fn heading(column: Column) -> Text { desk.file_style().heading(column) }

pub fn explain(mistake: Mistake) -> Text {
  say(match mistake {
    :not_csv => :not_csv
    :unknown_file => :unknown_file
    :second_file => :second_file
    :no_rows => :no_rows
    :blank(column) => :blank(heading(column))
    :unreadable(column, cell) => :unreadable(heading(column), cell)
    :unused(column, cell) => :unused(heading(column), cell)
    :other_name(household, name) => :other_name(household, name)
    :listed_twice(person) => :listed_twice(person)
    :second_responsible(household) => :second_responsible(household)
    :too_young(person) => :too_young(person, responsible_age)
    :born_later(person) => :born_later(person)
    :unattended(household) => :unattended(household)
    :same_household => return words.same_household()
    :refused(refusal) => return words.refusal(refusal)
    :bad_bands(bad) => return words.bad_bands(bad)
    :bad_set(start, bad) => :in_set(start, words.bad_bands(bad))
  })
}
