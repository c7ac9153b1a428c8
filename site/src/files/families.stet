// Reads a file of families, which has a row for each person.
import time { Date }
import ../rules/history { History }
import ../rules/person { HouseholdId, Person, PersonId, oldest_age }
import ../rules/registry { Registry }
import ../rules/roll { Roll }
import ./sheet { Mistake, Problem, Rejected, Row, Sheet }

pub data Families { names: Map<HouseholdId, Text>, registry: Registry }

// `opened` is the day that the file describes.
pub fn read(file: Sheet, opened: Date) -> Families {
  var start = Roll {}, names = Map<HouseholdId, Text>()
  file.each_row(row => {
    home = HouseholdId(row.needed(:household))
    if names.get(home) is some(known) { row.check_household_name(known) }
    name = row.text(:household_name)
    if not name.is_empty() or not names.has(home) {
      names[home] = if name.is_empty() { Text(home) } else { name }
    }

    add_person(edit start, row, home, opened)
  })

  registry = Registry.of(History { opened, start: copy start }) catch _ {
    fail Rejected {
      problems: start.unattended(opened).map(home => Problem {
        line: file.rows.first_where(row => row.text(:household) == Text(home))?.line,
        mistake: :unattended(Text(home)),
      }),
    }
  }

  Families { names, registry }
}

fn add_person(edit roll: Roll, row: Row, home: HouseholdId, opened: Date) {
  id = PersonId(row.needed(:person))
  person = Person {
    name: row.needed(:name),
    born: row.date(:born),
    income: row.income(:income),
    home,
  }

  if roll.people.has(id) { fail Mistake.listed_twice(Text(id)) }
  if person.born > opened { fail Mistake.born_later(person.name) }
  if person.age(opened) > oldest_age { fail Mistake.refused(:too_old) }
  if row.is_ticked(:responsible) {
    if roll.responsible.has(home) { fail Mistake.second_responsible(Text(home)) }
    if not person.may_be_responsible(opened) { fail Mistake.too_young(person.name) }
    roll.responsible[home] = id
  }

  roll.people[id] = person
}
