// Reads a file of families, which has a row for each person.
import time { Date }
import ../rules/history { History }
import ../rules/household_names { HouseholdNames }
import ../rules/person { HouseholdId, Person, PersonId, oldest_age }
import ../rules/registry { Registry }
import ../rules/roll { Roll }
import ./sheet { Mistake, Problem, Rejected, Row, Sheet }

pub data Families { names: HouseholdNames, registry: Registry }

// `opened` is the day that the file describes.
pub fn read(file: Sheet, opened: Date) -> Families {
  var start = Roll {}, names = HouseholdNames()
  file.each_row(row => {
    home = HouseholdId(row.needed(:household))
    household_names.add_if_unknown(edit names, home)

    // Rows may differ in a name's capitals and accents, and the last one's spelling is kept.
    if row.household_name(names) is some(name) { names[home] = name }
    add_person(edit start, row, home, opened)
  })

  registry = Registry.of(History { opened, start: copy start }) catch _ {
    fail Rejected {
      problems: start.unattended(opened).map(home => Problem {
        line: file.rows.first_where(row => row.text(:household) == Text(home))?.line,
        mistake: :unattended(Text(home)),
      }),
    }
  }

  Families { names, registry }
}

fn add_person(edit roll: Roll, row: Row, home: HouseholdId, opened: Date) {
  id = PersonId(row.needed(:person))
  person = Person {
    name: row.needed(:name),
    born: row.date(:born),
    income: row.income(:income),
    home,
  }

  if roll.people.has(id) { fail Mistake.listed_twice(Text(id)) }
  if person.born > opened { fail Mistake.born_later(person.name) }
  if person.age(opened) > oldest_age { fail Mistake.refused(:too_old) }
  if row.is_ticked(:responsible) {
    if roll.responsible.has(home) { fail Mistake.second_responsible(Text(home)) }
    if not person.may_be_responsible(opened) { fail Mistake.too_young(person.name) }
    roll.responsible[home] = id
  }

  roll.people[id] = person
}
