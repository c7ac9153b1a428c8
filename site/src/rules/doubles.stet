// Finds people who may be in the registry twice, under two codes. Two people can share a name and a
// birthday, so it's for staff to decide.
import text_search
import time { Date }
import ./history { Entry, History }
import ./person { HouseholdId, Person, PersonId }
import ./roll { Roll }

pub data Double { key id: PersonId, home: HouseholdId }

// Those who look like the person that an entry brings, and are in the history on its day or later.
pub fn of(entry: Entry, history: History) -> List<Double> {
  :enter(own, person) = entry.change else return []
  var found = history.on(entry.date).people.filter((_, other) => look_alike(person, other))
  for later in history.entries {
    if later.date > entry.date and later.change is :enter(id, other) and look_alike(person, other) {
      _ = found.get_or_insert(id, other)
    }
  }

  found.filter((id, _) => id != own).map((id, other) => Double { id, home: other.home })
}

// Pairs each person in a roll with the first one before them who looks alike, if there is one.
pub fn within(roll: Roll) -> List<(PersonId, PersonId)> {
  var pairs = List<(PersonId, PersonId)>(), firsts = Map<(Date, Text), PersonId>()
  for id, person in roll.people {
    first = copy firsts.get_or_insert((person.born, plain_name(person)), id)
    if first != id { pairs.push((first, id)) }
  }

  pairs
}

fn look_alike(one: Person, other: Person) -> Bool {
  one.born == other.born and plain_name(one) == plain_name(other)
}

// Two households may not agree on a name's capitals, accents and spaces.
fn plain_name(person: Person) -> Text {
  var plain = ""
  for letter in text_search.fold(person.name).chars {
    if not letter.is_space() { plain.push_char(letter) }
  }

  plain
}
