// Looks up the name of anyone whom the office has heard of, even if they've left or aren't in yet.
import ./draft
import ./history { History, RequestId }
import ./office { Office }
import ./person { HouseholdId, PersonId }
import ./reused_codes
import ./roll { Change }

pub type Names {
  people: Map<PersonId, Text>,
  subjects: Map<RequestId, Text>,
  households: Map<HouseholdId, Text>,
}

// The registry's name for a person comes before any that a request gives them.
pub fn Names.of(office: Office) -> Names {
  history = office.registry.history
  var people = Map.of_pairs(history.start.people.map((id, person) => (id, person.name)))
  changes = history.entries.map(entry => entry.change)
    + office.open.map(request => request.ask.change)
    + office.decisions.flat_map(decision => decision.requests.map(request => request.ask.change))
  for change in changes {
    if change is :enter(id, person) and not people.has(id) { people[id] = person.name }
  }

  var subjects = Map<RequestId, Text>()
  note_subjects(edit subjects, history)
  note_subjects(edit subjects, history.plus(draft.shown(office.open, history)))
  Names { people, subjects, households: with_codes_where_shared(office.households) }
}

// A request that has a name already keeps it.
fn note_subjects(edit subjects: Map<RequestId, Text>, history: History) {
  holders = reused_codes.holders_in(history)
  for at, entry in history.entries {
    subject = if entry.change is :enter(_, person) { person } else { holders[at] else continue }
    for id in entry.requests {
      if not subjects.has(id) { subjects[id] = subject.name }
    }
  }
}

// Many families share a surname, and a clerk has to know which Silva is meant.
fn with_codes_where_shared(households: Map<HouseholdId, Text>) -> Map<HouseholdId, Text> {
  var uses = Map<Text, Int>()
  for _, name in households { uses.get_or_insert(name, 0) += 1 }

  Map.of_pairs(
    households.map((id, name) => (id, if uses[name] > 1 { "{name} {Text(id)}" } else { name }))
  )
}

// A code that isn't known stands for itself.
pub fn Names.person(self, id: PersonId) -> Text { @people.get(id) else Text(id) }

// Whom a request is about. Their code may have been another's before, or be another's later.
pub fn Names.subject(self, request: RequestId, change: Change) -> Text {
  @subjects.get(request) else @person(change.subject())
}

pub fn Names.household(self, id: HouseholdId) -> Text { @households.get(id) else Text(id) }

pub fn Names.unused_code(self) -> Text {
  claim not @people.has(PersonId(result))

  var number = @people.size + 1
  while @people.has(PersonId("P{number.zero_pad(2)}")) { number += 1 }
  "P{number.zero_pad(2)}"
}
