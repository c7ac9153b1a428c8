// A slip is a request as flat fields, which is how both a form and a row of a file hold one.
import time { Date }
import ./draft
import ./names { Names }
import ./office { Office }
import ./person { HouseholdId, Income, Person, PersonId }
import ./request { Ask, Kind }
import ./roll { Change }

pub data Slip {
  kind: Kind,
  date: Date? = none,
  household: Text = "",
  person: Text = "",
  other_household: Text = "",
  income: Income? = none,
  name: Text = "",
  born: Date? = none,
  note: Text = "",
}

pub type Field = date | household | person | other_household | income | name | born

pub type BadSlip = blank(Field) | same_household

// Whether the slip has all that its kind needs.
spec fn Slip.is_complete(self) -> Bool {
  @date is not none
    and not @household.is_blank()
    and not @person.is_blank()
    and (not @kind.enters() or not @name.is_blank())
    and (@kind != :newcomer or @born is not none)
    and (@kind is not :newcomer | :income or @income is not none)
    and (not @kind.is_move()
      or (not @other_household.is_blank() and @other_household.trim() != @household.trim()))
}

// Whether the change is of the slip's kind, and has the slip's figures and households.
spec fn Slip.describes(self, change: Change) -> Bool {
  (own, other) = (@household.trim(), @other_household.trim())
  Text(change.subject()) == @person.trim() and match change {
    :enter(_, person) => person.name == @name.trim()
      and Text(person.home) == own
      and ((@kind == :birth and person.born == @date and person.income == 0)
        or (@kind == :newcomer and person.born == @born and person.income == @income))
    :move(_, from, to) => (@kind == :move_out and Text(from) == own and Text(to) == other)
      or (@kind == :move_in and Text(from) == other and Text(to) == own)
    :income(_, amount) => @kind == :income and amount == @income
    :responsible(_, home) => @kind == :responsible and Text(home) == own
    :exit(_, home) => @kind == :exit and Text(home) == own
  }
}

pub fn Slip.ask(self) -> Ask {
  claim succeeds == @is_complete()
  claim if succeeds {
    @describes(result.change)
      and result.date == @date
      and Text(result.filed_by) == @household.trim()
      and result.note == @note.trim()
  }

  date = @date else fail BadSlip.blank(:date)
  filed_by = HouseholdId(needed(@household, :household))
  id = PersonId(needed(@person, :person))
  change: Change = match @kind {
    :birth =>
      :enter(id, Person { name: needed(@name, :name), born: date, income: 0, home: filed_by })
    :newcomer => :enter(id, Person {
      name: needed(@name, :name),
      born: @born else fail BadSlip.blank(:born),
      income: @income else fail BadSlip.blank(:income),
      home: filed_by,
    })
    :move_out => :move(id, filed_by, @other_than(filed_by))
    :move_in => :move(id, @other_than(filed_by), filed_by)
    :income => :income(id, @income else fail BadSlip.blank(:income))
    :responsible => :responsible(id, filed_by)
    :exit => :exit(id, filed_by)
  }

  Ask { date, filed_by, change, note: @note.trim() }
}

fn Slip.other_than(self, own: HouseholdId) -> HouseholdId {
  other = HouseholdId(needed(@other_household, :other_household))
  if other == own { fail BadSlip.same_household }
  other
}

fn needed(text: Str, field: Field) -> Text {
  if text.is_blank() { fail BadSlip.blank(field) }
  text.trim()
}

// This fills the form for a correction, so saving it untouched has to ask for the same again.
pub fn Slip.of(ask: Ask) -> Slip {
  var slip = Slip {
    kind: ask.kind(),
    date: ask.date,
    household: Text(ask.filed_by),
    person: Text(ask.change.subject()),
    note: ask.note,
  }

  match ask.change {
    :enter(_, person) => {
      (slip.name, slip.born, slip.income) = (person.name, person.born, person.income)
    }
    :move(_, from, to) => slip.other_household = Text(if from == ask.filed_by { to } else { from })
    :income(_, amount) => slip.income = amount
    :responsible(_, _) | :exit(_, _) => {}
  }

  slip
}

// The household that the slip's person is in beforehand.
pub fn Slip.source(self) -> Text {
  if @kind == :move_in { @other_household } else { @household }
}

// Whom the slip could be about. That includes people whom open requests would bring, such as a baby
// whose birth is still in the queue, and those whose move out awaits its other half. `keeping` is
// offered whether or not they fit.
pub fn Slip.candidates(
  self,
  home: HouseholdId,
  office: Office,
  names: Names,
  keeping: Str,
) -> Map<PersonId, Text> {
  history = office.registry.history
  day = @date else history.opened
  var people = if @kind == :responsible {
    Map<PersonId, Person>()
  } else {
    history.on(day).members(home)
  }

  for id, person in history.plus(draft.shown(office.open, history)).on(day).members(home) {
    if @kind != :responsible or person.may_be_responsible(day) { people[id] = person }
  }

  var others: List<PersonId> = if keeping.is_empty() { [] } else { [PersonId(keeping)] }
  if @kind.is_move() {
    for half in draft.of(office.open).lone {
      if half.ask.change is :move(id, from, _) and from == home { others.push(id) }
    }
  }

  found = Map.of(people.keys() + others, id => (id, people.get(id)?.name else names.person(id)))

  // A son may have his father's name.
  Map.of_pairs(
    found.map(
      (id, name) => (
        id,
        if found.count((_, it) => it == name) > 1 { "{name} {Text(id)}" } else { name },
      )
    )
  )
}
