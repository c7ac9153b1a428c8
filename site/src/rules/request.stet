// A request is one household asking for one dated change.
import json { Json }
import time { Date }
import ./history { RequestId }
import ./person { HouseholdId, Income }
import ./roll { Change }

// A move takes two requests for the same change, one from each household.
pub data Ask { date: Date, filed_by: HouseholdId, change: Change, note: Text = "" }
  where may_file(filed_by, change)

pub Ask is Json

pub data Request { key id: RequestId, ask: Ask }
pub Request is Json

// What a request is called at the counter.
pub type Kind = birth | newcomer | move_out | move_in | income | responsible | exit

pub fn Kind.enters(self) -> Bool { self is :birth | :newcomer }

pub fn Kind.is_move(self) -> Bool { self is :move_out | :move_in }

pub fn may_file(household: HouseholdId, change: Change) -> Bool {
  match change {
    :move(_, from, to) => from != to and (household == from or household == to)
    :enter(_, person) => household == person.home
    :responsible(_, home) | :exit(_, home) => household == home
    :income(_, _) => true
  }
}

pub fn Ask.kind(self) -> Kind {
  match @change {
    :enter(_, person) => if person.born == @date and person.income == 0 {
      :birth
    } else {
      :newcomer
    }
    :move(_, from, _) => if @filed_by == from { :move_out } else { :move_in }
    :income(_, _) => :income
    :responsible(_, _) => :responsible
    :exit(_, _) => :exit
  }
}

// A birth states none.
pub fn Ask.stated_income(self) -> Income? {
  match @change {
    :income(_, amount) => amount
    :enter(_, person) if @kind() == :newcomer => person.income
    else => none
  }
}

// Whether the two differ in nothing but their notes.
pub fn Ask.repeats(self, other: Ask) -> Bool {
  @date == other.date and @filed_by == other.filed_by and @change == other.change
}

// For half of a move, this is what the other household has to file.
pub fn Ask.other_half(self) -> Ask? {
  claim (result is not none) == (@change is :move(_, _, _))
  claim if result is some(half) {
    half.change == @change and half.date == @date and half.filed_by != @filed_by
  }

  :move(_, from, to) = @change else return none
  Ask { date: @date, filed_by: if @filed_by == from { to } else { from }, change: @change }
}
