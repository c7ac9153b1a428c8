// A person in the registry, and how old they are on a given day.
import json { Json }
import time { Date }

pub const adult_age = 18

// Brazil's Cadastro Único lets someone answer for a household from this age.
pub const responsible_age = 16

// Nobody has lived this long, so anyone older has a mistyped birthday and may be a child.
pub const oldest_age = 130

pub type PersonId = distinct Text
pub type HouseholdId = distinct Text

pub type Reais = Decimal(2)

// One person's income for a month. The ceiling only keeps a household's total from overflowing.
pub type Income = Reais where 0 <= it <= 100_000_000

// A person has just one `home`, and the income is theirs and not the household's. So nobody can be
// in two households, and no income can be left behind in a move.
pub data Person { name: Text, born: Date, income: Income, home: HouseholdId }
pub Person is Json

// Someone who was born on 29 February has their birthday on 1 March in other years.
pub fn Person.age(self, day: Date) -> Int {
  has_had_birthday = (day.month, day.day) >= (@born.month, @born.day)
  Int(day.year) - @born.year - if has_had_birthday { 0 } else { 1 }
}

pub fn Person.is_child(self, day: Date) -> Bool {
  claim result == not @has_turned(18, day)

  @age(day) < adult_age
}

pub fn Person.may_be_responsible(self, day: Date) -> Bool {
  claim result == @has_turned(16, day)

  @age(day) >= responsible_age
}

spec fn Person.has_turned(self, years: Int, day: Date) -> Bool {
  day.year > @born.year + years
    or (day.year == @born.year + years and (day.month, day.day) >= (@born.month, @born.day))
}
