// Lays out a bundle's households in two columns, before and after, on a grid of equal rows. Each
// household has a heading, its members and its total, and then a row is left empty.
import ./person { HouseholdId, Person, PersonId }
import ./review { Review }
import ./roll { Roll }

pub data Seat { key id: PersonId, person: Person, is_responsible: Bool }

pub data Block { key household: HouseholdId, top: Int, before: List<Seat>, after: List<Seat> }

// A person's way from one column to the other. An end is none if they aren't in that column.
pub data Thread {
  key id: PersonId,
  from_row: Int?,
  to_row: Int?,
  is_moving: Bool,
  has_new_income: Bool,
}

pub data Seating { blocks: List<Block>, threads: Map<PersonId, Thread>, rows: Int }

// The responsible person comes first, and then the others from oldest to youngest.
pub fn seats(roll: Roll, household: HouseholdId) -> List<Seat> {
  roll.members(household)
    .map((id, person) => Seat { id, person, is_responsible: roll.responsible.get(household) == id })
    .sorted_by(seat => (not seat.is_responsible, seat.person.born))
}

// An empty household still has a row, to say so.
pub fn Block.seat_rows(self) -> Int { max(max(@before.size, @after.size), 1) }

pub fn of(review: Review) -> Seating {
  (before, after) = (review.before.on(review.day), review.after.on(review.day))
  var blocks = List<Block>(), top = 0
  for effect in review.effects {
    household = effect.household
    block = Block {
      household,
      top,
      before: seats(before, household),
      after: seats(after, household),
    }

    top += block.seat_rows() + 3
    blocks.push(block)
  }

  Seating { threads: threads(blocks), blocks, rows: top - 1 }
}

fn threads(blocks: [Block]) -> Map<PersonId, Thread> {
  var left = Map<PersonId, (Int, Person)>(), right = Map<PersonId, (Int, Person)>()
  for block in blocks {
    for at, seat in block.before { left[seat.id] = (block.top + 1 + at, seat.person) }
    for at, seat in block.after { right[seat.id] = (block.top + 1 + at, seat.person) }
  }

  Map.of(left.keys() + right.keys(), id => {
    (from, to) = (left.get(id), right.get(id))
    has_new_income = from is some((_, was)) and to is some((_, now)) and was.income != now.income
    (
      id,
      Thread {
        id,
        from_row: from?.0,
        to_row: to?.0,
        is_moving: from?.1.home != to?.1.home,
        has_new_income,
      },
    )
  })
}
