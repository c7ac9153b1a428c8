// Runs random days at the counter against a slow model, which keeps a list of names for each
// household in each month, and shares no code with the rules.
import time { Date }
import ./account
import ./fixtures { ana, baby, costa, day, maria, new_home, office_with, pedro, rui, silva }
import ./office { Office }
import ./person { HouseholdId, Income, PersonId }
import ./request { Ask }
import ./review { Review }
import ./roll { Change }

const people = [maria, ana, baby, pedro, rui]
const homes = [silva, costa, new_home]
const amounts: List<Income> = [0, 218, 436.01, 2000]

type Who = Int where 0 <= it < 5
type Home = Int where 0 <= it < 3
type Amount = Int where 0 <= it < 4
type Month = Int where 4 <= it <= 7  // Pedro turns 16 on 10 June.

type Step =
  | move(Who, to: Home, Month, late: Bool)
  | half_move(Who, to: Home, Month)
  | income(Who, Amount, Month)
  | responsible(Who, Month)
  | exit(Who, Month)
  | return_blocked
  | approve(Home)

// Each request is filed by the household that the registry has the person in at the time.
fn asks_for(step: Step, office: Office) -> List<Ask> {
  (who, month) = match step {
    :move(who, _, month, _) | :half_move(who, _, month) | :income(who, _, month) => (who, month)
    :responsible(who, month) | :exit(who, month) => (who, month)
    else => return []
  }

  (id, date) = (people[who], fifteenth(month))
  home = office.registry.on(date).people.get(id)?.home else return []
  match step {
    :move(_, to, _, late) if homes[to] != home => [
      Ask { date, filed_by: homes[to], change: :move(id, home, homes[to]) },
      Ask {
        date: fifteenth(month + if late { 1 } else { 0 }),
        filed_by: home,
        change: :move(id, home, homes[to]),
      },
    ]
    :half_move(_, to, _) if homes[to] != home => [
      Ask { date, filed_by: home, change: :move(id, home, homes[to]) },
    ]
    :income(_, amount, _) => [Ask { date, filed_by: home, change: :income(id, amounts[amount]) }]
    :responsible(_, _) => [Ask { date, filed_by: home, change: :responsible(id, home) }]
    :exit(_, _) => [Ask { date, filed_by: home, change: :exit(id, home) }]
    else => []
  }
}

fn fifteenth(month: Int) -> Date { Date.of(2026, month, 15) else panic("that's a date") }

data Member { id: PersonId, cents: Int, is_responsible: Bool = false }

// The model's households at the end of a month.
fn modeled(office: Office, month: Int) -> List<List<Member>> {
  var households: List<List<Member>> = [
    [
      Member { id: maria, cents: 600_00, is_responsible: true },
      Member { id: ana, cents: 400_00 },
      Member { id: baby, cents: 0 },
      Member { id: pedro, cents: 0 },
    ],
    [Member { id: rui, cents: 900_00, is_responsible: true }],
    [],
  ]

  for entry in office.registry.history.entries {
    if entry.date.month <= month { make(edit households, entry.change) }
  }

  households
}

fn make(edit households: List<List<Member>>, change: Change) {
  match change {
    :move(id, from, to) => {
      member = take_out(edit households, id, from)
      households[position(to)].push(Member { ..member, is_responsible: false })
    }
    :exit(id, from) => _ = take_out(edit households, id, from)
    :income(id, amount) => for edit members in households {
      for edit member in members {
        if member.id == id { member.cents = amount.units }
      }
    }
    :responsible(id, home) => for edit member in households[position(home)] {
      member.is_responsible = member.id == id
    }
    :enter(_, _) => panic("no step enters anyone")
  }
}

fn position(home: HouseholdId) -> Size { homes.find(home) else panic("that's one of the three") }

fn take_out(edit households: List<List<Member>>, id: PersonId, from: HouseholdId) -> Member {
  edit members = households[position(from)]
  members.remove(members.find_where(it => it.id == id) else panic("they didn't live there"))
}

fn expect_as_modeled(office: Office) {
  for month in account.months(office.registry, office.bands, 2026)[2..8] {
    for at, members in modeled(office, month.month.month) {
      standing = month.standings.get(homes[at])
      cents = members.sum(it => it.cents)
      expect (standing?.size else 0, standing?.total.units else 0) == (members.size, cents)
      expect (standing?.is_eligible else false)
        == (not members.is_empty() and cents <= 218_00 * members.size)

      if members.any(it => it.id == baby or it.id == pedro) {
        expect members.any(
          it => it.is_responsible and it.id != baby and (it.id != pedro or month.month.month >= 6)
        )
      }
    }
  }
}

// An approval succeeds just when the review says that it's ready, does what the review showed, and
// leaves the other bundles' figures as they were.
fn approve(edit office: Office, chosen: Review) {
  others = review.queue(office).filter(other => other.id != chosen.id)
  before = copy office
  office.approve(chosen.requests, day("2026-12-01")) catch _ {
    expect chosen.stage == :blocked and office == before
    return
  }

  expect chosen.stage == :ready
  (was, now) = (
    account.months(before.registry, office.bands, 2026),
    account.months(office.registry, office.bands, 2026),
  )
  for at in 2..8 {
    effects = chosen.effects_in(now[at].month, office.bands)
    for home in homes {
      (old_standing, standing) = (was[at].standings.get(home), now[at].standings.get(home))
      if effects.first_where(effect => effect.household == home) is some(shown) {
        expect (shown.before, shown.after) == (old_standing, standing)
      } else {
        expect standing == old_standing
      }
    }
  }

  expect review.queue(office).map(it => (it.effects, it.stage))
    == others.map(it => (it.effects, it.stage))
}

test "the office agrees with a plain model" (steps: List<Step>) {
  set_time_limit(120s)
  var office = office_with([])
  for step in steps[..min(steps.size, 30)] {
    for ask in asks_for(step, office) {
      _ = office.file(ask) catch _ { continue }  // It may have been filed already.
    }

    queue = review.queue(office)
    if step is :approve(at) and not queue.is_empty() {
      approve(edit office, queue[at % queue.size])
      expect_as_modeled(office)
    }

    if step is :return_blocked and queue.first_where(it => it.stage == :blocked) is some(blocked) {
      office.send_back(blocked.requests, "", day("2026-12-01"))
    }
  }

  for left in review.queue(office) { approve(edit office, left) }
  expect_as_modeled(office)
}
