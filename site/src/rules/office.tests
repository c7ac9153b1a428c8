import json
import random
import ../older_work
import ./fixtures {
  ana, ana_moves_out, ask, baby, born, both_halves, costa, day, maria, new_home, office_with, pedro,
  poor_up_to, rui, silva,
}
import ./person { Income, PersonId }

const today = Date { year: 2026, month: 12, day: 1 }

fn Office.approve_first(edit self) { @approve(copy @bundles()[0], today) }

test "a mother and her baby can move out once she is made responsible" {
  var office = office_with(ana_moves_out())
  expect office.approve_first() fails Refusal.has_obstacles
  _ = office.file(ask("2026-03-10", new_home, :responsible(ana, new_home)))
  office.approve_first()
  expect office.open == [] and office.decisions.size == 1
  expect office.registry.on(day("2026-03-09")).members(new_home).is_empty()
  expect office.registry.on(day("2026-03-10")).members(new_home).keys() == [ana, baby]
}

test "half a move, two incomes for one day and a stranger's income can't be approved" {
  for asks in [
    both_halves("2026-03-10", ana, silva, costa).filter(half => half.filed_by == costa),
    [ask("2026-03-10", silva, :income(ana, 1)), ask("2026-03-10", silva, :income(ana, 2))],
    [
      ask("2026-07-01", silva, :responsible(ana, silva)),
      ask("2026-07-01", silva, :responsible(pedro, silva)),
    ],
    [ask("2026-03-10", silva, :income(rui, 1))],
  ] {
    var office = office_with(asks)
    expect office.approve_first() fails Refusal.has_obstacles
  }
}

test "a bundle can't be approved twice, in part, or after another request has joined it" {
  var office = office_with(both_halves("2026-03-10", ana, silva, costa))
  seen = copy office.open
  _ = office.file(ask("2026-04-01", costa, :income(rui, 0)))
  expect office.approve(seen, today) fails Refusal.out_of_date

  whole = copy office.open
  office.approve(whole, today)
  expect office.approve(whole, today) fails Refusal.out_of_date
  expect office.send_back(whole, "Too late", today) fails Refusal.out_of_date
}

test "a hold covers a request that joins the bundle later, and outlasts a correction" {
  var office = office_with([ask("2026-03-10", silva, :income(ana, 0))])
  office.hold(copy office.open, [:income], today)
  office.correct(copy office.open[0], ask("2026-03-11", silva, :income(ana, 0)))
  _ = office.file(ask("2026-04-01", silva, :income(maria, 0)))
  expect office.approve_first() fails Refusal.on_hold
  office.release(copy office.open, today)
  office.approve_first()
}

test "a request can be filed again if it was returned, but not while it's open" {
  raise = ask("2026-03-10", silva, :income(ana, 500))
  var office = office_with([raise])
  expect office.file(Ask { ..raise, note: "Again" }) fails Refusal.already_filed
  office.send_back(copy office.open, "Unsigned", today)
  _ = office.file(raise)
  expect not office.has_approved(raise)
  office.approve_first()
  expect office.has_approved(raise)
}

test "of two approvals for one day the later wins, so a wrong correction can be put right" {
  var office = office_with([])
  amounts: List<Income> = [500, 600, 500]
  for amount in amounts {
    _ = office.file(ask("2026-03-10", silva, :income(ana, amount)))
    office.approve_first()
    expect office.registry.on(day("2026-03-10")).people[ana].income == amount
  }
}

test "a request that could never be approved isn't filed" {
  var office = office_with([])
  expect office.file(ask("2025-12-31", silva, :income(ana, 0))) fails Refusal.before_opening
  expect office.file(
    ask("2026-03-10", silva, :move(ana, silva, HouseholdId("typo")))
  ) fails Refusal.unknown_household
  expect office.file(
    ask("2026-03-10", silva, :enter(PersonId("x"), born("2026-03-11", silva)))
  ) fails Refusal.not_born_yet
}

test "an office reads back as it was saved" {
  var office = office_with(both_halves("2026-03-10", ana, silva, costa))
  office.approve_first()
  _ = office.file(ask("2026-04-01", office.add_household("Lima"), :income(rui, 0)))
  office.hold(copy office.open, [:income], today)
  expect json.try_decode<Office>(json.encode(office)) == office
}

test "a saved office is refused if two requests share a number, or the next one would" {
  saved = json.encode(office_with(both_halves("2026-03-10", ana, silva, costa)))
  expect json.try_decode<Office>(saved) is not none
  expect json.try_decode<Office>(saved.replace(`"id":2,`, `"id":1,`)) is none
  expect json.try_decode<Office>(saved.replace(`"next_id":3`, `"next_id":2`)) is none
}

test "deciding one bundle leaves another on hold" (is_approved: Bool) {
  var office = office_with([
    ask("2026-03-10", silva, :income(ana, 0)),
    ask("2026-03-10", costa, :income(rui, 0)),
  ])
  (held, other) = (copy office.bundles()[0], copy office.bundles()[1])
  office.hold(held, [:income], today)
  if is_approved { office.approve(other, today) } else { office.send_back(other, "", today) }

  expect office.open == held
  expect office.approve_first() fails Refusal.on_hold
}

test "only its own household can give the income of a baby, before or after the birth is approved" (
  is_birth_approved: Bool,
  is_own: Bool,
) {
  lia = PersonId("lia")
  var office = office_with([ask("2026-02-01", costa, :enter(lia, born("2026-02-01", costa)))])
  if is_birth_approved { office.approve_first() }
  _ = office.file(ask("2026-03-10", if is_own { costa } else { silva }, :income(lia, 100)))
  if is_own {
    office.approve_first()
    expect office.registry.on(day("2026-03-10")).people[lia].income == 100
  } else {
    expect office.approve_first() fails Refusal.has_obstacles
  }
}

test "a request that was only held or returned doesn't count as approved" {
  raise = ask("2026-03-10", silva, :income(ana, 500))
  var office = office_with([raise])
  id = copy office.open[0].id
  office.hold(copy office.open, [:income], today)
  expect not office.has_approved(raise) and office.outcome_of(id) is none
  office.send_back(copy office.open, "Unsigned", today)
  expect not office.has_approved(raise) and office.outcome_of(id)?.verdict == :returned("Unsigned")
}

test "a correction is checked as a new request is" {
  var office = office_with([ask("2026-03-10", silva, :income(ana, 0))])
  expect office.correct(
    copy office.open[0],
    ask("2025-12-31", silva, :income(ana, 0)),
  ) fails Refusal.before_opening
}

test "a new household never takes the code of one that a file brought" {
  var office = office_with([])
  office.add_household_if_unknown(HouseholdId("H05"), name: "Lima")
  office.add_household_if_unknown(HouseholdId("H05"), name: "Lopes")
  expect office.add_household("Melo") == HouseholdId("H06")
  expect office.households[HouseholdId("H05")] == "Lima"
}

test "both households of a move may give the same income for its day" {
  var office = office_with(
    both_halves("2026-03-10", ana, silva, costa)
      + [ask("2026-03-10", silva, :income(ana, 700)), ask("2026-03-10", costa, :income(ana, 700))]
  )
  office.approve_first()
}

test "a household can't give the income of someone who has moved out of it" (
  is_move_approved: Bool,
) {
  var office = office_with(both_halves("2026-03-10", ana, silva, costa))
  if is_move_approved { office.approve_first() }
  _ = office.file(ask("2026-03-11", silva, :income(ana, 5000)))
  expect office.approve_first() fails Refusal.has_obstacles
}

test "a household may give an arrival's income from the day of the move's later half" {
  (date, is_own) = each(("2026-03-10", false), ("2026-03-14", false), ("2026-03-15", true))
  var office = office_with([
    ask("2026-03-10", costa, :move(ana, silva, costa)),
    ask(date, costa, :income(ana, 700)),
    ask("2026-03-15", silva, :move(ana, silva, costa)),
  ])
  if is_own {
    expect office.approve_first() succeeds
  } else {
    expect office.approve_first() fails Refusal.has_obstacles
  }
}

test "work that an earlier release saved opens, with all that it had approved" {
  office = json.decode_saved<Office>(older_work.undated_bands)
  expect office.bands == fixtures.schedule_with([])
  members = office.registry.on(day("2026-03-10")).members(costa)
  expect members.map((id, person) => "{Text(id)} {person.income}")
    == ["ana 700.00", "rui 900.00", "twin 70.00"]
  expect office.decisions.map(it => it.verdict)
    == [:approved, :returned("Unsigned"), :held([:income])]
  expect office.is_held(office.open)
}

test "telling two people apart covers that pair alone, either way round, and lifts no hold" {
  (one, other) = (PersonId("one"), PersonId("other"))
  var office = office_with(
    [one, other].map(id => ask("2026-03-10", costa, :enter(id, born("2005-02-01", costa))))
  )
  seen = copy office.open
  office.tell_apart(seen[0], ana, today)
  expect office.tell_apart(seen[0], ana, today) fails Refusal.out_of_date
  office.tell_apart(seen[1], one, today)
  expect office.approve_first() fails Refusal.has_obstacles

  office.hold(seen, [:identity], today)
  office.tell_apart(seen[1], ana, today)
  expect office.approve_first() fails Refusal.on_hold
  office.release(seen, today)
  expect office.approve_first() succeeds
}

fn Office.documents(self) -> List<List<Document>> {
  @bundles().map(bundle => holds.documents_for(bundle, @awaited))
}

// Only Ana's departure, which is #3, ties Maria's income to Rui's. Maria's is held for its proof.
test "each part of a held bundle stays on hold when what tied it together goes" (
  is_link_held: Bool,
  is_corrected: Bool,
) {
  var office = office_with([
    ask("2026-03-10", silva, :income(maria, 0)),
    ask("2026-03-10", costa, :income(rui, 0)),
    ask("2026-03-10", silva, :move(ana, silva, costa)),
  ])
  link = copy office.open[2]
  office.hold([copy office.open[0]], [:income], today)
  if is_link_held { office.hold([link], [:address], today) }
  if is_corrected {
    office.correct(
      link,
      ask("2026-03-10", new_home, :enter(PersonId("x"), born("1999-01-01", new_home))),
    )
  } else {
    office.send_back([link], "Unsigned", today)
  }

  parts: List<List<Document>> = if is_link_held {
    [[:address, :income], [:address], [:address]]
  } else {
    [[:income], [:income], [:income]]
  }

  expect office.documents() == parts[..if is_corrected { 3 } else { 2 }]
}

test "a held bundle that was returned whole starts afresh if it's filed again" {
  halves = both_halves("2026-03-10", ana, silva, costa)
  var office = office_with(halves)
  office.hold(copy office.open, [:address], today)
  office.send_back(copy office.open, "No documents came", today)
  for half in halves { _ = office.file(half) }

  expect office.awaited.is_empty()
  expect office.approve_first() succeeds
}

test "a birth states no income, but an adult who comes with none does" (is_birth: Bool) {
  lia = PersonId("lia")
  var office = office_with([
    ask("2026-03-10", costa, :income(lia, 100)),
    ask(
      "2026-03-10",
      costa,
      :enter(lia, born(if is_birth { "2026-03-10" } else { "2000-01-01" }, costa)),
    ),
  ])
  if is_birth {
    expect office.approve_first() succeeds
  } else {
    expect office.approve_first() fails Refusal.has_obstacles
  }
}

test "each revision of the bands is logged, unless it's refused or changes nothing" {
  var office = office_with([])
  (june, july) = (poor_up_to(250, from: "2026-06-01"), poor_up_to(250, from: "2026-07-01"))
  revisions = [
    Revision { before: none, after: june },
    Revision { before: june, after: july },
    Revision { before: july, after: none },
  ]
  for revision in revisions {
    office.revise_bands(revision, today)
    office.revise_bands(Revision { before: revision.after, after: revision.after }, today)
    expect office.revise_bands(revision, today) fails _
  }

  expect office.decisions.map(it => it.verdict) == revisions.map(it => Verdict.revised(it))
}

fn Office.approve_asks(edit self, asks: [Ask]) {
  for each_ask in asks { _ = @file(each_ask) }

  @approve_first()
}

fn Office.take_back_at(edit self, at: Int) { @take_back(at, copy @decisions[at], "Wrong", today) }

test "an approval that's taken back leaves the registry, and its requests rejoin the queue" {
  var office = office_with([])
  untouched = copy office.registry
  office.approve_asks(both_halves("2026-03-10", ana, silva, costa))
  approval = copy office.decisions[0]
  _ = office.file(ask("2026-04-01", costa, :income(rui, 0)))
  waiting = copy office.open
  office.take_back_at(0)

  expect office.registry == untouched and office.bundles() == [approval.requests + waiting]
  expect office.decisions == [
    approval,
    Decision { on: today, verdict: :taken_back(0, "Wrong"), requests: approval.requests },
  ]
  expect office.outcome_of(RequestId(1)) is none
  expect json.try_decode<Office>(json.encode(office)) == office
}

test "taking back one of three approvals for a day leaves the last of the others in force" {
  (at, left): (Int, Income) = each((0, 700), (1, 700), (2, 600))
  var office = office_with([])
  amounts: List<Income> = [500, 600, 700]
  for amount in amounts {
    office.approve_asks([ask("2026-03-10", silva, :income(ana, amount))])
  }

  office.take_back_at(at)
  expect office.registry.on(day("2026-03-10")).people[ana].income == left
}

test "only an approval is taken back, once, with a reason, and as the clerk saw it" {
  var office = office_with([ask("2026-03-10", silva, :income(ana, 0))])
  office.hold(copy office.open, [:income], today)
  office.release(copy office.open, today)
  office.approve_first()
  seen = copy office.decisions[2]
  expect office.take_back_at(0) fails Refusal.out_of_date
  expect office.take_back(each(-1, 1, 3), seen, "Wrong", today) fails Refusal.out_of_date
  expect office.take_back(2, seen, " \n\u{a0}", today) fails Refusal.no_reason

  // The second approval is just like the first, but only it still stands.
  office.take_back_at(2)
  office.approve_first()
  expect office.decisions[4] == seen
  expect office.take_back_at(2) fails Refusal.already_taken_back
  expect office.take_back_at(3) fails Refusal.out_of_date
  expect office.take_back_at(4) succeeds
}

test "a request that's taken back and then returned counts as returned" {
  raise = ask("2026-03-10", silva, :income(ana, 500))
  var office = office_with([])
  office.approve_asks([raise])
  office.take_back_at(0)
  expect not office.has_approved(raise) and office.repeat_of(raise) == :filed
  office.send_back(copy office.open, "Unsigned", today)
  expect office.repeat_of(raise) == :returned
}

test "a request comes back even if the queue has one that says the same" {
  raise = ask("2026-03-10", silva, :income(ana, 500))
  var office = office_with([])
  office.approve_asks([raise])
  _ = office.file(raise)
  office.take_back_at(0)
  expect office.bundles() == [fixtures.numbered([raise, raise])]
}

test "an approval isn't taken back while another change or a child depends on it" {
  lia = PersonId("lia")
  birth: List<Ask> = [ask("2026-02-01", costa, :enter(lia, born("2026-02-01", costa)))]
  (first, second): (List<Ask>, List<Ask>) = each(
    (birth, [ask("2026-03-10", costa, :income(lia, 100))]),
    (both_halves("2026-03-10", ana, silva, costa), [ask("2026-04-01", costa, :exit(ana, costa))]),
    (
      [ask("2026-03-10", silva, :responsible(ana, silva))],
      [ask("2026-04-01", silva, :exit(maria, silva))],
    ),
  )
  var office = office_with([])
  office.approve_asks(first)
  office.approve_asks(second)
  before = copy office
  expect office.take_back_at(0) fails Refusal.relied_on
  expect office == before

  office.take_back_at(1)
  office.take_back_at(0)
  expect office.registry.history.entries == []
}

test "an approved income stays with its person when their move is taken back" {
  var office = office_with([])
  office.approve_asks(both_halves("2026-03-10", ana, silva, costa))
  office.approve_asks([ask("2026-04-01", costa, :income(ana, 700))])
  office.take_back_at(0)
  expect office.registry.on(day("2026-04-01")).people[ana] == born("2005-02-01", silva, income: 700)
}

test "an approval in older saved work can be taken back, unless its numbers were tampered with" {
  var office = json.decode_saved<Office>(older_work.undated_bands)
  office.take_back_at(0)
  expect office.registry.history.entries == []
  expect office.open.map(request => Int(request.id)) == [1, 2, 3, 4, 5, 7]

  var edited = json.decode_saved<Office>(
    older_work.undated_bands.replace(`"id":5,`, each(`"id":7,`, `"id":8,`))
  )
  expect edited.take_back_at(0) fails Refusal.out_of_date
}

test "an exit isn't taken back once its person has come in again under another code" {
  (came, is_refused) = each(("2026-03-10", true), ("2026-09-01", true), ("2026-03-09", false))
  again = PersonId("again")
  var office = office_with([])
  office.approve_asks([ask("2026-03-10", silva, :exit(ana, silva))])
  _ = office.file(ask(came, costa, :enter(again, born("2005-02-01", costa))))

  // If she came while Ana was still there, a clerk had to tell them apart.
  if not is_refused { office.tell_apart(copy office.open[0], ana, today) }
  office.approve_first()
  if is_refused {
    expect office.harms_without(0)
      == [:namesake(office.registry.history.entries[1], Namesake { id: ana, home: silva })]
    expect office.take_back_at(0) fails Refusal.relied_on
  } else {
    expect office.take_back_at(0) succeeds
  }
}

test "namesakes who were told apart may meet again by a take-back" {
  again = PersonId("again")
  var office = office_with([ask("2026-09-01", costa, :enter(again, born("2005-02-01", costa)))])
  office.tell_apart(copy office.open[0], ana, today)
  office.approve_first()
  office.approve_asks([ask("2026-03-10", silva, :exit(ana, silva))])
  expect office.take_back_at(2) succeeds
}

test "namesakes whom an earlier release approved don't stop another approval's take-back" {
  var office = json.decode_saved<Office>(older_work.undated_bands)
  office.send_back(copy office.open, "Unsigned", today)
  office.approve_asks([ask("2026-05-01", costa, :income(rui, 0))])
  expect office.take_back_at(4) succeeds
}

test "a take-back doesn't give one person's income to another who had their code" {
  (birthday, is_same) = each(("1990-01-01", true), ("1960-07-07", false))
  var office = office_with([])
  office.approve_asks([
    ask("2026-02-01", costa, :exit(rui, costa)),
    ask("2026-03-01", costa, :enter(rui, born(birthday, costa))),
  ])
  office.approve_asks([ask("2026-04-01", costa, :income(rui, 100))])
  if is_same {
    expect office.take_back_at(0) succeeds
  } else {
    expect office.take_back_at(0) fails Refusal.relied_on
  }
}

test "the newest approval is taken back even if it had parted namesakes who were never told apart" {
  var office = json.decode_saved<Office>(older_work.undated_bands)
  office.send_back(copy office.open, "Unsigned", today)
  before = copy office.registry
  office.approve_asks([ask("2026-03-10", costa, :exit(ana, costa))])
  office.take_back_at(4)
  expect office.registry == before
}

// Earlier releases didn't ask whom the other approvals would fall on, or look for namesakes.
fn Office.approve_unchecked(edit self, asks: [Ask]) {
  for each_ask in asks { _ = @file(each_ask) }

  was = @registry.history
  @registry = Registry.of(was.plus(draft.shown(@open, was)))
  @close(Decision { on: today, verdict: :approved, requests: copy @open })
}

// The birthday of whoever has each approved change's code, just before it.
fn Office.birthdays(self) -> Map<Entry, Date?> {
  var found = Map<Entry, Date?>(), roll = copy @registry.history.start
  for entry in @registry.history.entries {
    found[entry] = roll.people.get(entry.change.subject())?.born
    roll.apply(entry.change, entry.date)
  }

  found
}

// The office before each of some approvals, and after them all. They pass two codes among three
// adults, on any days.
fn unchecked_run(seed: Int, has_namesakes: Bool) -> List<Office> {
  var rng = random.new(seed), offices: List<Office> = [office_with([])]
  for _ in 0..12 {
    code = if rng.chance(0.7) { rui } else { PersonId("other") }
    person = Person {
      ..born("199{rng.below(3)}-01-01", costa),
      name: if has_namesakes or code == rui { "Someone" } else { "Another" },
    }

    month = "2026-0{1 + rng.below(9)}"
    (exit, entry) =
      (ask("{month}-01", costa, :exit(code, costa)), ask("{month}-02", costa, :enter(code, person)))
    choices: List<List<Ask>> = [
      [exit, entry],
      [exit],
      [entry],
      [ask("{month}-03", costa, :income(code, 100))],
    ]
    var next = copy offices[offices.size - 1]
    next.approve_unchecked(choices[rng.below(4)]) catch _ { continue }
    offices.push(next)
  }

  offices
}

test "whatever an earlier release approved can all be taken back, newest first" (seed: Int) {
  offices = unchecked_run(seed, true)
  var office = copy offices[offices.size - 1]
  for at in reverse 0..offices.size - 1 {
    office.take_back_at(at)
    expect office.registry == offices[at].registry
  }
}

test "a take-back moves another approval's change only back to whom it took it from" (seed: Int) {
  offices = unchecked_run(seed, false)
  last = offices[offices.size - 1]
  for at, decision in last.decisions {
    left = Registry.of(last.registry.history.without(decision.requests)) catch _ { continue }
    (now, then) = (last.birthdays(), offices[at].birthdays())
    is_fair = Office { ..last, registry: left }.birthdays()
      .all((entry, birthday) => now[entry] == birthday or then.get(entry) == some(birthday))

    var office = copy last
    if is_fair {
      expect office.take_back_at(at) succeeds
    } else {
      expect office.take_back_at(at) fails Refusal.relied_on
    }
  }
}
