// Runs random days at the counter, and compares the office with the model after each decision.
import random { Rng }
import time { Date, YearMonth }
import ./account
import ./bands { Band, Bands }
import ./fixtures { day, office_with, schedule_with }
import ./history { Entry, History, RequestId }
import ./impact { Impact, Run }
import ./model { Decree, Limit, Member, Model, Paper, Place, Town, is_eligible }
import ./names { Names }
import ./office { Document, Office, Refusal }
import ./person { HouseholdId, Income, Person, PersonId }
import ./registry { Registry }
import ./request { Kind, Request }
import ./review { Review, Stage }
import ./roll { Roll }
import ./schedule { Revision }
import ./slip { Slip }
import ./standing { Shift, Standing }

// There are few of these, so that requests often meet. Pedro turns 16 on 10 June.
const days: List<Date> = [
  day("2026-01-01"), day("2026-03-31"), day("2026-04-01"), day("2026-04-15"), day("2026-06-09"),
  day("2026-06-10"), day("2026-12-31"), day("2027-01-01"), day("2027-02-28"),
]

const birthdays: List<Date> = [
  day("1970-03-01"), day("2008-04-15"), day("2010-06-10"), day("2020-02-29"), day("1999-12-31"),
]

const amounts: List<Income> = [0, 109, 218, 436.01, 2000]
const today = day("2027-03-01")

type Pick = Int where 0 <= it < 90

type Act =
  | birth
  | newcomer
  | come_back  // A newcomer under a code that has been used before.
  | hand_over  // An exit, and then a newcomer under that code, who may be the same person.
  | namesake   // A newcomer with the name and birthday of someone who is or will be in the town.
  | move
  | late_move  // The halves have different dates.
  | half_move
  | two_moves  // On one day, with the second filed first.
  | take_over  // A move, after which the person answers for their new household.
  | income
  | first_income    // A birth or a newcomer, and a change of their income on the same day.
  | arrival_income  // A move, and an income that the new household gives for any day.
  | stray_income    // It's filed by any household.
  | responsible
  | exit
  | approve
  | take_back
  | return_blocked
  | return_one
  | hold
  | release
  | correct  // Only the date changes.
  | rewrite  // A correction to another person's income, which may split a bundle.
  | tell_apart
  | add_set
  | edit_set
  | move_set
  | remove_set

// A careful step files nothing that would be blocked, which lets large bundles stay sound.
data Step { act: Act, who: Pick, home: Pick, when: Pick, how: Pick, is_careful: Bool }

// One of the model's approved bundles, where the office logged it, and whether an earlier one has
// been taken back since.
data Approval { position: Int, papers: List<Paper>, is_disturbed: Bool = false }

data Counter {
  office: Office,
  model: Model,
  codes: List<Text>,
  approvals: List<Approval> = [],
  refused_take_backs: Int = 0,
}

fn one_of<T: Copy>(choices: [T], pick: Int) -> T { choices[pick % choices.size] }

// The households in a roll, as the model would have them.
fn town_of(roll: Roll, homes: [Text]) -> Town {
  Town {
    homes: Map.of(
      homes,
      home => (
        home,
        roll.members(HouseholdId(home)).map((id, person) => Member {
          code: Text(id),
          name: person.name,
          born: person.born,
          cents: person.income.units,
          is_responsible: roll.responsible.get(person.home) == id,
        }),
      ),
    ),
  }
}

fn Counter.new(office: Office) -> Counter {
  start = office.registry.history.start
  Counter {
    office,
    model: Model {
      start: town_of(start, office.households.keys().map(id => Text(id))),
      decrees: office.bands.sets.map(decree_of),
    },
    codes: start.people.keys().map(id => Text(id)) + ["unknown"],
  }
}

fn Counter.homes(self) -> List<Text> { @model.start.homes.keys() }

fn Paper.is_among(self, requests: [Request]) -> Bool { requests.any(it => Int(it.id) == @number) }

fn Counter.papers_in(self, review: Review) -> List<Paper> {
  @model.open.filter(paper => paper.is_among(review.requests))
}

// A slip is usually filed by the household that would have the person if the whole queue were
// approved, so that requests build on each other.
fn Counter.slips_for(self, step: Step) -> List<Slip> {
  (date, person) = (one_of(days, step.when), one_of(@codes, step.who))
  (elsewhere, income) = (one_of(@homes(), step.home), one_of(amounts, step.how))
  pending = @model.open.map(paper => paper.slip)
  household = @model.plus(pending).on(date).home_of(person) else elsewhere

  own = Slip { kind: :exit, date, household, person }
  leaving = Slip { ..own, kind: :move_out, other_household: elsewhere }
  arriving = Slip { ..own, kind: :move_in, household: elsewhere, other_household: household }
  code = "N{@codes.size}"
  birth = Slip { kind: :birth, date, household: elsewhere, person: code, name: "Name of {code}" }
  newcomer = Slip { ..birth, kind: :newcomer, born: one_of(birthdays, step.who), income }
  match step.act {
    :birth => [birth]
    :newcomer => [newcomer]
    :come_back => [Slip { ..newcomer, person }]
    :hand_over => @model.plus(pending)
      .on(date).homes[household]
      .filter(it => it.code == person and it.born <= date)
      .flat_map(it => [
        own,
        Slip {
          ..newcomer,
          person,
          household,
          date: days.first_where(later => later > date) else date,
          name: one_of([it.name.upper_ascii(), newcomer.name], step.how),
          born: one_of([it.born, it.born, birthdays[4]], step.home),
        },
      ])
    :namesake => @model.plus(pending)
      .on(one_of(days, step.how)).homes[household]
      .filter(it => it.code == person and it.born <= date)
      .map(it => Slip { ..newcomer, name: it.name.upper_ascii(), born: it.born })
    :move | :late_move | :half_move | :take_over | :arrival_income | :two_moves
      if household == elsewhere => []
    :move => [leaving, arriving]
    :late_move => [arriving, Slip { ..leaving, date: one_of(days, step.how) }]
    :two_moves => {
      onward = one_of(@homes().filter(home => home != elsewhere), step.how)
      [
        Slip { ..leaving, household: elsewhere, other_household: onward },
        Slip { ..arriving, household: onward, other_household: elsewhere },
        leaving,
        arriving,
      ]
    }
    :half_move => [one_of([leaving, arriving], step.how)]
    :take_over => [Slip { ..own, kind: :responsible, household: elsewhere }, arriving, leaving]
    :income => [Slip { ..own, kind: :income, income }]
    :arrival_income => [
      leaving,
      arriving,
      Slip { ..own, kind: :income, income, household: elsewhere, date: one_of(days, step.how) },
    ]
    :first_income => [
      one_of([birth, newcomer], step.who),
      Slip { ..birth, kind: :income, name: "", income: one_of(amounts, step.home) },
    ]
    :stray_income => [Slip { ..own, kind: :income, income, household: elsewhere }]
    :responsible => [Slip { ..own, kind: :responsible }]
    :exit => [own]
    else => []
  }
}

fn Counter.file(edit self, slip: Slip) {
  if @model.open.any(paper => paper.slip == slip) {
    expect @office.file(slip.ask()) fails Refusal.already_filed
    return
  }

  @model.open.push(Paper { number: Int(@office.file(slip.ask())), slip })
  if not @codes.has(slip.person) { @codes.push(slip.person) }
}

fn Counter.correct(edit self, seen: Request, step: Step) {
  at = @model.open.find_where(paper => paper.is_among([seen])) else panic("it's in the queue")
  slip = if step.act == :rewrite {
    @slips_for(Step { ..step, act: :income })[0]
  } else {
    Slip { ..@model.open[at].slip, date: one_of(days, step.when) }
  }

  if slip.born is some(born) and born > model.date_of(slip) {
    expect @office.correct(seen, slip.ask()) fails Refusal.not_born_yet
    return
  }

  if @model.open.any(paper => paper.slip == slip and not paper.is_among([seen])) {
    expect @office.correct(seen, slip.ask()) fails Refusal.already_filed
    return
  }

  @office.correct(seen, slip.ask())
  @model.pass_on_holds([Int(seen.id)])
  @model.open[at].slip = slip
}

fn Counter.send_back(edit self, requests: List<Request>) {
  @office.send_back(requests, "", today)
  @model.pass_on_holds(requests.map(request => Int(request.id)))
  @model.open.retain(paper => not paper.is_among(requests))
}

fn Counter.hold(edit self, chosen: Review, documents: List<Document>) {
  @office.hold(chosen.requests, documents, today)
  for edit paper in @model.open {
    if paper.is_among(chosen.requests) { paper.awaited = (paper.awaited else []) + documents }
  }
}

fn Counter.release(edit self, chosen: Review) {
  if chosen.stage != :held {
    expect @office.release(chosen.requests, today) fails Refusal.out_of_date
    return
  }

  @office.release(chosen.requests, today)
  for edit paper in @model.open {
    if paper.is_among(chosen.requests) { paper.awaited = none }
  }
}

fn Counter.tell_apart(edit self, chosen: Review) {
  for obstacle in chosen.obstacles {
    :harm(:namesake(entry, other)) = obstacle else continue
    seen = chosen.requests.first_where(it => it.id == entry.requests[0]) else panic("it's there")
    @office.tell_apart(seen, other.id, today)
    @model.told_apart.push(Set.of([Text(entry.change.subject()), Text(other.id)]))
    return
  }
}

// A blank form lets the other household choose the person who is moving.
fn Counter.expect_confirmable(self, half: Request) {
  slip = Slip.of(half.ask.other_half() else panic("it's half of a move"))
  offered = slip.candidates(HouseholdId(slip.source()), @office, Names.of(@office), keeping: "")
  expect offered.has(PersonId(slip.person))
}

// The queue has the model's requests, in its bundles, and each bundle is at the right stage.
fn Counter.expect_queue(self, queue: [Review]) {
  expect @office.open.map(request => (Int(request.id), request.ask))
    == @model.open.map(paper => (paper.number, paper.slip.ask()))

  bundles = @model.bundles()
  expect queue.size == bundles.size
  for at, shown in queue.sorted_by(it => Int(it.id)) {
    papers = bundles[at]
    expect shown.requests.map(request => Int(request.id)) == papers.map(paper => paper.number)
    expect Set.of(shown.effects.map(effect => Text(effect.household)))
      == Set.of(papers.flat_map(paper => @model.touched_by(paper.slip)))
    expect Set.of(shown.awaited) == Set.of(papers.flat_map(paper => paper.awaited else []))

    for obstacle in shown.obstacles {
      if obstacle is :lone_half(half) { @expect_confirmable(half) }
    }

    is_sound = @model.would_accept(papers.map(paper => paper.slip))
    is_held = papers.any(paper => paper.awaited is not none)
    expect shown.obstacles.is_empty() == is_sound
    expect shown.stage == if is_held { Stage.held } else if is_sound { :ready } else { :blocked }
  }
}

fn in_order(members: [Member]) -> List<Member> { members.sorted_by(member => member.code) }

fn expect_members(roll: Roll, town: Town, homes: [Text]) {
  for home, members in town_of(roll, homes).homes {
    expect in_order(members) == in_order(town.homes[home])
  }
}

fn expect_standing(standing: Standing?, members: [Member], decree: Decree) {
  expect (standing is none) == members.is_empty()
  (some(found), some(place)) = (standing, decree.place(members)) else return
  (size, cents) = (members.size, members.sum(member => member.cents))
  expect (found.size, found.total.units, found.per_person.units)
    == (size, cents, (cents + size - 1) / size)
  expect (found.rank, found.band, found.from) == (place.rank, place.limit?.name, place.decree)
  expect found.is_eligible == is_eligible(place)
}

fn gain_or_loss(before: Place?, after: Place?) -> Shift? {
  if is_eligible(before) == is_eligible(after) { return none }
  if is_eligible(after) { :gains } else { :loses }
}

// The account has a turn for just those households whose band or eligibility differs from the month
// before.
fn Counter.expect_account(self) {
  months = account.months(@office.registry, @office.bands, 2026)
    + account.months(@office.registry, @office.bands, 2027)[..3]
  expect months.size == 15

  turns = account.turns(@office.registry, @office.bands)
  var was = copy @model.start, earlier = @model.decree_on(days[0]), count = 0
  for month in months {
    (now, decree) = (@model.on(month.month.last_day()), @model.decree_on(month.month.last_day()))
    expect month.eligible() == now.homes.count((_, members) => is_eligible(decree.place(members)))
    for home, members in now.homes {
      expect_standing(month.standings.get(HouseholdId(home)), members, decree)
      (before, after) = (earlier.place(was.homes[home]), decree.place(members))
      if model.are_alike(before, after) { continue }

      count += 1
      turn = turns.first_where(it => it.month == month.month and Text(it.household) == home)
        else panic("{home}'s change of band in {month.month} isn't in the account")
      expect_standing(turn.before, was.homes[home], earlier)
      expect_standing(turn.after, members, decree)
      expect turn.shift() == (gain_or_loss(before, after) else Shift.changes_band)
      expect turn.causes.map(entry => (entry.date, Text(entry.change.subject())))
        == @model.causes(month.month, home).map(slip => (model.date_of(slip), slip.person))
      expect turn.new_bands
        == if model.are_alike(earlier.place(members), after) { none } else { decree.from }
      expect turn.new_bands is not none or not turn.causes.is_empty()
    }

    was = now
    earlier = decree
  }

  expect turns.size == count
  expect turns == turns.sorted_by(turn => turn.month)
}

fn decree_of(set: Bands) -> Decree {
  limits =
    set.list.map(it => Limit { name: it.name, cents: it.up_to.units, is_eligible: it.is_eligible })
  Decree { from: set.from, limits }
}

// One to three bands, whose names may repeat.
fn set_for(step: Step, from: Date?) -> Bands {
  limits: List<Income> = [one_of(amounts[..2], step.how), 218, 436.01, 810.50]
  list = List.filled_by(1 + step.home % 3, at => Band {
    name: one_of(["Poor", "Low", "Poor", "Extreme"], step.how / 2 + at * (1 + step.home / 3)),
    up_to: limits[at + step.home / 45],
    is_eligible: at < step.how / 23,
  })

  Bands.of(list, from: from)
}

fn Counter.revise(edit self, step: Step) {
  chosen = copy one_of(@office.bands.sets, step.who)
  start = one_of(days + [day("2025-06-15")], step.when)
  revision = match step.act {
    :add_set => Revision { before: none, after: set_for(step, start) }
    :edit_set => Revision { before: chosen, after: set_for(step, chosen.from) }
    :move_set => Revision { before: chosen, after: Bands.of(chosen.list, from: start) }
    else => Revision { before: chosen, after: none }
  }

  var after = copy @model
  after.decrees.retain(it => it != revision.before.map(decree_of))
  if revision.after is some(set) { after.decrees.push(decree_of(set)) }
  starts = after.decrees.map(it => it.from)
  if not starts.has(none) or Set.of(starts).size < starts.size {
    expect @office.revise_bands(revision, today) fails _
    return
  }

  listed = impact.of_revision(@office, revision)
  expect listed == differences(@model, after)
  impact.save(edit @office, revision, listed, today)
  @model = after
  @expect_account()
}

// Each household's runs of months that end with another eligibility. Nothing is dated after today.
fn differences(before: Model, after: Model) -> Impact {
  var found = Impact(), previous = Map<Text, Shift?>()
  for month in days[0].year_month().through(today.year_month()) {
    was = before.places_on(month.last_day())
    for home, place in after.places_on(month.last_day()) {
      (shift, last) = (gain_or_loss(was[home], place), previous.get(home) else none)
      if shift == last { continue }
      edit runs = found.get_or_insert(HouseholdId(home), [])
      if last is not none { runs[runs.size - 1].until = month }
      if shift is some(it) { runs.push(Run { shift: it, from: month, until: none }) }
      previous[home] = shift
    }
  }

  found
}

fn Counter.expect_as_modeled(self) {
  for date in days {
    expect_members(@office.registry.on(date), @model.on(date), @homes())
  }

  @expect_account()
  expect subjects(@office.registry.history.entries, @office) == @model.subjects()
}

fn subjects(entries: [Entry], office: Office) -> List<Text> {
  known = Names.of(office)
  entries.map(entry => known.subject(entry.requests[0], entry.change))
}

// The review has each household that it shows right, on every day, and no other one changes.
fn expect_previewed(review: Review, before: Model, after: Model, office: Office) {
  shown = review.effects.map(effect => Text(effect.household))
  for date in days {
    (was, now) = (before.on(date), after.on(date))
    expect_members(review.before.on(date), was, shown)
    expect_members(review.after.on(date), now, shown)
    for home, members in now.homes {
      if not shown.has(home) { expect in_order(members) == in_order(was.homes[home]) }
    }
  }

  // Its figures are for the day of its last change, and its months include any in which one of its
  // households changes or a set starts from then on.
  dates = after.approved[after.approved.size - 1].map(model.date_of)
  expect review.day == dates.max()
  for month in review.entries[0].date.year_month().through(today.year_month()) {
    has_start = after.decrees.any(it => it.from.map(from => from.year_month()) == month)
    if has_start or shown.any(home => not after.causes(month, home).is_empty()) {
      expect review.months(office.bands).has(month)
    }
  }

  then = after.on(review.day)
  expect review.without_responsible().map(home => Text(home)) == shown.filter(
    home => not then.homes[home].is_empty() and not then.homes[home].any(it => it.is_responsible)
  )

  figures = [(review.day, review.effects)] + review.months(office.bands)
    .map(month => (month.last_day(), review.effects_in(month, office.bands)))
  for (date, effects) in figures {
    (was, now) = (before.on(date), after.on(date))
    expect effects.map(effect => Text(effect.household)) == shown
    for effect in effects {
      expect_standing(effect.before, was.homes[Text(effect.household)], after.decree_on(date))
      expect_standing(effect.after, now.homes[Text(effect.household)], after.decree_on(date))
    }
  }
}

// The clerk is told, once, of each household that gains or loses the transfer on the review's day
// or at the end of any month, and of no other.
fn expect_swings(review: Review, before: Model, after: Model, office: Office) {
  var moments: List<(Date, YearMonth?)> = [(review.day, none)]
  for month in days[0].year_month().through(today.year_month()) {
    moments.push((month.last_day(), month))
  }

  var expected = Map<(Text, Shift), YearMonth?>()
  for (date, month) in moments {
    was = before.places_on(date)
    for home, place in after.places_on(date) {
      shift = gain_or_loss(was[home], place) else continue
      if not expected.has((home, shift)) { expected[(home, shift)] = month }
    }
  }

  swings = review.swings(office.bands)
  expect swings.size == expected.size
  expect Map.of(swings, it => ((Text(it.household), it.shift), it.month)) == expected
}

// An approval that has just been made can be taken back, whatever it was.
fn expect_reversible(take office: Office, before: Office) {
  at = before.decisions.size
  office.take_back(at, copy office.decisions[at], "Wrong", today)
  expect office.registry == before.registry and office.open == before.open
}

// An approval succeeds just when the review says that it's ready, does what the review showed, and
// leaves the other bundles' figures as they were. It may bring someone whom they bring too.
fn Counter.approve(edit self, chosen: Review) {
  others = review.queue(@office).filter(other => other.id != chosen.id)
  (before, slips) = (copy @office, @papers_in(chosen).map(paper => paper.slip))
  if chosen.stage != :ready {
    @office.approve(chosen.requests, today) catch refusal {
      expect refusal == if chosen.stage == :held { Refusal.on_hold } else { :has_obstacles }
      expect @office == before
      return
    }
  }

  expect chosen.stage == :ready
  @office.approve(chosen.requests, today)
  expect_previewed(chosen, @model, @model.plus(slips), @office)
  expect_swings(chosen, @model, @model.plus(slips), @office)
  expect subjects(chosen.entries, before) == subjects(chosen.entries, @office)
  expect_reversible(@office, before)
  @approvals.push(Approval { position: before.decisions.size, papers: @papers_in(chosen) })
  @model = @model.plus(slips)
  @model.open.retain(paper => not paper.is_among(chosen.requests))
  @expect_as_modeled()
  left = review.queue(@office)
  expect left.map(it => it.effects) == others.map(it => it.effects)
  @expect_queue(left)
}

// Afterward the office agrees with a model that never had the approval, and has its requests.
fn Counter.take_back(edit self, at: Int) {
  (before, position) = (copy @office, copy @approvals[at].position)
  seen = before.decisions[position]
  is_on_top = at == @approvals.size - 1 and not @approvals[at].is_disturbed
  is_possible = is_on_top or @model.would_take_back(at)
  expect before.harms_without(position).is_empty() == is_possible
  if not is_possible {
    expect @office.take_back(position, seen, "Wrong", today) fails Refusal.relied_on
    expect @office == before
    @refused_take_backs += 1
    return
  }

  @office.take_back(position, seen, "Wrong", today)
  expect @office.take_back(position, seen, "Wrong", today) fails Refusal.already_taken_back
  @model = @model.without(at)
  @model.open.append(@approvals.remove(at).papers)
  @model.open.sort_by(paper => paper.number)
  for edit later in @approvals[at..] { later.is_disturbed = true }

  @expect_as_modeled()
}

// The waiting requests whose bundles are on hold, or those whose bundles aren't.
fn Counter.waiting(self, is_held: Bool) -> List<RequestId> {
  @office.bundles()
    .filter(bundle => @office.is_held(bundle) == is_held)
    .flat_map(bundle => bundle.map(request => request.id))
}

// Nothing but receiving the documents frees a request that a hold has stopped.
fn Counter.take_step(edit self, step: Step) {
  stopped = @waiting(true)
  @act(step)
  if step.act != :release { expect not @waiting(false).any(id => stopped.has(id)) }
}

fn Counter.act(edit self, step: Step) {
  if step.act is :add_set | :edit_set | :move_set | :remove_set { @revise(step) }
  if step.act == :take_back and not @approvals.is_empty() { @take_back(step.who % @approvals.size) }
  slips = @slips_for(step)
  if not step.is_careful or @model.would_accept(@model.open.map(paper => paper.slip) + slips) {
    for slip in slips { @file(slip) }
  }

  queue = review.queue(@office)
  @expect_queue(queue)
  if queue.is_empty() { return }
  chosen = one_of(queue, step.who)
  match step.act {
    :approve => @approve(chosen)
    :return_blocked => if queue.first_where(it => not it.obstacles.is_empty()) is some(blocked) {
      @send_back(blocked.requests)
    }
    :return_one => @send_back([one_of(chosen.requests, step.how)])
    :hold => @hold(chosen, [one_of(Document.all, step.how)])
    :release => @release(queue.first_where(it => it.stage == :held) else chosen)
    :correct | :rewrite => @correct(one_of(chosen.requests, step.how), step)
    :tell_apart => for shown in queue { @tell_apart(shown) }
    else => {}
  }
}

fn Counter.finish(edit self) {
  @expect_queue(review.queue(@office))
  for left in review.queue(@office) {
    @approve(review.queue(@office).first_where(it => it.id == left.id) else panic("it's open"))
  }

  @expect_as_modeled()
}

test "the office agrees with a plain model" (steps: List<Step>) {
  set_time_limit(120s)
  var counter = Counter(office_with([]))
  for step in steps[..min(steps.size, 30)] { counter.take_step(step) }

  counter.finish()
}

// Up to ten households of up to five people. Some are empty, and some that have only adults have
// nobody responsible.
fn random_office(edit rng: Rng) -> Office {
  var start = Roll {}, names = Map<HouseholdId, Text>()
  for number in 0..4 + rng.below(7) {
    home = HouseholdId("H{number}")
    names[home] = "Family {number}"
    has_head = rng.chance(0.8)
    for at in 0..rng.below(6) {
      id = PersonId("P{start.people.size}")
      born = if has_head and at > 0 { one_of(birthdays, rng.below(90)) } else { birthdays[0] }
      start.people[id] = Person {
        name: Text(id),
        born,
        income: one_of(amounts, rng.below(90)),
        home,
      }

      if has_head and at == 0 { start.responsible[home] = id }
    }
  }

  Office(names, Registry.of(History { opened: days[0], start }), schedule_with([]))
}

fn random_step(edit rng: Rng, acts: [Act], share_careful: F64) -> Step {
  Step {
    act: acts[rng.below(acts.size)],
    who: rng.below(90),
    home: rng.below(90),
    when: rng.below(90),
    how: rng.below(90),
    is_careful: rng.chance(share_careful),
  }
}

// Many of the steps decide something, or the whole queue would soon be one blocked bundle. The runs
// that decide less often have the larger bundles.
fn random_run(seed: Int) -> Counter {
  var rng = random.new(seed)
  var counter = Counter(random_office(edit rng))
  (share_deciding, share_careful) = (0.1 + 0.4 * rng.float(), rng.float())
  for _ in 0..120 {
    acts: List<Act> = if rng.chance(share_deciding) { [:approve, :return_blocked] } else { Act.all }
    counter.take_step(random_step(edit rng, acts, share_careful))
  }

  counter.finish()
  counter
}

test "a larger town agrees with the model through a long run" (seed: Int) {
  set_time_limit(120s)
  _ = random_run(seed)
}

// The runs above would show little if nearly all of their bundles were blocked.
test "random runs approve every kind of request, in bundles large and small" {
  set_time_limit(120s)
  var approved = List<List<Slip>>(), turns = List<account.Turn>()
  for seed in 0..40 {
    Counter { office, model: done, .. } = random_run(seed)
    approved.append(done.approved)
    turns.append(account.turns(office.registry, office.bands))
  }

  // Their accounts have requests and new bands as reasons, apart and together.
  for reasons in [(true, false), (false, true), (true, true)] {
    expect turns.count(it => (not it.causes.is_empty(), it.new_bands is not none) == reasons) >= 10
  }

  for kind in Kind.all {
    expect approved.count(bundle => bundle.any(slip => slip.kind == kind)) >= 10
  }

  expect approved.count(bundle => bundle.size >= 4) >= 10
}

// A few people keep leaving and being replaced, in any order of dates, among their other changes.
fn hand_over_run(seed: Int) -> Counter {
  var rng = random.new(seed), counter = Counter(office_with([]))
  acts: List<Act> = [:hand_over, :hand_over, :come_back, :income, :move, :exit, :take_back]
  for _ in 0..30 {
    step = random_step(edit rng, acts, 0.0)
    counter.take_step(step)
    counter.take_step(Step { ..step, act: :approve })
    counter.take_step(Step { ..step, act: :return_blocked })
  }

  counter.finish()
  counter
}

test "however codes are used again, approved changes stay with their people" (seed: Int) {
  set_time_limit(120s)
  _ = hand_over_run(seed)
}

// In so small a town, and with each request approved at once, approvals often rely on each other.
fn take_back_run(seed: Int) -> Counter {
  var rng = random.new(seed), counter = Counter(office_with([]))
  filings = Act.all.filter(act => Int(act) < Int(Act.approve))
  for _ in 0..30 {
    step = random_step(edit rng, filings, 1.0)
    counter.take_step(step)
    counter.take_step(Step { ..step, act: :approve })
  }

  for _ in 0..15 { counter.take_step(random_step(edit rng, [:take_back], 0.0)) }

  counter.finish()
  counter
}

test "taking back approvals in any order agrees with the model" (seed: Int) {
  set_time_limit(120s)
  _ = take_back_run(seed)
}

test "random runs have many take-backs that are refused, and many that aren't" {
  set_time_limit(120s)
  runs = List.filled_by(40, seed => take_back_run(seed))
  expect runs.sum(run => run.refused_take_backs) >= 40
  expect runs.sum(run => run.office.decisions.count(it => it.verdict is :taken_back(_, _))) >= 40
}
