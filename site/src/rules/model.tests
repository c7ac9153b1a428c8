// A slow, plain model of the office, written from README.md. It works from the slips as they were
// filled in, keeps a list of members for each household, and calls none of the rules' code.
import time { Date, YearMonth }
import ./office { Document }
import ./request { Kind }
import ./slip { Slip }

pub data Member { code: Text, name: Text, born: Date, cents: Int, is_responsible: Bool = false }

// Every household has a list, even if it's empty.
pub data Town { homes: Map<Text, List<Member>> }

// A request in the queue. `awaited` is none unless it's on hold.
pub data Paper { number: Int, slip: Slip, awaited: List<Document>? = none }

pub data Limit { name: Text, cents: Int, is_eligible: Bool }

// A set of bands, poorest first.
pub data Decree { from: Date?, limits: List<Limit> }

// Where a household's members stand under a decree. `limit` is none above them all.
pub data Place { decree: Date?, limit: Limit?, rank: Int }

// `approved` has the slips of each approved bundle, in the order of approval.
pub data Model {
  start: Town,
  decrees: List<Decree>,  // In no order.
  approved: List<List<Slip>> = [],
  open: List<Paper> = [],
  told_apart: List<Set<Text>> = [],
}

pub fn date_of(slip: Slip) -> Date { slip.date else panic("every slip has a date") }

fn as_number(date: Date) -> Int { Int(date.year) * 10_000 + Int(date.month) * 100 + date.day }

fn Member.age(self, day: Date) -> Int { (as_number(day) - as_number(@born)) / 10_000 }

pub fn Town.home_of(self, code: Str) -> Text? {
  @homes.keys().first_where(home => @homes[home].any(member => member.code == code))
}

fn Town.protects_children(self, day: Date) -> Bool {
  @homes.all(
    (_, members) => members.all(it => it.age(day) >= 18)
      or members.any(it => it.is_responsible and it.age(day) >= 16)
  )
}

// The household that a slip brings its person into.
fn destination(slip: Slip) -> Text? {
  match slip.kind {
    :birth | :newcomer | :move_in => slip.household
    :move_out => slip.other_household
    else => none
  }
}

fn origin(slip: Slip) -> Text {
  if slip.kind == :move_in { slip.other_household } else { slip.household }
}

// Whom a birth or a newcomer's slip brings.
fn member_in(slip: Slip) -> Member {
  born = slip.born else date_of(slip)
  Member { code: slip.person, name: slip.name, born, cents: slip.income?.units else 0 }
}

// Returns false, and does nothing, if what the slip says can't happen.
fn Town.carry_out(edit self, slip: Slip) -> Bool {
  (day, cents) = (date_of(slip), slip.income?.units else 0)
  if slip.kind is :birth | :newcomer {
    if @home_of(slip.person) is not none { return false }
    @homes[slip.household].push(member_in(slip))
    return true
  }

  home = @home_of(slip.person) else return false
  if slip.kind != :income and home != origin(slip) { return false }
  at = @homes[home].find_where(it => it.code == slip.person) else panic("they live there")
  if slip.kind == :income {
    @homes[home][at].cents = cents
  } else if slip.kind == :responsible {
    if @homes[home][at].age(day) < 16 { return false }
    for edit member in @homes[home] { member.is_responsible = member.code == slip.person }
  } else {
    member = @homes[home].remove(at)
    if destination(slip) is some(to) { @homes[to].push(Member { ..member, is_responsible: false }) }
  }

  true
}

// Among the halves of this slip's move, how many more came from the other household than from its
// own. It's 0 for a slip that isn't part of a move.
fn unanswered(slip: Slip, others: [Slip]) -> Int {
  if slip.kind is not :move_out | :move_in { return 0 }
  others
    .filter(it => it.kind is :move_out | :move_in and it.person == slip.person)
    .filter(it => origin(it) == origin(slip) and destination(it) == destination(slip))
    .sum(it => if it.kind == slip.kind { -1 } else { 1 })
}

const order_in_a_day: List<List<Kind>> = [
  [:birth, :newcomer],
  [:income],
  [:move_out, :move_in],
  [:responsible],
  [:exit],
]

// The approved slips in the order that they happen. A move happens with the later of its halves.
fn Model.happenings(self) -> List<Slip> {
  var found = List<Slip>()
  for bundle in @approved {
    slips = bundle.sorted_by(date_of)
    var own = List<Slip>()
    for kinds in order_in_a_day {
      for at, slip in slips {
        is_first_half = slip.kind is :move_out | :move_in and unanswered(slip, slips[..at]) <= 0
        if kinds.has(slip.kind) and not is_first_half { own.push(slip) }
      }
    }

    own.sort_by(date_of)
    for at in 0..own.size { @try_other_order(edit own, at, found) }

    found.append(own)
  }

  found.sorted_by(date_of)
}

// If this is the first of someone's two moves on a day, and they work the other way round, they go
// that way.
fn Model.try_other_order(self, edit own: List<Slip>, at: Int, approved: [Slip]) {
  slip = copy own[at]
  if slip.kind is not :move_out | :move_in { return }
  moves = List
    .filled_by(own.size, it => it)
    .filter(
      it => own[it].kind is :move_out | :move_in
        and own[it].person == slip.person
        and own[it].date == slip.date
    )
  if moves.size != 2 or moves[0] != at { return }

  var town = copy @start
  for earlier in (approved + own[..at]).sorted_by(date_of) {
    if date_of(earlier) <= date_of(slip) { _ = town.carry_out(earlier) }
  }

  if town.carry_out(own[moves[1]]) and town.carry_out(slip) { own.swap(at, moves[1]) }
}

// The town at the end of a day.
pub fn Model.on(self, day: Date) -> Town {
  var town = copy @start
  for slip in @happenings() {
    if date_of(slip) <= day { _ = town.carry_out(slip) }
  }

  town
}

pub fn Model.plus(self, bundle: List<Slip>) -> Model {
  Model { ..self, approved: @approved + [bundle] }
}

// A newcomer who is born that day with no income is a birth.
fn states_income(slip: Slip) -> Bool {
  slip.kind == :income or (slip.kind == :newcomer and (slip.born != slip.date or slip.income != 0))
}

fn disagree(one: Slip, other: Slip) -> Bool {
  if one.date != other.date { return false }
  if one.kind == :responsible and other.kind == :responsible {
    return one.household == other.household and one.person != other.person
  }

  states_income(one)
    and states_income(other)
    and one.person == other.person
    and one.income != other.income
}

// Whether someone is in a household at any moment of this day.
fn Model.lives_in(self, code: Str, home: Str, day: Date) -> Bool {
  var town = copy @start
  for slip in @happenings() {
    if date_of(slip) > day { break }
    if date_of(slip) == day and town.home_of(code) == home { return true }
    _ = town.carry_out(slip)
  }

  town.home_of(code) == home
}

// The codes of those who have the name and birthday that an approved slip brings, and are in the
// town that evening or come to it afterward. It leaves out any whom a clerk has told apart.
pub fn Model.namesakes(self, slip: Slip) -> List<Text> {
  if slip.kind is not :birth | :newcomer { return [] }
  day = date_of(slip)
  present = @on(day).homes.values().flat_map(members => members.map(it => copy it))
  coming =
    @happenings().filter(it => it.kind is :birth | :newcomer and date_of(it) > day).map(member_in)
  (present + coming)
    .filter(it => it.code != slip.person and it.born == member_in(slip).born)
    .filter(it => it.name.equals_no_case_ascii(slip.name))
    .map(it => it.code)
    .filter(code => not @told_apart.has(Set.of([code, slip.person])))
}

// Whether nothing but a hold could stop this bundle from being approved.
pub fn Model.would_accept(self, bundle: List<Slip>) -> Bool {
  after = @plus(bundle)
  for slip in bundle {
    if unanswered(slip, bundle) != 0 or bundle.any(other => disagree(slip, other)) { return false }
    if slip.kind == :income and not after.lives_in(slip.person, slip.household, date_of(slip)) {
      return false
    }

    if not after.namesakes(slip).is_empty() { return false }
  }

  after.is_sound() and after.spares_others(@approved.size)
}

// Everything that's approved can happen, and no day ends with children left alone.
fn Model.is_sound(self) -> Bool {
  var town = copy @start
  happenings = @happenings()
  for at, slip in happenings {
    if not town.carry_out(slip) { return false }
    is_evening = happenings.get(at + 1)?.date != slip.date
    if is_evening and not town.protects_children(date_of(slip)) { return false }
  }

  true
}

// The office as if one of its approvals had never been made.
pub fn Model.without(self, at: Int) -> Model {
  Model { ..self, approved: @approved[..at] + @approved[at + 1..] }
}

// Each happening, with the name and birthday of whoever had its code just before.
fn Model.fates(self) -> List<(Slip, (Text, Date)?)> {
  var found = List<(Slip, (Text, Date)?)>(), town = copy @start
  for slip in @happenings() {
    found.push((slip, town.member(slip.person).map(it => (it.name.upper_ascii(), it.born))))
    _ = town.carry_out(slip)
  }

  found
}

// Whether the other approvals happen in the same order and to the same people with this one as
// without it.
fn Model.spares_others(self, at: Int) -> Bool {
  var marked = copy self
  for edit slip in marked.approved[at] { slip.note = "This one" }

  @without(at).fates() == marked.fates().filter(((slip, _)) => slip.note.is_empty())
}

// Whether the other approvals would still happen as they do without this one, and would meet no new
// namesakes.
pub fn Model.would_take_back(self, at: Int) -> Bool {
  after = @without(at)
  after.is_sound()
    and @spares_others(at)
    and after.happenings()
      .all(slip => after.namesakes(slip).all(code => @namesakes(slip).has(code)))
}

// The households that a slip names, the last one that its person joined by then, and any that they
// join later.
pub fn Model.touched_by(self, slip: Slip) -> List<Text> {
  arrivals = @happenings().filter(it => it.person == slip.person and destination(it) is not none)
  latest = arrivals.last_where(it => date_of(it) <= date_of(slip))
  home = if latest is some(arrival) { destination(arrival) } else { @start.home_of(slip.person) }
  [slip.household, slip.other_household, home else ""].filter(it => not it.is_empty())
    + arrivals.filter(it => date_of(it) > date_of(slip)).filter_map(destination)
}

// Each bundle grows from its oldest paper, until no other shares a person or a household with it.
pub fn Model.bundles(self) -> List<List<Paper>> {
  touched = Map.of(@open, paper => (paper.number, @touched_by(paper.slip)))
  var found = List<List<Paper>>()
  for first in @open {
    if found.any(bundle => bundle.has(first)) { continue }
    var bundle: List<Paper> = [first]
    loop {
      homes = bundle.flat_map(paper => touched[paper.number])
      grown = @open.filter(
        paper => touched[paper.number].any(home => homes.has(home))
          or bundle.any(it => it.slip.person == paper.slip.person)
      )
      if grown == bundle { break }
      bundle = grown
    }

    found.push(bundle)
  }

  found
}

// The month's slips that altered a household's size or income, in the order that they happened.
pub fn Model.causes(self, month: YearMonth, home: Str) -> List<Slip> {
  var found = List<Slip>(), town = copy @start
  for slip in @happenings() {
    was_member = town.home_of(slip.person) == home
    _ = town.carry_out(slip)
    is_about_member = was_member or town.home_of(slip.person) == home
    if is_about_member and slip.kind != :responsible and date_of(slip).year_month() == month {
      found.push(slip)
    }
  }

  found
}

fn Town.member(self, code: Str) -> Member? {
  @homes[try @home_of(code)].first_where(member => member.code == code)
}

// The name of whoever each happening is about.
pub fn Model.subjects(self) -> List<Text> {
  var found = List<Text>(), town = copy @start
  for slip in @happenings() {
    found.push(town.member(slip.person)?.name else slip.name)
    _ = town.carry_out(slip)
  }

  found
}

fn awaited_by(papers: [Paper]) -> List<Document> { papers.flat_map(paper => paper.awaited else []) }

// These papers are about to be returned or corrected, so the others in their bundle take on their
// holds. One that would still await nothing takes on the whole bundle's.
pub fn Model.pass_on_holds(edit self, numbers: [Int]) {
  for bundle in @bundles() {
    leaving = bundle.filter(paper => numbers.has(paper.number))
    if leaving.is_empty() or awaited_by(bundle).is_empty() { continue }
    for edit paper in @open {
      if not bundle.any(it => it.number == paper.number) { continue }
      documents = (paper.awaited else []) + awaited_by(leaving)
      paper.awaited =
        Set.of(if documents.is_empty() { awaited_by(bundle) } else { documents }).keys()
    }
  }
}

pub fn Model.decree_on(self, day: Date) -> Decree {
  @decrees.filter(it => (it.from else day) <= day).max_by(it => it.from.map(as_number) else 0)
    else panic("the first has no start")
}

pub fn Decree.place(self, members: [Member]) -> Place? {
  if members.is_empty() { return none }
  rank = @limits.count(limit => members.sum(it => it.cents) > limit.cents * members.size)
  Place { decree: @from, limit: @limits.get(rank), rank }
}

pub fn is_eligible(place: Place?) -> Bool { place?.limit?.is_eligible else false }

// Whether the account would count these as the same band and eligibility.
pub fn are_alike(one: Place?, other: Place?) -> Bool {
  if one is some(was) and other is some(now) and was.decree != now.decree {
    return was.limit?.name == now.limit?.name and is_eligible(was) == is_eligible(now)
  }

  one == other
}

// Where each household stands at the end of a day.
pub fn Model.places_on(self, day: Date) -> Map<Text, Place?> {
  decree = @decree_on(day)
  Map.of_pairs(@on(day).homes.map((home, members) => (home, decree.place(members))))
}
