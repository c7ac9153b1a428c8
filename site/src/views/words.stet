// The wording that several screens share.
import locale
import messages
import time { Date, YearMonth }
import ../desk
import ../rules/bands { BadBands, Bands }
import ../rules/history { Entry, RequestId }
import ../rules/office { Document, Refusal }
import ../rules/person { HouseholdId, Person, Reais, oldest_age }
import ../rules/request { Kind, Request }
import ../rules/review { Review }
import ../rules/standing { Standing }

table Say                                     | text: Literal? {
  born(name: Text, home: Text)                | `{name} is born into {home}`
  joins(name: Text, home: Text, income: Text) | `{name} joins {home} from outside the registry, with {income} a month`
  moves(name: Text, from: Text, to: Text)     | `{name} moves from {from} to {to}`
  earns(name: Text, income: Text)             | `{name}’s income becomes {income}`
  answers(name: Text, home: Text)             | `{name} becomes responsible for {home}`
  exits(name: Text)                           | `{name} leaves the registry`
  years(count: Int)                           | `{count, plural, =0 {baby} one {# year} other {# years}}`
  birth                                       | `Birth`
  newcomer                                    | `New member`
  move_out                                    | `Departure`
  move_in                                     | `Arrival`
  income                                      | `Change of income`
  responsible                                 | `New responsible person`
  exit                                        | `Exit from the registry`
  above_bands                                 | `Above the bands`
  new_bands(start: Date)                      | `New bands from {start, date, long}`
  first_set                                   | `First set`
  set_from(start: Date)                       | `From {start, date, long}`
  eligible_band(name: Text, limit: Text)      | `{name} up to {limit} (eligible)`
  other_band(name: Text, limit: Text)         | `{name} up to {limit} (not eligible)`
  nobody                                      | `No members`
  identity_paper                              | `Identity document`
  birth_paper                                 | `Birth certificate`
  address_paper                               | `Proof of address`
  income_paper                                | `Proof of income`
  custody_paper                               | `Custody order`
  death_paper                                 | `Death certificate`
  unknown_household                           | `That household isn’t in the registry.`
  before_opening                              | `The date is before the registry opened.`
  not_born_yet                                | `The date of birth is after the request’s date.`
  too_old(age: Int)                           | `That date of birth would make them over {age}. Check its year.`
  already_filed                               | `That request is already in the queue.`
  out_of_date                                 | `These requests have changed since you opened them. Have another look.`
  on_hold                                     | `The bundle is on hold for documents.`
  has_obstacles                               | `Something in the bundle has to be mended first.`
  no_reason                                   | `Say why it’s being taken back.`
  already_taken_back                          | `This approval has already been taken back.`
  relied_on                                   | `This can’t be taken back, because other approvals rely on it.`
  stale                                       | `Another tab has just changed the office. Have another look.`
  no_bands                                    | `There has to be at least one band.`
  unnamed                                     | `Every band needs a name.`
  same_limit                                  | `Two bands have the same limit.`
  gap_in_eligibility                          | `If a band is eligible, every poorer band has to be too.`
  same_household                              | `A move needs two different households.`
}

Say is translated

pub fn money(amount: Reais) -> Text { locale.money(amount, "BRL") }

pub fn per_person(standing: Standing?) -> Text { money(standing?.per_person else return "—") }

pub fn month(month: YearMonth) -> Text {
  "{locale.month_name(month.month, short: true)} {month.year}"
}

pub fn age(person: Person, day: Date) -> Text { say(:years(person.age(day))) }

pub fn household(id: HouseholdId) -> Text { desk.names.household(id) }

pub fn band_at(rank: Size, bands: Bands) -> Text {
  bands.list.get(rank)?.name else say(:above_bands)
}

pub fn band(standing: Standing?) -> Text {
  (standing else return say(:nobody)).band else say(:above_bands)
}

pub fn set_name(from: Date?) -> Text { say(:set_from(from else return say(:first_set))) }

pub fn limits(bands: Bands) -> Text {
  bands.list
    .map(band => {
      (name, limit) = (band.name, money(band.up_to))
      say(if band.is_eligible { :eligible_band(name, limit) } else { :other_band(name, limit) })
    })
    .join("; ")
}

pub fn new_bands(start: Date) -> Text { say(:new_bands(start)) }

pub fn entry(entry: Entry) -> Text {
  name = desk.names.subject(entry.requests[0], entry.change)
  say(match entry.change {
    :enter(_, person) if person.born == entry.date => :born(person.name, household(person.home))
    :enter(_, person) => :joins(person.name, household(person.home), money(person.income))
    :move(_, from, to) => :moves(name, household(from), household(to))
    :income(_, amount) => :earns(name, money(amount))
    :responsible(_, home) => :answers(name, household(home))
    :exit(_, _) => :exits(name)
  })
}

pub fn title(review: Review) -> Text {
  locale.list(review.effects.map(effect => household(effect.household)))
}

pub fn number(id: RequestId) -> Text { "#{Int(id)}" }

pub fn numbers(requests: [Request]) -> Text {
  requests.map(request => number(request.id)).join(" ")
}

pub fn kind(kind: Kind) -> Text {
  say(match kind {
    :birth => :birth
    :newcomer => :newcomer
    :move_out => :move_out
    :move_in => :move_in
    :income => :income
    :responsible => :responsible
    :exit => :exit
  })
}

pub fn document(document: Document) -> Text {
  say(match document {
    :identity => :identity_paper
    :birth => :birth_paper
    :address => :address_paper
    :income => :income_paper
    :custody => :custody_paper
    :death => :death_paper
  })
}

pub fn refusal(refusal: Refusal) -> Text {
  say(match refusal {
    :unknown_household => :unknown_household
    :before_opening => :before_opening
    :not_born_yet => :not_born_yet
    :too_old => :too_old(oldest_age)
    :already_filed => :already_filed
    :out_of_date => :out_of_date
    :on_hold => :on_hold
    :has_obstacles => :has_obstacles
    :no_reason => :no_reason
    :already_taken_back => :already_taken_back
    :relied_on => :relied_on
  })
}

pub fn bad_bands(bad: BadBands) -> Text {
  say(match bad {
    :no_bands => :no_bands
    :unnamed => :unnamed
    :same_limit => :same_limit
    :gap_in_eligibility => :gap_in_eligibility
  })
}

pub fn same_household() -> Text { say(:same_household) }

pub fn stale() -> Text { say(:stale) }
