// Says what stands in a bundle's way, and offers the request that would mend it.
import icons { Icon }
import locale
import messages
import time { Date }
import ../desk
import ../rules/history { Entry }
import ../rules/obstacles { Harm, Obstacle }
import ../rules/person { HouseholdId, responsible_age }
import ../rules/request { Ask, Request }
import ../rules/review { Review }
import ../rules/roll { Misfit }
import ../rules/slip { Slip }
import ./decide
import ./filing
import ./words

table Say                                        | text: Literal? {
  lone_half(household: Text, name: Text)         | `{household} hasn’t confirmed {name}’s move. Both halves have to take effect together.`
  conflict(first: Text, second: Text)            | `Requests {first} and {second} give different answers for the same day. Correct or return one of them.`
  stranger(household: Text, name: Text, home: Text, day: Date) | `{household} gave an income for {name}, who lives in {home} on {day, date, long}.`
  absent(household: Text, name: Text, day: Date) | `{household} gave an income for {name}, who isn’t in the registry on {day, date, long}.`
  unattended(household: Text, day: Date)         | `From {day, date, long}, the children in {household} would have no responsible person.`
  too_early(change: Text)                        | `“{change}” is dated before the registry opened.`
  misfit(change: Text, day: Date, reason: Text)  | `“{change}” can’t happen on {day, date, long}, because {reason}.`
  upsets(change: Text, day: Date, reason: Text)  | `“{change}” is already approved for {day, date, long}. This bundle would make that impossible, because {reason}.`
  misdirected(change: Text, day: Date, name: Text, born: Date) | `“{change}” is already approved for {day, date, long}. This bundle would make it fall on another person with the same code: {name}, born {born, date, long}.`
  already_registered(household: Text)            | `that person’s code is already in {household}`
  not_registered                                 | `they wouldn’t be in the registry then`
  lives_elsewhere(household: Text)               | `they would be living in {household} then`
  too_young(age: Int)                            | `they would be under {age}`
  nobody_responsible(household: Text)            | `{household} would have no responsible person. That’s allowed, since it would have no children.`
  namesake(name: Text, code: Text, household: Text, number: Text) | `{name} has the same name and birthday as {code} in {household}, and would be counted twice if they’re one person. If so, return or correct request {number}. Someone who changes household needs a move.`
  awaited(documents: Text)                       | `On hold until the family brings: {documents}.`
  file_half                                      | `File the other half`
  tell_apart                                     | `They’re different people`
  name_someone                                   | `Name a responsible person`
}

Say is translated

pub view Notices(review: Review) {
  if review.stage == :held {
    <div class="alert warning notice">
      <Icon name={icons.file_clock}/>
      <p>{say(:awaited(locale.list(review.awaited.map(it => words.document(it)))))}</p>
    </div>
  }
  for at, obstacle in review.obstacles key at {
    <div class="alert danger notice">
      <Icon name={icons.octagon_alert}/>
      <p>{explain(obstacle, review)}</p>
      match obstacle {
        :lone_half(request) => <button on.click={filing.start(Slip.of(other_half(request)))}>
          {say(:file_half)}
        </button>
        // With a key for each pair, a double click can't reach the next one.
        :harm(:namesake(entry, other)) => <button
          key={(entry.requests[0], other.id)}
          on.click={decide.tell_apart(request_for(entry, review), other.id)}
        >
          {say(:tell_apart)}
        </button>
        :harm(:fault(:unattended(household, since))) => <NameSomeone
          household={household}
          day={since}
        />
        else => {}
      }
    </div>
  }
  if review.obstacles.is_empty() {
    for household in review.without_responsible() {
      <div class="alert notice">
        <Icon name={icons.info}/>
        <p>{say(:nobody_responsible(words.household(household)))}</p>
        <NameSomeone household={household} day={review.day}/>
      </div>
    }
  }
}

view NameSomeone(household: HouseholdId, day: Date) {
  <button
    on.click={filing.start(Slip { kind: :responsible, date: day, household: Text(household) })}
  >
    {say(:name_someone)}
  </button>
}

fn other_half(request: Request) -> Ask {
  request.ask.other_half() else panic("it's half of a move")
}

fn request_for(entry: Entry, review: Review) -> Request {
  review.requests.first_where(it => entry.requests.has(it.id)) else panic("it's in the bundle")
}

fn explain(obstacle: Obstacle, review: Review) -> Text {
  say(match obstacle {
    :lone_half(request) => :lone_half(
      words.household(other_half(request).filed_by),
      desk.names.subject(request.id, request.ask.change),
    )
    :conflict(first, second) => :conflict(words.number(first.id), words.number(second.id))
    :stranger(request) => stranger(request, review)
    :harm(harm) => describe(harm, review)
  })
}

fn describe(harm: Harm, review: Review) -> Say {
  match harm {
    :namesake(entry, other) => :namesake(
      desk.names.subject(entry.requests[0], entry.change),
      Text(other.id),
      words.household(other.home),
      words.number(entry.requests[0]),
    )
    :misdirected(entry, onto) => :misdirected(words.entry(entry), entry.date, onto.name, onto.born)
    :fault(:unattended(household, since)) => :unattended(words.household(household), since)
    :fault(:too_early(entry)) => :too_early(words.entry(entry))
    :fault(:misfit(entry, why)) if review.entries.has(entry) =>
      :misfit(words.entry(entry), entry.date, reason(why))
    :fault(:misfit(entry, why)) => :upsets(words.entry(entry), entry.date, reason(why))
  }
}

fn stranger(request: Request, review: Review) -> Say {
  ask = request.ask
  (filer, name) = (words.household(ask.filed_by), desk.names.subject(request.id, ask.change))
  home = review.after.homes_on(ask.change.subject(), ask.date).last()
    else return :absent(filer, name, ask.date)
  :stranger(filer, name, words.household(home), ask.date)
}

pub fn reason(misfit: Misfit) -> Text {
  say(match misfit {
    :already_registered(home) => :already_registered(words.household(home))
    :not_registered => :not_registered
    :lives_elsewhere(home) => :lives_elsewhere(words.household(home))
    :too_young => :too_young(responsible_age)
  })
}
