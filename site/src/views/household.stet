// One household: who is in it, and the approved changes that made it so.
import icons { Icon }
import locale
import messages
import time { Date }
import widgets/dialog
import ../desk
import ../rules/account
import ../rules/person { HouseholdId }
import ../rules/seating
import ../rules/standing
import ./badges { BandBadge }
import ./words

table Say            | text: Literal? {
  close              | `Close`
  members(day: Date) | `Members on {day, date, long}`
  responsible        | `Responsible`
  per_person         | `Per person`
  waiting            | `This household has requests in the queue, which aren’t counted here.`
  review             | `Review them`
  changes            | `Approved changes`
  no_changes         | `Nothing has changed since the registry opened.`
}

Say is translated

pub view HouseholdSheet(id: HouseholdId, day: Date, on.close) {
  roll = desk.office.registry.on(day)
  now = standing.of(roll, id, desk.office.bands.on(day))
  entries = account.entries_for(desk.office.registry, id)

  <dialog.Sheet
    side={:right}
    class="household"
    aria-labelledby="household-title"
    on.close={on.close()}
  >
    <header>
      <h2 id="household-title">
        "{desk.office.households.get(id) else ""} " <small class="muted">{Text(id)}</small>
      </h2>
      <button class="ghost icon" aria-label={say(:close)} on.click={on.close()}>
        <Icon name={icons.x}/>
      </button>
    </header>
    for review in desk.queue if review.effects.any(effect => effect.household == id) {
      <p class="alert warning">
        <span>"{say(:waiting)} " <a href="/?request={Int(review.id)}">{say(:review)}</a></span>
      </p>
    }
    <h3>{say(:members(day))}</h3>
    <ul class="list members">
      for seat in seating.seats(roll, id) {
        <li>
          <div>
            {seat.person.name} <small>"{words.age(seat.person, day)} · {Text(seat.id)}"</small>
          </div>
          if seat.is_responsible { <span class="badge primary">{say(:responsible)}</span> }
          <span class="number">{words.money(seat.person.income)}</span>
        </li>
      }
      <li>
        <div><strong>{say(:per_person)}</strong></div>
        <BandBadge standing={now}/>
        <strong class="number">{words.per_person(now)}</strong>
      </li>
    </ul>
    <h3>{say(:changes)}</h3>
    if entries.is_empty() { <p class="muted">{say(:no_changes)}</p> }
    <ul class="list changes">
      for at, entry in entries key at {
        <li><div>{words.entry(entry)} <small>{locale.date(entry.date)}</small></div></li>
      }
    </ul>
  </dialog.Sheet>
}
