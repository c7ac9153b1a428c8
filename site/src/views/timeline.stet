// A bundle's changes in the order that they take effect, each with the requests behind it.
import icons { Icon, Drawing }
import locale
import messages
import time { Date }
import ../rules/history { Entry }
import ../rules/request { Request }
import ../rules/roll { Change }
import ./words

table Say                            | text: Literal? {
  filed(household: Text, date: Date) | `Filed by {household} for {date, date, medium}`
  later_date                         | `The two halves give different dates. Both take effect on the later one.`
  missing_half(household: Text)      | `Nothing from {household} yet`
}

Say is translated

fn icon(change: Change) -> Drawing {
  match change {
    :enter(_, _) => icons.user_plus
    :move(_, _, _) => icons.arrow_right_left
    :income(_, _) => icons.banknote
    :responsible(_, _) => icons.key_round
    :exit(_, _) => icons.user_minus
  }
}

// `buttons` draws what can be done with one request. Only an open bundle waits for a missing half.
pub view Timeline(entries: [Entry], requests: [Request], is_open: Bool, buttons: view(Request)) {
  <ol class="timeline">
    for entry in entries key entry.requests[0] {
      <Step
        entry={entry}
        requests={requests.filter(request => entry.requests.has(request.id))}
        is_open={is_open}
        buttons={buttons}
      />
    }
  </ol>
}

view Step(entry: Entry, requests: [Request], is_open: Bool, buttons: view(Request)) {
  <li>
    <time>{locale.date(entry.date)}</time>
    <span class="dot"><Icon name={icon(entry.change)}/></span>
    <div>
      <strong>{words.entry(entry)}</strong>
      <div class="slips">
        for request in requests { <Slip request={request}>buttons(request)</Slip> }
        if is_open and requests is [half] and half.ask.other_half() is some(missing) {
          <div class="slip missing">{say(:missing_half(words.household(missing.filed_by)))}</div>
        }
      </div>
      if requests.any(request => request.ask.date != entry.date) {
        <small>{say(:later_date)}</small>
      }
    </div>
  </li>
}

view Slip(request: Request, children: view()) {
  ask = request.ask

  <div class="slip">
    <p>
      <b>"{words.number(request.id)} {words.kind(ask.kind())}"</b>
      <span>{say(:filed(words.household(ask.filed_by), ask.date))}</span>
      if not ask.note.is_empty() { <q>{ask.note}</q> }
    </p>
    children()
  </div>
}
