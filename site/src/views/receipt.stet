// What became of requests that have been approved or returned.
import icons { Icon }
import messages
import time { Date }
import ../desk
import ../rules/bundles
import ../rules/draft
import ../rules/history { Entry }
import ../rules/office { Decision }
import ../rules/slip { Slip }
import ../rules/standing
import ./badges { BandBadge }
import ./filing
import ./timeline { Timeline }
import ./words

table Say                        | text: Literal? {
  approved(count: Int)           | `{count, plural, one {# request approved} other {# requests approved}}`
  returned(count: Int)           | `{count, plural, one {# request returned} other {# requests returned}}`
  decided(day: Date)             | `Decided on {day, date, long}.`
  unchanged                      | `No household has changed.`
  households(day: Date)          | `The households on {day, date, long}`
  share(size: Int, amount: Text) | `{size, plural, one {# person} other {# people}}, {amount} each`
  next(count: Int)               | `{count, plural, =0 {Back to the queue} other {Next bundle}}`
  file_again                     | `File again`
}

Say is translated

pub view Receipt(decision: Decision) {
  entries = entries_of(decision)
  next = desk.queue.filter(review => review.stage == :ready).map(review => Int(review.id)).first()
  count = decision.requests.size

  <div class="receipt">
    <header>
      <span class="seal" class.approved={decision.verdict is :approved}>
        <Icon
          name={if decision.verdict is :approved { icons.check } else { icons.corner_up_left }}
        />
      </span>
      <hgroup role="status">
        <h2>
          {say(if decision.verdict is :approved { :approved(count) } else { :returned(count) })}
        </h2>
        <p>{say(:decided(decision.on))}</p>
      </hgroup>
      <a
        class="button primary"
        href={if next is some(id) { "/?request={id}" } else { "/" }}
        autofocus
      >
        {say(:next(desk.queue.size))}<Icon name={icons.arrow_right}/>
      </a>
    </header>
    if decision.verdict is :returned(reason) {
      <p class="alert"><span><q>{reason}</q>" {say(:unchanged)}"</span></p>
    } else {
      <Households decision={decision} day={entries[entries.size - 1].date}/>
    }
    <Timeline entries={entries} requests={decision.requests} is_open={false}>
      view buttons(request) {
        if decision.verdict is :returned(_) {
          <button class="small" on.click={filing.start(Slip.of(request.ask))}>
            {say(:file_again)}
          </button>
        }
      }
    </Timeline>
  </div>
}

// Those that were approved are in the history, in the order that they took effect.
fn entries_of(decision: Decision) -> List<Entry> {
  history = desk.office.registry.history
  if decision.verdict is not :approved { return draft.shown(decision.requests, history) }
  history.entries.filter(entry => entry.comes_from(decision.requests))
}

view Households(decision: Decision, day: Date) {
  roll = desk.office.registry.on(day)

  <h3>{say(:households(day))}</h3>
  <ul>
    for household in bundles.households_of(decision.requests, desk.office.registry.history) {
      now = standing.of(roll, household, desk.office.bands.on(day))
      <li class="card">
        <a href="/households?household={Text(household)}">
          <strong>{words.household(household)}</strong>
        </a>
        if now is some(it) {
          <span>{say(:share(it.size, words.money(it.per_person)))}</span>
        }
        <BandBadge standing={now}/>
      </li>
    }
  </ul>
}
