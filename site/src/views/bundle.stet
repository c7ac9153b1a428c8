// One bundle, laid out for a decision.
import icons { Icon }
import messages
import time { Date }
import widgets/menus
import ../desk
import ../rules/request { Request }
import ../rules/review { Review }
import ./badges { StageBadge }
import ./decide
import ./filing
import ./flow { Flow }
import ./notices { Notices }
import ./ruler { Ruler }
import ./strips { Strips }
import ./timeline { Timeline }
import ./words

table Say             | text: Literal? {
  per_person          | `Income per person`
  measured(day: Date) | `On {day, date, long}: ○ as the registry stands, and ● with this bundle.`
  who                 | `Who lives where`
  who_hint            | `A person’s income goes with them. The key marks whoever is responsible for the household.`
  requests            | `What was requested`
  by_month            | `Month by month`
  by_month_hint       | `Income per person at the end of each month. Green months are eligible.`
  more(number: Text)  | `More for request {number}`
  correct             | `Correct…`
  send_back           | `Return only this request…`
}

Say is translated

pub view Bundle(review: Review) {
  <header>
    <hgroup>
      <h2>{words.title(review)}</h2>
      <p>{words.entry(review.headline())}</p>
    </hgroup>
    <StageBadge stage={review.stage}/>
  </header>
  <div class="notices"><Notices review={review}/></div>
  <section>
    <hgroup><h3>{say(:per_person)}</h3><p>{say(:measured(review.day))}</p></hgroup>
    <Ruler
      effects={review.effects}
      swings={review.swings(desk.office.bands)}
      bands={desk.office.bands.on(review.day)}
    />
  </section>
  <section>
    <hgroup><h3>{say(:who)}</h3><p>{say(:who_hint)}</p></hgroup>
    <Flow review={review}/>
  </section>
  <section>
    <h3>{say(:requests)}</h3>
    <Timeline entries={review.entries} requests={review.requests} is_open={true}>
      view buttons(request) {
        <RequestMenu request={request} bundle={review.requests}/>
      }
    </Timeline>
  </section>
  <section>
    <hgroup><h3>{say(:by_month)}</h3><p>{say(:by_month_hint)}</p></hgroup>
    <Strips review={review}/>
  </section>
  <decide.Buttons review={review}/>
}

view RequestMenu(request: Request, bundle: [Request]) {
  var returning: Request? = none

  <menus.Menu class="ghost icon small" aria-label={say(:more(words.number(request.id)))}>
    view label() { <Icon name={icons.ellipsis}/> }
    <menus.MenuItem on.click={filing.correct(request)}>{say(:correct)}</menus.MenuItem>
    <menus.MenuItem on.click={@returning = request}>{say(:send_back)}</menus.MenuItem>
  </menus.Menu>
  if @returning is some(chosen) {
    <decide.ReturnDialog
      requests={[chosen]}
      stay_on={bundle.first_where(other => other.id != chosen.id) else chosen}
      on.close={@returning = none}
    />
  }
}
