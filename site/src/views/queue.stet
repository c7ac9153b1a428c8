// The list of bundles that are waiting for a decision.
import locale
import messages
import ../desk
import ../rules/review { Review }
import ./badges { StageBadge }
import ./words

table Say                              | text: Literal? {
  queue                                | `Queue`
  summary(requests: Int, bundles: Int) | `{requests, plural, one {# request} other {# requests}} in {bundles, plural, one {# bundle} other {# bundles}}`
  requests(count: Int)                 | `{count, plural, one {# request} other {# requests}}`
  gain(count: Int)                     | `{count, plural, one {# gains} other {# gain}}`
  lose(count: Int)                     | `{count, plural, one {# loses} other {# lose}}`
}

Say is translated

pub fn title(review: Review) -> Text {
  locale.list(review.effects.map(effect => words.household(effect.household)))
}

pub view Queue() {
  <section class="queue">
    <hgroup>
      <h1>{say(:queue)}</h1>
      <p>{say(:summary(desk.office.open.size, desk.queue.size))}</p>
    </hgroup>
    <ul>
      for review in desk.queue row_height 104 {
        <li><Card review={review}/></li>
      }
    </ul>
  </section>
}

view Card(review: Review) {
  gains = review.effects.count(effect => effect.shift() == :gains)
  losses = review.effects.count(effect => effect.shift() == :loses)

  <a class="bundle-card" href="/bundles/{Int(review.id)}">
    <header><strong>{title(review)}</strong><StageBadge stage={review.stage}/></header>
    <p>{words.entry(review.headline())}</p>
    <footer>
      <small>
        "{locale.date(review.entries[0].date)} · {say(:requests(review.requests.size))}"
      </small>
      if gains > 0 { <span class="badge success">{say(:gain(gains))}</span> }
      if losses > 0 { <span class="badge danger">{say(:lose(losses))}</span> }
    </footer>
  </a>
}
