// The bundles that are waiting for a decision, beside the one that's open.
import icons { Icon }
import locale
import messages
import ../desk
import ../rules/history { RequestId }
import ../rules/review { Review }
import ../rules/slip { Slip }
import ./badges { StageBadge }
import ./bundle { Bundle }
import ./filing
import ./layout { Layout }
import ./receipt { Receipt }
import ./words

table Say                              | text: Literal? {
  queue                                | `Queue`
  summary(requests: Int, bundles: Int) | `{requests, plural, one {# request} other {# requests}} in {bundles, plural, one {# bundle} other {# bundles}}`
  requests(count: Int)                 | `{count, plural, one {# request} other {# requests}}`
  gain(count: Int)                     | `+{count} eligible`
  lose(count: Int)                     | `−{count} eligible`
  all_done                             | `The queue is empty`
  all_done_hint                        | `File a new request, or load some from a file.`
  new_request                          | `New request`
  welcome                              | `This is a made-up town. Requests that depend on each other are bundled, so you see their whole effect before approving any.`
  own_files                            | `Load your own families`
  unreadable                           | `What this browser had saved couldn’t be read, or broke a rule, so this is the sample town.`
}

Say is translated

// `request` is any request of the bundle that's open. Without one, a wide screen opens the oldest
// bundle and a phone shows the list.
pub view QueueScreen(request: Int? = none) at "/" in Layout {
  live chosen = desk.queue.first_where(it => it.requests.any(own => Int(own.id) == request))
  live outcome = if request is some(id) { desk.office.outcome_of(RequestId(id)) } else { none }
  live shown = if @chosen is none and @outcome is none { desk.queue.first() } else { @chosen }

  <title>{say(:queue)}</title>
  <main class="workbench" class.has-choice={@chosen is not none or @outcome is not none}>
    <section class="queue">
      <header>
        <hgroup>
          <h1>{say(:queue)}</h1>
          <p>{say(:summary(desk.office.open.size, desk.queue.size))}</p>
        </hgroup>
        <button on.click={filing.start(Slip { kind: :move_out, date: desk.today() })}>
          <Icon name={icons.plus}/>{say(:new_request)}
        </button>
      </header>
      if desk.is_unreadable {
        <p class="alert danger" role="alert">{say(:unreadable)}</p>
      }
      if desk.is_first_visit {
        <p class="welcome">"{say(:welcome)} " <a href="/setup">{say(:own_files)}</a></p>
      }
      <ul>
        for review in desk.queue {
          <li><Card review={review} is_open={review.id == @shown?.id}/></li>
        }
      </ul>
    </section>
    if @shown is some(review) {
      <article key={review.id}>
        <a class="back" href="/"><Icon name={icons.arrow_left}/>{say(:queue)}</a>
        <Bundle review={review}/>
      </article>
    } else if @outcome is some(decision) {
      <article><Receipt decision={decision}/></article>
    } else {
      <article>
        <div class="empty">
          <Icon name={icons.inbox}/>
          <h2>{say(:all_done)}</h2>
          <p>{say(:all_done_hint)}</p>
        </div>
      </article>
    }
  </main>
}

view Card(review: Review, is_open: Bool) {
  swings = review.swings(desk.office.bands)
  gains = swings.count(swing => swing.shift == :gains)
  losses = swings.count(swing => swing.shift == :loses)

  <a class="bundle-card" href="/?request={Int(review.id)}" aria-current={if is_open { "true" }}>
    <header><strong>{words.title(review)}</strong><StageBadge stage={review.stage}/></header>
    <p>{words.entry(review.headline())}</p>
    <footer>
      <small>
        "{locale.date(review.entries[0].date)} · {say(:requests(review.requests.size))}"
      </small>
      if gains > 0 { <span class="badge success">{say(:gain(gains))}</span> }
      if losses > 0 { <span class="badge danger">{say(:lose(losses))}</span> }
    </footer>
  </a>
}
