// Every decision that has been made, newest first.
import fields
import locale
import messages
import time { Date }
import extra/data_table { DataTable }
import ../desk
import ../rules/bands { Bands }
import ../rules/office { Decision, Verdict }
import ../rules/schedule { Revision }
import ./layout { Layout }
import ./take_back { TakeBackDialog }
import ./words

table Say                           | text: Literal? {
  title                             | `Decisions`
  summary                           | `Everything that has been approved, taken back, returned, held or confirmed, and each change to the bands, newest first.`
  empty                             | `Nothing has been decided yet.`
  order                             | `No.`
  day                               | `Decided`
  verdict                           | `Decision`
  households                        | `Filed by`
  requests                          | `Requests`
  detail                            | `Details`
  approved                          | `Approved`
  was_approved                      | `Approved, then taken back`
  see(order: Int)                   | `See No. {order}.`
  actions                           | `Actions`
  take_back                         | `Take back…`
  take_back_one(order: Int)         | `Take back… No. {order}`
  taken_back                        | `Taken back`
  returned                          | `Returned`
  held                              | `Put on hold`
  released                          | `Documents received`
  told_apart                        | `Different people`
  namesakes(one: Text, other: Text) | `{one} and {other} have the same name and birthday.`
  office                            | `The office`
  added                             | `Bands added`
  changed                           | `Bands changed`
  removed                           | `Bands removed`
  before(set: Text)                 | `Before: {set}.`
  after(set: Text)                  | `After: {set}.`
  no_set                            | `no such set`
}

Say is translated

data Row { order: Int, day: Date, verdict: Text, households: Text, requests: Text, detail: Text }
Row is fields.Fields

fn described(set: Bands?) -> Text {
  bands = set else return say(:no_set)
  "{words.set_name(bands.from)} — {words.limits(bands)}"
}

fn sides(revision: Revision) -> List<Text> {
  [say(:before(described(revision.before))), say(:after(described(revision.after)))]
}

fn row_for(at: Int, decision: Decision, reversal: Int?) -> Row {
  (verdict, detail): (Say, Text) = match decision.verdict {
    :approved if reversal is some(later) => (:was_approved, say(:see(later + 1)))
    :approved => (:approved, "")
    :taken_back(_, reason) => (:taken_back, reason)
    :returned(reason) => (:returned, reason)
    :held(documents) => (:held, locale.list(documents.map(it => words.document(it))))
    :released => (:released, "")
    :told_apart(one, other) => (:told_apart, say(:namesakes(Text(one), Text(other))))
    :revised(revision) if revision.before is none => (:added, sides(revision).join(" "))
    :revised(revision) if revision.after is none => (:removed, sides(revision).join(" "))
    :revised(revision) => (:changed, sides(revision).join(" "))
  }

  filers = Set.of(decision.requests.map(request => request.ask.filed_by))
  Row {
    order: at + 1,
    day: decision.on,
    verdict: say(verdict),
    households: if filers.is_empty() {
      say(:office)
    } else {
      locale.list(filers.map(id => words.household(id)))
    },
    requests: words.numbers(decision.requests),
    detail,
  }
}

table tone(verdict: Verdict) -> Literal {
  :approved                                     => "success"
  :returned(_) or :taken_back(_, _)             => "danger"
  :held(_)                                      => "warning"
  :released or :told_apart(_, _) or :revised(_) => "primary"
}

pub view Decisions() at "/decisions" in Layout {
  var taking_back: (Int, Decision)? = none

  live reversals = desk.office.reversals()
  live rows = List.filled_by(
    desk.office.decisions.size,
    at => row_for(at, desk.office.decisions[at], @reversals.get(at)),
  )
  live columns = [
    data_table.column("order", say(:order), cell_class: "wide-only"),
    data_table.column("households", say(:households), cell_class: "card-top"),
    data_table.column("verdict", say(:verdict), filter: true),
    data_table.column("day", say(:day)),
    data_table.column("requests", say(:requests), sortable: false, cell_class: "wrap"),
    data_table.column("detail", say(:detail), cell_class: "wrap"),
    data_table.actions_column(say(:actions), width: 130),
  ]
  live table = data_table.table(@rows, row => "{row.order}", @columns, default_sort: "-order")

  <title>{say(:title)}</title>
  <main class="flow">
    <header><hgroup><h1>{say(:title)}</h1><p>{say(:summary)}</p></hgroup></header>
    <DataTable table={@table} label={say(:title)} empty={say(:empty)}>
      view cell(row, field) {
        decision = desk.office.decisions.get(row.order - 1) else return
        is_taken_back = @reversals.has(row.order - 1)
        match field {
          "households" => <a
            class="row-link"
            href={
              if decision.requests.first() is some(first) {
                "/?request={Int(first.id)}"
              } else {
                "/setup"
              }
            }
          >
            <span class="narrow-only muted">"{say(:order)} {row.order} · "</span>{row.households}
          </a>
          "verdict" => <span class="status {if is_taken_back { "muted" } else { tone(decision.verdict) }}">
            {row.verdict}
          </span>
          "day" => "{locale.date(row.day)}"
          "detail" => if decision.verdict is :revised(revision) {
            for side in sides(revision) { <div class="side">{side}</div> }
          } else if decision.verdict is :taken_back(_, reason) {
            <div class="reason">{reason}</div>
          } else {
            {row.detail}
          }
          "actions" => if decision.verdict is :approved and not is_taken_back {
            <button
              class="small"
              aria-label={say(:take_back_one(row.order))}
              on.click={@taking_back = (row.order - 1, decision)}
            >
              {say(:take_back)}
            </button>
          }
          else => "{@table.cell_text(row, field)}"
        }
      }
    </DataTable>
    if @taking_back is some((at, seen)) {
      <TakeBackDialog at={at} seen={seen} on.close={@taking_back = none}/>
    }
  </main>
}
