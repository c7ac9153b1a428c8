// Every decision that has been made, newest first.
import fields
import locale
import messages
import time { Date }
import extra/data_table { DataTable }
import ../desk
import ../rules/office { Decision, Verdict }
import ./layout { Layout }
import ./words

table Say                           | text: Literal? {
  title                             | `Decisions`
  summary                           | `Everything that has been approved, returned, held or confirmed, newest first.`
  empty                             | `Nothing has been decided yet.`
  order                             | `No.`
  day                               | `Decided`
  verdict                           | `Decision`
  households                        | `Filed by`
  requests                          | `Requests`
  detail                            | `Reason or documents`
  approved                          | `Approved`
  returned                          | `Returned`
  held                              | `Put on hold`
  released                          | `Documents received`
  told_apart                        | `Different people`
  namesakes(one: Text, other: Text) | `{one} and {other} have the same name and birthday.`
}

Say is translated

data Row { order: Int, day: Date, verdict: Text, households: Text, requests: Text, detail: Text }
Row is fields.Fields

fn row_for(at: Int, decision: Decision) -> Row {
  (verdict, detail): (Say, Text) = match decision.verdict {
    :approved => (:approved, "")
    :returned(reason) => (:returned, reason)
    :held(documents) => (:held, locale.list(documents.map(it => words.document(it))))
    :released => (:released, "")
    :told_apart(one, other) => (:told_apart, say(:namesakes(Text(one), Text(other))))
  }

  filers = Set.of(decision.requests.map(request => request.ask.filed_by))
  Row {
    order: at + 1,
    day: decision.on,
    verdict: say(verdict),
    households: locale.list(filers.map(id => words.household(id))),
    requests: decision.requests.map(request => words.number(request.id)).join(" "),
    detail,
  }
}

table tone(verdict: Verdict) -> Literal {
  :approved                      => "success"
  :returned(_)                   => "danger"
  :held(_)                       => "warning"
  :released or :told_apart(_, _) => "primary"
}

pub view Decisions() at "/decisions" in Layout {
  live rows =
    List.filled_by(desk.office.decisions.size, at => row_for(at, desk.office.decisions[at]))
  live columns = [
    data_table.column("order", say(:order), cell_class: "wide-only"),
    data_table.column("households", say(:households), cell_class: "card-top"),
    data_table.column("verdict", say(:verdict), filter: true),
    data_table.column("day", say(:day)),
    data_table.column("requests", say(:requests), sortable: false, cell_class: "wrap"),
    data_table.column("detail", say(:detail), cell_class: "wrap"),
  ]
  live table = data_table.table(@rows, row => "{row.order}", @columns, default_sort: "-order")

  <title>{say(:title)}</title>
  <main class="flow">
    <header><hgroup><h1>{say(:title)}</h1><p>{say(:summary)}</p></hgroup></header>
    <DataTable table={@table} label={say(:title)} empty={say(:empty)}>
      view cell(row, field) {
        decision = desk.office.decisions.get(row.order - 1) else return
        match field {
          "households" => <a class="row-link" href="/?request={Int(decision.requests[0].id)}">
            {row.households}
          </a>
          "verdict" => <span class="status {tone(decision.verdict)}">{row.verdict}</span>
          "day" => "{locale.date(row.day)}"
          else => "{@table.cell_text(row, field)}"
        }
      }
    </DataTable>
  </main>
}
