// Every household as it stands on a chosen day, going by approved requests alone.
import fields
import icons { Icon }
import messages
import router
import time { Date }
import extra/data_table { DataTable }
import ../desk
import ../files/save
import ../rules/person { HouseholdId, Reais }
import ../rules/roll { Roll }
import ../rules/standing { Standing }
import ./badges { BandBadge }
import ./household { HouseholdSheet }
import ./layout { Layout }
import ./words

table Say     | text: Literal? {
  title       | `Households`
  summary(households: Int, eligible: Int, day: Date) | `{eligible} of {households, plural, one {# household} other {# households}} eligible on {day, date, long}. Requests in the queue aren’t counted.`
  day         | `On`
  download    | `Download`
  name        | `Household`
  responsible | `Responsible person`
  size        | `People`
  total       | `Income`
  per_person  | `Per person`
  band        | `Band`
  eligible    | `Eligible`
  yes         | `Yes`
  no          | `No`
}

Say is translated

data Row {
  code: Text,
  name: Text,
  responsible: Text,
  size: Int,
  total: Reais,
  per_person: Reais,
  band: Text,
  eligible: Text,
}

Row is fields.Fields

fn rows_for(roll: Roll, standings: Map<HouseholdId, Standing>) -> List<Row> {
  standings.map((id, it) => Row {
    code: Text(id),
    name: desk.office.households.get(id) else "",
    responsible: roll.responsible.get(id)
        .map(person => roll.people.get(person)?.name else Text(person))
      else "",
    size: it.size,
    total: it.total,
    per_person: it.per_person,
    band: words.band(it),
    eligible: say(if it.is_eligible { :yes } else { :no }),
  })
}

// Until a day is chosen, it's today, or the day of the last approved change if that's later.
pub view Households(household: Text? = none) at "/households" in Layout {
  var today = desk.today()
  var chosen: Date? = none

  live opened = desk.office.registry.history.opened
  live latest = desk.office.registry.history.entries.last()?.date else @opened
  live day = max(@chosen else max(@today, @latest), @opened)
  live roll = desk.office.registry.on(@day)
  live standings = standing.of_all(@roll, desk.office.bands.on(@day))
  live rows = rows_for(@roll, @standings)
  live columns = [
    data_table.column("name", say(:name), cell_class: "card-top", also_shows: ["code"]),
    data_table.column("responsible", say(:responsible)),
    data_table.column("size", say(:size)),
    data_table.column("total", say(:total)),
    data_table.column("per_person", say(:per_person)),
    data_table.column("band", say(:band), sortable: false, filter: true),
    data_table.column("eligible", say(:eligible), filter: true),
  ]
  live table = data_table.table(@rows, row => row.code, @columns, default_sort: "name")

  <title>{say(:title)}</title>
  <main class="flow">
    <header>
      <hgroup>
        <h1>{say(:title)}</h1>
        <p>{say(:summary(@rows.size, @rows.count(row => row.eligible == say(:yes)), @day))}</p>
      </hgroup>
      <div class="row">
        <input
          type="date"
          aria-label={say(:day)}
          value={@chosen else @day}
          on.change={@chosen = value}
        />
        <button
          on.click={desk.download(
            "households-{@day}.csv",
            save.families(desk.office, @day, desk.file_style()),
          )}
        >
          <Icon name={icons.download}/>{say(:download)}
        </button>
      </div>
    </header>
    <DataTable table={@table} label={say(:title)}>
      view cell(row, field) {
        match field {
          "name" => <a class="row-link" href="/households?household={row.code}">
            {row.name} " " <small class="muted">{row.code}</small>
          </a>
          "total" => "{words.money(row.total)}"
          "per_person" => <strong>{words.money(row.per_person)}</strong>
          "band" => <BandBadge standing={@standings.get(HouseholdId(row.code))}/>
          else => "{@table.cell_text(row, field)}"
        }
      }
    </DataTable>
    if household is some(code) {
      <HouseholdSheet id={HouseholdId(code)} day={@day} on.close={router.return_to("/households")}/>
    }
  </main>
}
