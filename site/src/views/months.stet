// The month-by-month account of eligibility, a year at a time.
import fields
import icons { Icon }
import locale
import messages
import router
import time
import extra/data_table { DataTable }
import widgets/tabs
import ../desk
import ../rules/account { Month, Turn }
import ../rules/person { HouseholdId }
import ./badges { BandBadge, ShiftBadge }
import ./chart { Chart }
import ./layout { Layout }
import ./tones
import ./words

table Say     | text: Literal? {
  title       | `Month by month`
  summary     | `Each month is judged on its last day, from approved requests alone.`
  earlier     | `Previous year`
  later       | `Next year`
  download    | `Download`
  changes     | `What changed`
  grid        | `Every household`
  no_changes  | `No household changed band in this year.`
  month       | `Month`
  code        | `Code`
  household   | `Household`
  outcome     | `Outcome`
  band_before | `Band before`
  band_after  | `Band after`
  before      | `Per person before`
  after       | `Per person after`
  why         | `Why`
}

Say is translated

type Part = changes | grid

// Until a year is chosen, it's that of the last approved change, or of the set in force today if
// that started later.
pub view Months(year: time.Year? = none) at "/months" in Layout {
  var part = Part.changes
  var today = desk.today()

  live first_year = desk.office.registry.history.opened.year
  live last_year = desk.office.registry.history.entries.last()?.date.year else @first_year
  live bands_year = desk.office.bands.on(@today).from?.year else @first_year
  live shown = max(@first_year, year else max(@last_year, @bands_year))
  live months = account.months(desk.office.registry, desk.office.bands, @shown)
  live all_turns = account.turns(desk.office.registry, desk.office.bands)
  live turns = @all_turns.filter(turn => turn.month.year == @shown)

  <title>{say(:title)}</title>
  <main class="flow">
    <header>
      <hgroup><h1>{say(:title)}</h1><p>{say(:summary)}</p></hgroup>
      <div class="row">
        <button
          class="ghost icon"
          aria-label={say(:earlier)}
          disabled={@shown == @first_year}
          on.click={router.push("/months?year={@shown - 1}")}
        >
          <Icon name={icons.chevron_left}/>
        </button>
        <strong class="year">"{@shown}"</strong>
        <button
          class="ghost icon"
          aria-label={say(:later)}
          disabled={@shown == 9999}
          on.click={router.push("/months?year={@shown + 1}")}
        >
          <Icon name={icons.chevron_right}/>
        </button>
        <button on.click={download(@all_turns)}>
          <Icon name={icons.download}/>{say(:download)}
        </button>
      </div>
    </header>
    <Chart months={@months} turns={@turns}/>
    <tabs.Tabs
      id="parts"
      aria-label={say(:title)}
      items={Part.all}
      selected={@part}
      on.select={@part = value}
    >
      view label(tab) {
        {say(if tab == :changes { :changes } else { :grid })}
      }
    </tabs.Tabs>
    <tabs.Panel id="parts">
      match @part {
        :changes => <Changes turns={@turns}/>
        :grid => <Grid months={@months}/>
      }
    </tabs.Panel>
  </main>
}

view Changes(turns: [Turn]) {
  if turns.is_empty() { <p class="empty">{say(:no_changes)}</p> }
  for month in Set.of(turns.map(turn => turn.month)).keys().reversed() key month {
    <div class="chapter">
      <h2>{words.month(month)}</h2>
      <ul>
        for turn in turns.filter(it => it.month == month) key turn.household {
          <Change turn={turn}/>
        }
      </ul>
    </div>
  }
}

view Change(turn: Turn) {
  <li class="turn">
    <div class="who">
      <a href="/households?household={Text(turn.household)}">{words.household(turn.household)}</a>
      <ShiftBadge shift={turn.shift()}/>
    </div>
    <div class="bands">
      <BandBadge standing={turn.before}/>"→"<BandBadge standing={turn.after}/>
      <span class="number">{figures(turn)}</span>
    </div>
    <small>{why(turn)}</small>
  </li>
}

fn figures(turn: Turn) -> Text {
  [turn.before, turn.after].filter_map(it => it?.per_person).map(it => words.money(it)).join(" → ")
}

fn why(turn: Turn) -> Text {
  var reasons = turn.causes.map(entry => words.entry(entry))
  if turn.new_bands is some(start) { reasons.push(words.new_bands(start)) }
  reasons.map(reason => "{reason}.").join(" ")
}

data Row { code: Text, name: Text }
Row is fields.Fields

view Grid(months: [Month]) {
  live rows = desk.office.households
    .filter((id, _) => months.any(month => month.standings.has(id)))
    .map((id, _) => Row { code: Text(id), name: words.household(id) })
  live columns = [data_table.column("name", say(:household), also_shows: ["code"])] + months.map(
    it => data_table.column(
      "{it.month}",
      locale.month_name(it.month.month, short: true),
      numeric: true,
      cell_class: "month-cell",
      has_data: false,
    )
  )
  live table = data_table.table(@rows, row => row.code, @columns, default_sort: "name")

  <DataTable table={@table} label={say(:grid)} cards={false} class="pin-first">
    view cell(row, field) {
      if months.find_where(it => "{it.month}" == field) is some(at) {
        standing = months[at].standings.get(HouseholdId(row.code))
        <span class="cell {tones.class(standing)}" data-tip={words.band(standing)}>
          {standing.map(it => locale.number(it.per_person, decimals: 2)) else "—"}
        </span>
      } else {
        {row.name}
      }
    }
  </DataTable>
}

// The file has every year.
fn download(turns: [Turn]) {
  style = desk.file_style()
  headings = [
    Say.month,
    :code,
    :household,
    :outcome,
    :band_before,
    :band_after,
    :before,
    :after,
    :why,
  ]
  var rows: List<List<Text>> = [headings.map(heading => say(heading))]
  for turn in turns {
    rows.push([
      "{turn.month}",
      Text(turn.household),
      words.household(turn.household),
      badges.shift_text(turn.shift()),
      words.band(turn.before),
      words.band(turn.after),
      turn.before.map(it => style.amount(it.per_person)) else "",
      turn.after.map(it => style.amount(it.per_person)) else "",
      why(turn),
    ])
  }

  desk.download("eligibility.csv", style.write(rows))
}
