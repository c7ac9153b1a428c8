// A column for each month, with the households stacked by band and the poorest at the bottom.
import icons { Icon }
import locale
import messages
import ../rules/account { Month, Turn }
import ../rules/bands { Bands }
import ./tones
import ./words

table Say                         | text: Literal? {
  eligible                        | `eligible`
  in_band(band: Text, count: Int) | `{band}: {count, plural, one {# household} other {# households}}`
}

Say is translated

pub view Chart(months: [Month], turns: [Turn]) {
  tallest = max(months.map(month => month.standings.size).max() else 0, 1)

  <figure>
    <ol class="chart">
      for month in months {
        gains = turns.count(turn => turn.month == month.month and turn.shift() == :gains)
        losses = turns.count(turn => turn.month == month.month and turn.shift() == :loses)
        <li class.has-start={not month.starts.is_empty()}>
          <div class="stack-of-bands">
            for rank in 0..=month.bands.list.size {
              <Slice bands={month.bands} rank={rank} count={month.in_band(rank)} tallest={tallest}/>
            }
          </div>
          <span>{locale.month_name(month.month.month, short: true)}</span>
          <b>{month.eligible()}</b>
          <small class="unit">{say(:eligible)}</small>
          <small class="net">
            if gains > 0 { <span class="success">"+{gains}"</span> }
            if losses > 0 { <span class="danger">"−{losses}"</span> }
          </small>
          for start in month.starts key start {
            label = words.new_bands(start)
            <small class="start" role="img" aria-label={label} data-tip={label}>
              <Icon name={icons.flag}/><span>{locale.date(start, :month_and_day)}</span>
            </small>
          }
        </li>
      }
    </ol>
    <figcaption>
      for bands in Set.of(months.map(month => month.bands)).keys() key bands.from {
        <Legend bands={bands} is_named={months.any(month => month.bands.from is not none)}/>
      }
    </figcaption>
  </figure>
}

view Legend(bands: Bands, is_named: Bool) {
  <div class="legend">
    if is_named {
      <small class="start">
        if bands.from is not none { <Icon name={icons.flag}/> }
        {words.set_name(bands.from)}
      </small>
    }
    for rank in 0..=bands.list.size {
      <span class="badge band {tones.class_at(rank, bands)}">{words.band_at(rank, bands)}</span>
    }
  </div>
}

view Slice(bands: Bands, rank: Size, count: Int, tallest: Int) {
  if count == 0 { return }

  percent = 100.0 * F64(count) / F64(tallest)
  label = say(:in_band(words.band_at(rank, bands), count))

  <div
    class="slice {tones.class_at(rank, bands)}"
    role="img"
    aria-label={label}
    data-tip={label}
    style.height="{percent.round_to(2)}%"
  >
    if percent >= 8.0 { {count} }
  </div>
}
