// Each household's income per person before and after a bundle, drawn across the bands.
import messages
import ../rules/bands { Bands }
import ../rules/person { Reais }
import ../rules/review { Effect, Swing }
import ../rules/standing { Standing }
import ./badges { ShiftBadge }
import ./tones
import ./words

table Say                            | text: Literal? {
  up_to(limit: Text)                 | `up to {limit}`
  journey(before: Text, after: Text) | `From {before} to {after}`
}

Say is translated

// How far along the ruler an income is, in percent. Every band gets the same width, so that the
// narrow ones where eligibility is decided stay legible. The last stretch has no end, so incomes
// there only approach its edge.
fn position(income: Reais, bands: Bands) -> F64 {
  rank = bands.rank(income)
  floor = if rank == 0 { 0.0 } else { F64(bands.list[rank - 1].up_to.units) }
  amount = F64(income.units)
  within = if bands.list.get(rank) is some(band) {
    (amount - floor) / max(F64(band.up_to.units) - floor, 1.0)
  } else {
    1.0 - floor / amount
  }

  100.0 * (F64(rank) + within) / F64(bands.list.size + 1)
}

fn figure(standing: Standing?) -> Text {
  if standing is none { words.band(none) } else { words.per_person(standing) }
}

pub view Ruler(effects: [Effect], swings: [Swing], bands: Bands) {
  <div class="ruler">
    <div class="scale" aria-hidden="true">
      for rank in 0..=bands.list.size {
        <div>
          <strong>{words.band_at(rank, bands)}</strong>
          if bands.list.get(rank) is some(band) {
            <small>{say(:up_to(words.money(band.up_to)))}</small>
          }
        </div>
      }
    </div>
    for effect in effects {
      <div class="effect">
        <header>
          <strong>{words.household(effect.household)}</strong>
          <ShiftBadge shift={effect.shift()}/>
          <p class="figures">
            "{figure(effect.before)} → " <b>{figure(effect.after)}</b>
          </p>
          for swing in swings.filter(it => it.household == effect.household) key swing.shift {
            if swing.month is not none { <ShiftBadge shift={swing.shift} month={swing.month}/> }
          }
        </header>
        <Track before={effect.before} after={effect.after} bands={bands}/>
      </div>
    }
  </div>
}

view Track(before: Standing?, after: Standing?, bands: Bands) {
  from = before.map(it => position(it.per_person, bands))
  to = after.map(it => position(it.per_person, bands))

  <div class="track" role="img" aria-label={say(:journey(words.band(before), words.band(after)))}>
    for rank in 0..=bands.list.size { <span class="zone {tones.class_at(rank, bands)}"></span> }
    if from is some(start) and to is some(end) {
      <span
        class="path"
        style.left="{min(start, end)}%"
        style.width="{(end - start).abs()}%"
      ></span>
    }
    if from is some(start) {
      <span class="mark before" style.left="{start.round_to(1)}%"></span>
    }
    if to is some(end) {
      <span class="mark after" style.left="{end.round_to(1)}%"></span>
    }
  </div>
}
