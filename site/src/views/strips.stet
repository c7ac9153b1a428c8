// Each household's band month by month, as it stands and as it would be with the bundle.
import messages
import ../desk
import ../rules/review { Review }
import ../rules/standing { Standing }
import ./tones
import ./words

table Say | text: Literal? {
  before  | `Before`
  after   | `After`
}

Say is translated

pub view Strips(review: Review) {
  months = review.months(desk.office.bands)
    .map(month => (month, review.effects_in(month, desk.office.bands)))

  <div class="strips" tabindex="0">
    for at, effect in review.effects {
      <div class="strip">
        <div class="labels">
          <strong>{words.household(effect.household)}</strong>
          <small>{say(:before)}</small>
          <small>{say(:after)}</small>
        </div>
        for (month, effects) in months key month {
          then = effects[at]
          <div class="month" class.differs={then.before != then.after}>
            <small>{words.month(month)}</small>
            <Cell standing={then.before} side={say(:before)}/>
            <Cell standing={then.after} side={say(:after)}/>
          </div>
        }
      </div>
    }
  </div>
}

view Cell(standing: Standing?, side: Str) {
  <span class="cell {tones.class(standing)}" data-tip="{side}: {words.band(standing)}">
    {words.per_person(standing)}
  </span>
}
