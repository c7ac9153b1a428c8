// Small labels that mean the same thing on every screen.
import icons { Icon }
import messages
import time { YearMonth }
import ../rules/review { Stage }
import ../rules/standing { Shift, Standing }
import ./tones
import ./words

table Say                            | text: Literal? {
  ready                              | `Ready`
  blocked                            | `Blocked`
  held                               | `On hold`
  gains                              | `Becomes eligible`
  loses                              | `Loses eligibility`
  changes_band                       | `Changes band`
  stays                              | `Same band`
  in_month(shift: Text, month: Text) | `{shift} in {month}`
}

Say is translated

pub view StageBadge(stage: Stage) {
  match stage {
    :ready => <span class="status success">{say(:ready)}</span>
    :blocked => <span class="status danger">{say(:blocked)}</span>
    :held => <span class="status warning">{say(:held)}</span>
  }
}

pub fn shift_text(shift: Shift) -> Text {
  say(match shift {
    :gains => :gains
    :loses => :loses
    :changes_band => :changes_band
    :stays => :stays
  })
}

pub view ShiftBadge(shift: Shift, month: YearMonth? = none) {
  <span class="badge shift" class.success={shift == :gains} class.danger={shift == :loses}>
    if shift == :gains { <Icon name={icons.circle_plus}/> }
    if shift == :loses { <Icon name={icons.circle_minus}/> }
    if month is some(it) {
      {say(:in_month(shift_text(shift), words.month(it)))}
    } else {
      {shift_text(shift)}
    }
  </span>
}

// The standing is none for a household that has nobody in it.
pub view BandBadge(standing: Standing?) {
  <span class="badge band {tones.class(standing)}">{words.band(standing)}</span>
}
