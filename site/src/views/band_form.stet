// The form in which an office sets its own income bands.
import icons { Icon }
import messages
import widgets/toasts
import ../desk
import ../rules/bands { Band, Bands }
import ../rules/impact { Impact }
import ../rules/person { Income }
import ../rules/roll { Roll }
import ../rules/schedule { BadRevision, Revision }
import ../rules/standing
import ./affected { Affected }
import ./amount { AmountField }
import ./words

table Say                       | text: Literal? {
  name                          | `Name`
  up_to                         | `Up to (R$ per person)`
  eligible                      | `Eligible`
  name_of(row: Int)             | `Name of band {row}`
  limit_of(row: Int)            | `Limit of band {row}`
  eligible_of(row: Int)         | `Band {row} is eligible`
  remove(row: Int)              | `Remove band {row}`
  add                           | `Add a band`
  save                          | `Save bands`
  saved                         | `The bands are saved.`
  same_start                    | `Another set starts on that day.`
  first_stays                   | `The first set has no start, and can’t be removed.`
  out_of_date                   | `The bands or the households have just changed. Have another look.`
  no_limit                      | `Every band needs a limit.`
  preview(count: Int, now: Int) | `With these bands, {count, plural, one {# household} other {# households}} would be eligible today, against {now} now.`
}

Say is translated

data Row { key id: Int, name: Text = "", up_to: Income? = none, is_eligible: Bool = false }

type Entered = good(bands: Bands, impact: Impact) | bad(Text)

fn explain(bad: BadRevision) -> Text {
  say(match bad {
    :same_start => :same_start
    :first_set => :first_stays
    :out_of_date => :out_of_date
  })
}

fn entered(rows: [Row], saved: Bands) -> Entered {
  list = rows.filter_map(row => some(Band {
    name: row.name.trim(),
    up_to: try row.up_to,
    is_eligible: row.is_eligible,
  }))

  if list.size < rows.size { return :bad(say(:no_limit)) }
  bands = Bands.of(list) catch bad { return :bad(words.bad_bands(bad)) }
  revision = Revision { before: saved, after: bands }
  :good(bands, impact.of_revision(desk.office, revision) catch bad { return :bad(explain(bad)) })
}

// Returns false, and says why, if another tab has just overtaken it.
fn commit(revision: Revision, listed: Impact) -> Bool {
  today = desk.today()
  desk.change(office => impact.save(edit office, revision, listed, today)) catch bad {
    toasts.show(explain(bad), kind: :error)
    return false
  }

  toasts.show(say(:saved), kind: :success)
  true
}

pub view BandForm(saved: Bands) {
  var today = desk.today()
  var rows = List.filled_by(saved.list.size, id => {
    band = saved.list[id]
    Row { id, name: band.name, up_to: band.up_to, is_eligible: band.is_eligible }
  })

  live answer = entered(@rows, saved)
  live is_changed = @answer is :good(bands, _) and bands != saved
  live roll = desk.office.registry.on(@today)

  fn save() {
    :good(bands, listed) = copy @answer else return
    _ = commit(Revision { before: saved, after: bands }, listed)
  }

  <form on.submit={save()}>
    <div class="band-row heading" aria-hidden="true">
      <span>{say(:name)}</span><span>{say(:up_to)}</span><span>{say(:eligible)}</span>
    </div>
    for at, row in @rows key row.id {
      <div class="band-row">
        <input aria-label={say(:name_of(at + 1))} value={edit @rows[at].name}/>
        <AmountField aria-label={say(:limit_of(at + 1))} amount={edit @rows[at].up_to}/>
        <input
          aria-label={say(:eligible_of(at + 1))}
          type="checkbox"
          role="switch"
          checked={edit @rows[at].is_eligible}
        />
        <button
          type="button"
          class="ghost icon"
          aria-label={say(:remove(at + 1))}
          on.click={@rows.retain(other => other.id != row.id)}
        >
          <Icon name={icons.trash_2}/>
        </button>
      </div>
    }
    <p role="status" class.danger={@answer is :bad(_)}>
      match @answer {
        :bad(problem) => "{problem}"
        :good(bands, _) => if @is_changed {
          {say(:preview(eligible(@roll, bands), eligible(@roll, saved)))}
        }
      }
    </p>
    if @is_changed and @answer is :good(_, listed) { <Affected impact={listed}/> }
    <footer>
      <button type="button" on.click={@rows.push(Row { id: (@rows.last()?.id else 0) + 1 })}>
        <Icon name={icons.plus}/>{say(:add)}
      </button>
      <button class="primary" disabled={not @is_changed}>{say(:save)}</button>
    </footer>
  </form>
}

fn eligible(roll: Roll, bands: Bands) -> Int {
  standing.of_all(roll, bands).count((_, it) => it.is_eligible)
}
