// The form in which an office sets its own income bands.
import icons { Icon }
import messages
import widgets/toasts
import ../desk
import ../rules/bands { Band, Bands }
import ../rules/person { Income }
import ../rules/roll { Roll }
import ../rules/standing
import ./amount { AmountField }
import ./words

table Say                       | text: Literal? {
  name                          | `Name`
  up_to                         | `Up to (R$ per person)`
  eligible                      | `Eligible`
  name_of(row: Int)             | `Name of band {row}`
  limit_of(row: Int)            | `Limit of band {row}`
  eligible_of(row: Int)         | `Band {row} is eligible`
  remove(row: Int)              | `Remove band {row}`
  add                           | `Add a band`
  save                          | `Save bands`
  saved                         | `The bands are saved.`
  no_limit                      | `Every band needs a limit.`
  preview(count: Int, now: Int) | `With these bands, {count, plural, one {# household} other {# households}} would be eligible today, against {now} now.`
}

Say is translated

data Row { key id: Int, name: Text = "", up_to: Income? = none, is_eligible: Bool = false }

type Entered = good(Bands) | bad(Text)

fn entered(rows: [Row]) -> Entered {
  list = rows.filter_map(row => some(Band {
    name: row.name.trim(),
    up_to: try row.up_to,
    is_eligible: row.is_eligible,
  }))

  if list.size < rows.size { return :bad(say(:no_limit)) }
  :good(Bands.of(list) catch bad { return :bad(words.bad_bands(bad)) })
}

pub view BandForm(saved: Bands) {
  var today = desk.today()
  var rows = List.filled_by(saved.list.size, id => {
    band = saved.list[id]
    Row { id, name: band.name, up_to: band.up_to, is_eligible: band.is_eligible }
  })

  live answer = entered(@rows)
  live is_changed = @answer != :good(saved)
  live roll = desk.office.registry.on(@today)

  fn save() {
    :good(bands) = copy @answer else return
    day = desk.today()
    desk.change(office => office.revise_bands(office.bands.revision_for(bands), day)) catch _ {
      return
    }

    toasts.show(say(:saved), kind: :success)
  }

  <form on.submit={save()}>
    <div class="band-row heading" aria-hidden="true">
      <span>{say(:name)}</span><span>{say(:up_to)}</span><span>{say(:eligible)}</span>
    </div>
    for at, row in @rows key row.id {
      <div class="band-row">
        <input aria-label={say(:name_of(at + 1))} value={edit @rows[at].name}/>
        <AmountField aria-label={say(:limit_of(at + 1))} amount={edit @rows[at].up_to}/>
        <input
          aria-label={say(:eligible_of(at + 1))}
          type="checkbox"
          role="switch"
          checked={edit @rows[at].is_eligible}
        />
        <button
          type="button"
          class="ghost icon"
          aria-label={say(:remove(at + 1))}
          on.click={@rows.retain(other => other.id != row.id)}
        >
          <Icon name={icons.trash_2}/>
        </button>
      </div>
    }
    <p role="status" class.danger={@answer is :bad(_)}>
      match @answer {
        :bad(problem) => "{problem}"
        :good(bands) => if @is_changed {
          {say(:preview(eligible(@roll, bands), eligible(@roll, saved)))}
        }
      }
    </p>
    <footer>
      <button type="button" on.click={@rows.push(Row { id: (@rows.last()?.id else 0) + 1 })}>
        <Icon name={icons.plus}/>{say(:add)}
      </button>
      <button class="primary" disabled={not @is_changed or @answer is :bad(_)}>{say(:save)}</button>
    </footer>
  </form>
}

fn eligible(roll: Roll, bands: Bands) -> Int {
  standing.of_all(roll, bands).count((_, it) => it.is_eligible)
}
