// The form in which an office enters one set of income bands.
import icons { Icon }
import messages
import time { Date }
import unicode
import widgets/dialog
import widgets/toasts
import ../desk
import ../rules/bands { Band, Bands }
import ../rules/impact { Impact }
import ../rules/person { Income }
import ../rules/roll { Roll }
import ../rules/schedule { BadRevision, Revision }
import ../rules/standing
import ./affected { Affected }
import ./amount { AmountField }
import ./words

table Say                       | text: Literal? {
  name                          | `Name`
  up_to                         | `Up to (R$ per person)`
  eligible                      | `Eligible`
  name_of(row: Int)             | `Name of band {row}`
  limit_of(row: Int)            | `Limit of band {row}`
  eligible_of(row: Int)         | `Band {row} is eligible`
  remove(row: Int)              | `Remove band {row}`
  add                           | `Add a band`
  save                          | `Save bands`
  saved                         | `The bands are saved.`
  same_start                    | `Another set starts on that day.`
  first_stays                   | `The first set has no start, and can’t be removed.`
  out_of_date                   | `The bands or the households have just changed. Have another look.`
  start                         | `Starts on`
  no_start                      | `The set needs a start.`
  cancel                        | `Cancel`
  remove_set                    | `Remove this set…`
  remove_question(start: Date)  | `Remove the set from {start, date, long}?`
  confirm_remove                | `Remove the set`
  no_limit                      | `Every band needs a limit.`
  preview(count: Int, now: Int) | `With these bands, {count, plural, one {# household} other {# households}} would be eligible today, against {now} now.`
}

Say is translated

data Row { key id: Int, name: Text = "", up_to: Income? = none, is_eligible: Bool = false }

type Entered = good(bands: Bands, impact: Impact) | bad(Text)

fn explain(bad: BadRevision) -> Text {
  say(match bad {
    :same_start => :same_start
    :first_set => :first_stays
    :out_of_date => :out_of_date
  })
}

// `saved` is the set that these rows would replace.
fn entered(rows: [Row], from: Date?, saved: Bands?) -> Entered {
  list = rows.filter_map(row => some(Band {
    name: unicode.trim(row.name),
    up_to: try row.up_to,
    is_eligible: row.is_eligible,
  }))

  if list.size < rows.size { return :bad(say(:no_limit)) }
  bands = Bands.of(list, from: from) catch bad { return :bad(words.bad_bands(bad)) }
  revision = Revision { before: saved, after: bands }
  :good(bands, impact.of_revision(desk.office, revision) catch bad { return :bad(explain(bad)) })
}

// Returns false, and says why, if another tab has just changed the set or who it affects.
fn commit(revision: Revision, listed: Impact) -> Bool {
  today = desk.today()
  desk.change(office => impact.save(edit office, revision, listed, today)) catch bad {
    toasts.show(explain(bad), kind: :error)
    return false
  }

  toasts.show(say(:saved), kind: :success)
  true
}

// It edits `model`, or starts a new set from it. `on.close` has the start of the set to open next.
pub view BandForm(model: Bands, is_new: Bool = false, on.close: Date?) {
  var today = desk.today()
  var from = if is_new { none } else { model.from }
  var is_removing = false
  var rows = List.filled_by(model.list.size, id => {
    band = model.list[id]
    Row { id, name: band.name, up_to: band.up_to, is_eligible: band.is_eligible }
  })

  live saved = if is_new { none } else { some(model) }
  live is_dated = is_new or model.from is not none
  live answer = if @is_dated and @from is none {
    Entered.bad(say(:no_start))
  } else {
    entered(@rows, @from, @saved)
  }

  live is_changed = @answer is :good(bands, _) and @saved != bands
  live roll = desk.office.registry.on(@today)

  fn save() {
    :good(bands, listed) = copy @answer else return
    if commit(Revision { before: @saved, after: bands }, listed) { on.close(bands.from) }
  }

  <form on.submit={save()}>
    if @is_dated {
      <label class="start">
        {say(:start)} <input type="date" autofocus={is_new} value={edit @from}/>
      </label>
    }
    <div class="band-row heading" aria-hidden="true">
      <span>{say(:name)}</span><span>{say(:up_to)}</span><span>{say(:eligible)}</span>
    </div>
    for at, row in @rows key row.id {
      <div class="band-row">
        <input aria-label={say(:name_of(at + 1))} value={edit @rows[at].name}/>
        <AmountField aria-label={say(:limit_of(at + 1))} amount={edit @rows[at].up_to}/>
        <input
          aria-label={say(:eligible_of(at + 1))}
          type="checkbox"
          role="switch"
          checked={edit @rows[at].is_eligible}
        />
        <button
          type="button"
          class="ghost icon"
          aria-label={say(:remove(at + 1))}
          on.click={@rows.retain(other => other.id != row.id)}
        >
          <Icon name={icons.trash_2}/>
        </button>
      </div>
    }
    <p role="status" class.danger={@answer is :bad(_)}>
      match @answer {
        :bad(problem) => "{problem}"
        :good(bands, _) => if @is_changed and would_be_in_force(bands, @saved, @today) {
          {say(:preview(eligible(@roll, bands), eligible(@roll, desk.office.bands.on(@today))))}
        }
      }
    </p>
    if @is_changed and not @is_removing and @answer is :good(_, listed) {
      <Affected impact={listed}/>
    }
    <footer>
      <button type="button" on.click={@rows.push(Row { id: (@rows.last()?.id else 0) + 1 })}>
        <Icon name={icons.plus}/>{say(:add)}
      </button>
      if is_new {
        <button type="button" on.click={on.close(model.from)}>{say(:cancel)}</button>
      }
      if @saved?.from is not none {
        <button type="button" on.click={@is_removing = true}>{say(:remove_set)}</button>
      }
      <button class="primary" disabled={not @is_changed}>{say(:save)}</button>
    </footer>
  </form>
  if @is_removing {
    <RemoveDialog set={model} on.close={@is_removing = false}/>
  }
}

view RemoveDialog(set: Bands, on.close) {
  start = set.from else return
  revision = Revision { before: set, after: none }
  listed = impact.of_revision(desk.office, revision) catch _ { return }

  <dialog.AlertDialog aria-labelledby="remove-title" on.close={on.close()}>
    <h2 id="remove-title">{say(:remove_question(start))}</h2>
    <form on.submit={_ = commit(revision, listed)}>
      <Affected impact={listed}/>
      <footer>
        <button type="button" on.click={on.close()}>{say(:cancel)}</button>
        <button class="danger">{say(:confirm_remove)}</button>
      </footer>
    </form>
  </dialog.AlertDialog>
}

fn would_be_in_force(bands: Bands, saved: Bands?, day: Date) -> Bool {
  revised = desk.office.bands.revised(Revision { before: saved, after: bands }) catch _ {
    return false
  }

  revised.on(day) == bands
}

fn eligible(roll: Roll, bands: Bands) -> Int {
  standing.of_all(roll, bands).count((_, it) => it.is_eligible)
}
