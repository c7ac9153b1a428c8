// The form that files a request, or corrects one that's still open.
import messages
import router
import unicode
import widgets/dialog
import ../desk
import ../rules/history { RequestId }
import ../rules/office { Office, Refusal }
import ../rules/person { HouseholdId, PersonId }
import ../rules/request { Kind, Request }
import ../rules/slip { BadSlip, Slip }
import ./amount { AmountField }
import ./picker { Choice, HouseholdPicker }
import ./words

table Say                     | text: Literal? {
  new_title                   | `New request`
  correct_title(number: Text) | `Correct request {number}`
  kind                        | `What happened`
  date                        | `Date`
  household                   | `Filed by`
  going_to                    | `Going to`
  coming_from                 | `Coming from`
  person                      | `Person`
  code                        | `Person’s code`
  name                        | `Name`
  born                        | `Date of birth`
  income                      | `Monthly income (R$)`
  note                        | `Note`
  choose                      | `Choose…`
  file                        | `File request`
  save                        | `Save correction`
  cancel                      | `Cancel`
  blank(field: Text)          | `“{field}” still needs an answer.`
}

Say is translated

data Opened { slip: Slip, correcting: Request? = none }

var opened: Opened? = none

pub fn start(slip: Slip) { @opened = Opened { slip } }

pub fn correct(request: Request) {
  @opened = Opened { slip: Slip.of(request.ask), correcting: request }
}

pub view Filing() {
  if @opened is some(it) {
    <dialog.AlertDialog aria-labelledby="filing-title" class="filing" on.close={@opened = none}>
      <h2 id="filing-title">
        {say(
          if it.correcting is some(request) {
            :correct_title(words.number(request.id))
          } else {
            :new_title
          }
        )}
      </h2>
      <Form first={it.slip} correcting={it.correcting}/>
    </dialog.AlertDialog>
  }
}

view Form(first: Slip, correcting: Request?) {
  var slip = first
  var filer = picker.choice_for(first.household)
  var other = picker.choice_for(first.other_household)
  var code = if first.kind.enters() { first.person } else { desk.names.unused_code() }
  var problem = ""

  live source = if @slip.kind == :move_in { @other } else { @filer }
  live people = if @source is some(home) {
    @slip.candidates(
      HouseholdId(home.code),
      desk.office,
      desk.names,
      keeping: if home.code == first.source() { first.person } else { "" },
    )
  } else {
    Map<PersonId, Text>()
  }

  // The person may have been picked from another household, or for another date.
  live picked = if @people.has(PersonId(@slip.person)) { copy @slip.person } else { "" }

  fn submit() {
    filled = Slip {
      ..@slip,
      person: if @slip.kind.enters() { Text(unicode.trim(@code)) } else { copy @picked },
    }

    (own, theirs, seen) = (copy @filer, copy @other, copy correcting)
    id = desk.change(office => save(edit office, filled, own, theirs, seen)) catch error {
      @problem = match error {
        BadSlip(bad) => explain(bad, filled.kind)
        Refusal(refusal) => words.refusal(refusal)
      }

      return
    }

    @opened = none
    router.push("/?request={Int(id)}")
  }

  <form on.submit={submit()} on.input={@problem = ""}>
    <label>
      {say(:kind)}
      <select value={edit @slip.kind}>
        for kind in Kind.all { <option value={kind.name}>{words.kind(kind)}</option> }
      </select>
    </label>
    <label>{say(:date)} <input type="date" value={edit @slip.date}/></label>
    <HouseholdPicker
      title={say(:household)}
      chosen={@filer}
      allows_new={@slip.kind is :move_in | :newcomer}
      on.change={@filer = value}
    />
    if @slip.kind.is_move() {
      <HouseholdPicker
        title={other_label(@slip.kind)}
        chosen={@other}
        allows_new={@slip.kind == :move_out}
        on.change={@other = value}
      />
    }
    if @slip.kind.enters() {
      <label>{say(:code)} <input value={edit @code}/></label>
      <label>{say(:name)} <input value={edit @slip.name}/></label>
    } else {
      <label>
        {say(:person)}
        <select value={@picked} on.change={@slip.person = value}>
          <option value="">{say(:choose)}</option>
          for id, name in @people {
            <option value={Text(id)}>{name}</option>
          }
        </select>
      </label>
    }
    if @slip.kind == :newcomer {
      <label>{say(:born)} <input type="date" value={edit @slip.born}/></label>
    }
    if @slip.kind is :income | :newcomer {
      <label>{say(:income)} <AmountField amount={edit @slip.income}/></label>
    }
    <label class="whole">{say(:note)} <input value={edit @slip.note}/></label>
    if not @problem.is_empty() { <p class="alert danger whole" role="alert">{@problem}</p> }
    <footer class="whole">
      <button type="button" on.click={@opened = none}>{say(:cancel)}</button>
      <button class="primary">
        {say(if correcting is none { :file } else { :save })}
      </button>
    </footer>
  </form>
}

fn save(
  edit office: Office,
  slip: Slip,
  filer: Choice?,
  other: Choice?,
  seen: Request?,
) -> RequestId {
  household = code_of(edit office, filer)
  other_household = if slip.kind.is_move() { code_of(edit office, other) } else { "" }
  ask = Slip { ..slip, household, other_household }.ask()
  request = seen else return office.file(ask)
  office.correct(request, ask)
  request.id
}

// A new household is only added along with a request that names it.
fn code_of(edit office: Office, choice: Choice?) -> Text {
  chosen = choice else return ""
  if chosen.code.is_empty() { Text(office.add_household(chosen.name)) } else { chosen.code }
}

fn other_label(kind: Kind) -> Text {
  say(if kind == :move_in { :coming_from } else { :going_to })
}

fn explain(bad: BadSlip, kind: Kind) -> Text {
  :blank(field) = bad else return words.same_household()
  say(:blank(match field {
    :date => say(:date)
    :household => say(:household)
    :other_household => other_label(kind)
    :person => say(if kind.enters() { :code } else { :person })
    :income => say(:income)
    :name => say(:name)
    :born => say(:born)
  }))
}
