// Asks why an approval is being taken back, or says why it can't be.
import locale
import messages
import router
import time { Date }
import widgets/dialog
import widgets/toasts
import ../desk
import ../rules/draft
import ../rules/history { Entry }
import ../rules/obstacles { Harm }
import ../rules/office { Decision }
import ./notices
import ./words

table Say                                | text: Literal? {
  title(order: Int)                      | `Take back approval No. {order}`
  effect                                 | `Its changes leave the registry, and its requests go back to the queue.`
  reason                                 | `Why is it being taken back?`
  confirm                                | `Take back the approval`
  cancel                                 | `Cancel`
  approved(change: Text, day: Date)      | `“{change}” is approved for {day, date, long}.`
  misfit(reason: Text)                   | `It would be impossible, because {reason}.`
  namesake(code: Text, household: Text)  | `{code} would still be in {household} with the same name and birthday, so one person might be counted twice.`
  misdirected(name: Text)                | `It would fall on {name}, who would still have that code.`
  first(order: Int, requests: Text)      | `Take back No. {order} ({requests}) first.`
  unattended(household: Text, day: Date) | `From {day, date, long}, the children in {household} would have no responsible person. First approve one, or take back the change that would leave them without.`
}

Say is translated

// `seen` is the approval that was at this position in the log when its button was pressed. The
// dialog stays open if another tab takes it back or replaces it, to say so.
pub view TakeBackDialog(at: Int, seen: Decision, on.close) {
  var reason = ""

  live entries = draft.shown(seen.requests, desk.office.registry.history.without(seen.requests))
  live objections = objections_to(at, seen)

  fn submit() {
    (position, approval, why, today) = (at, copy seen, Text(@reason.trim()), desk.today())
    desk.change(office => office.take_back(position, approval, why, today)) catch refusal {
      toasts.show(words.refusal(refusal), kind: :error)
      return
    }

    router.push("/?request={Int(approval.requests[0].id)}")
  }

  <dialog.AlertDialog class="take-back" aria-labelledby="take-back-title" on.close={on.close()}>
    <h2 id="take-back-title">{say(:title(at + 1))}</h2>
    <form on.submit={submit()}>
      <ul class="list">
        for entry in @entries key entry.requests[0] {
          numbers = words.numbers(seen.requests.filter(request => entry.requests.has(request.id)))
          <li>
            <div>{words.entry(entry)} <small>"{numbers} · {locale.date(entry.date)}"</small></div>
          </li>
        }
      </ul>
      if @objections.is_empty() {
        <label>
          {say(:reason)}
          <textarea rows="2" autofocus value={edit @reason}></textarea>
        </label>
        <p class="muted">{say(:effect)}</p>
      } else {
        <div class="alert danger objections" role="alert">
          for line, objection in @objections key line { <p>{objection}</p> }
        </div>
      }
      <footer>
        <button type="button" on.click={on.close()}>{say(:cancel)}</button>
        <button class="danger" disabled={@reason.is_blank() or not @objections.is_empty()}>
          {say(:confirm)}
        </button>
      </footer>
    </form>
  </dialog.AlertDialog>
}

fn objections_to(at: Int, seen: Decision) -> List<Text> {
  desk.office.check_standing(at, seen) catch refusal { return [words.refusal(refusal)] }
  harms = desk.office.harms_without(at)
  if harms.is_empty() { return [] }
  [words.refusal(:relied_on)] + harms.map(harm => explain(harm))
}

fn explain(harm: Harm) -> Text {
  (entry, outcome): (Entry, Say) = match harm {
    :fault(:unattended(home, since)) => return say(:unattended(words.household(home), since))
    :fault(:too_early(_)) => panic("the entries that remain are still in order")
    :fault(:misfit(entry, why)) => (copy entry, :misfit(notices.reason(why)))
    :namesake(entry, other) => (copy entry, :namesake(Text(other.id), words.household(other.home)))
    :misdirected(entry, onto) => (copy entry, :misdirected(onto.name))
  }

  var sentences: List<Say> = [:approved(words.entry(entry), entry.date), outcome]
  for at, decision in desk.office.decisions {
    if entry.comes_from(decision.requests) and desk.office.stands(at) {
      sentences.push(:first(at + 1, words.numbers(decision.requests)))
    }
  }

  sentences.map(sentence => say(sentence)).join(" ")
}
