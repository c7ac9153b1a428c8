// The buttons that approve, return or hold a bundle, and the questions that they ask.
import icons { Icon }
import messages
import router
import widgets/dialog
import widgets/toasts
import ../desk
import ../rules/office { Document, Office, Refusal }
import ../rules/person { PersonId }
import ../rules/request { Kind, Request }
import ../rules/review { Review }
import ./words

table Say                     | text: Literal? {
  approve(count: Int)         | `{count, plural, one {Approve} other {Approve all #}}`
  send_back                   | `Return`
  hold                        | `Hold for documents`
  release                     | `Documents received`
  pending                     | `Nothing changes until you approve.`
  blocked                     | `Mend what’s in red before approving.`
  held                        | `This can’t be approved while it’s on hold.`
  send_back_title(count: Int) | `{count, plural, one {Return this request} other {Return these # requests}}`
  reason                      | `What should the family be told?`
  confirm_send_back           | `Return to the family`
  hold_title                  | `Which documents are needed?`
  confirm_hold                | `Put on hold`
  cancel                      | `Cancel`
}

Say is translated

// Afterward the address names `stay_on`, so the screen shows what became of that request. It never
// moves on by itself, or a double click could approve a bundle that nobody had read.
fn decide(stay_on: Request, make: pure fn(edit Office) fails Refusal) {
  router.replace("/?request={Int(stay_on.id)}")
  desk.change(make) catch refusal { toasts.show(words.refusal(refusal), kind: :error) }
}

pub fn tell_apart(request: Request, other: PersonId) {
  (seen, code, today) = (copy request, copy other, desk.today())
  decide(seen, office => office.tell_apart(seen, code, today))
}

pub view Buttons(review: Review) {
  // Each has the requests that were on the screen when its question was asked.
  var returning: List<Request>? = none
  var holding: List<Request>? = none

  fn approve() {
    (requests, today) = (copy review.requests, desk.today())
    decide(requests[0], office => office.approve(requests, today))
  }

  fn release() {
    (requests, today) = (copy review.requests, desk.today())
    decide(requests[0], office => office.release(requests, today))
  }

  <footer class="decide">
    <small>
      match review.stage {
        :ready => "{say(:pending)}"
        :blocked => "{say(:blocked)}"
        :held => "{say(:held)}"
      }
    </small>
    <button on.click={@returning = review.requests}>
      <Icon name={icons.corner_up_left}/>{say(:send_back)}
    </button>
    if review.stage == :held {
      <button on.click={release()}><Icon name={icons.file_check}/>{say(:release)}</button>
    } else {
      <button on.click={@holding = review.requests}>
        <Icon name={icons.file_clock}/>{say(:hold)}
      </button>
    }
    <button class="primary" disabled={review.stage != :ready} on.click={approve()}>
      <Icon name={icons.check}/>{say(:approve(review.requests.size))}
    </button>
  </footer>
  if @returning is some(requests) {
    <ReturnDialog requests={requests} stay_on={requests[0]} on.close={@returning = none}/>
  }
  if @holding is some(requests) {
    <HoldDialog requests={requests} on.close={@holding = none}/>
  }
}

pub view ReturnDialog(requests: List<Request>, stay_on: Request, on.close) {
  var reason = ""

  fn submit() {
    (chosen, why, today) = (copy requests, Text(@reason.trim()), desk.today())
    decide(stay_on, office => office.send_back(chosen, why, today))
    on.close()
  }

  <dialog.AlertDialog aria-labelledby="return-title" on.close={on.close()}>
    <h2 id="return-title">{say(:send_back_title(requests.size))}</h2>
    <form on.submit={submit()}>
      <label>{say(:reason)} <textarea rows="3" autofocus value={edit @reason}></textarea></label>
      <footer>
        <button type="button" on.click={on.close()}>{say(:cancel)}</button>
        <button class="primary" disabled={@reason.is_blank()}>{say(:confirm_send_back)}</button>
      </footer>
    </form>
  </dialog.AlertDialog>
}

view HoldDialog(requests: List<Request>, on.close) {
  var ticked = Set.of(requests.map(request => usual_document(request.ask.kind())))

  fn submit() {
    (chosen, today) = (copy requests, desk.today())
    documents = Document.all.filter(document => @ticked.has(document))
    decide(chosen[0], office => office.hold(chosen, documents, today))
    on.close()
  }

  <dialog.AlertDialog aria-labelledby="hold-title" on.close={on.close()}>
    <h2 id="hold-title">{say(:hold_title)}</h2>
    <form on.submit={submit()}>
      for document in Document.all {
        <label>
          <input
            type="checkbox"
            checked={@ticked.has(document)}
            on.change={if checked { @ticked.add(document) } else { @ticked.swap_remove(document) }}
          />
          {words.document(document)}
        </label>
      }
      <footer>
        <button type="button" on.click={on.close()}>{say(:cancel)}</button>
        <button class="primary" disabled={@ticked.is_empty()}>{say(:confirm_hold)}</button>
      </footer>
    </form>
  </dialog.AlertDialog>
}

table usual_document(kind: Kind) -> Document {
  :birth                             => :birth
  :move_out or :move_in              => :address
  :income                            => :income
  :newcomer or :responsible or :exit => :identity
}
