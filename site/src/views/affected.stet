// Who a change to the bands would give the transfer to or take it from, before it's saved.
import locale
import messages
import ../rules/impact { Impact, Run }
import ./words

table Say                          | text: Literal? {
  nobody                           | `No household would gain or lose eligibility in any month.`
  heading(count: Int)              | `{count, plural, one {# household} other {# households}} would gain or lose eligibility:`
  gains                            | `Gains`
  loses                            | `Loses`
  onward(first: Text)              | `from {first} on`
  between(first: Text, last: Text) | `{first} to {last}`
}

Say is translated

pub view Affected(impact: Impact) {
  <div class="affected">
    <p role="status">
      {say(if impact.is_empty() { :nobody } else { :heading(impact.size) })}
    </p>
    <ul>
      for household in impact.keys().sorted_by(id => Text(id)) key household {
        <li>
          <strong>{words.household(household)}</strong>
          <div>
            for run in impact[household] key run.from {
              <div>
                if run.shift == :gains {
                  <span class="badge success">{say(:gains)}</span>
                } else {
                  <span class="badge danger">{say(:loses)}</span>
                }
                " {months(run)}"
              </div>
            }
          </div>
        </li>
      }
    </ul>
  </div>
}

fn months(run: Run) -> Text {
  first = words.month(run.from)
  until = run.until else return say(:onward(first))
  last = until.plus_months(-1) else panic("a run has at least one month")
  if last == run.from { return first }
  if last.year != run.from.year { return say(:between(first, words.month(last))) }
  say(:between(locale.month_name(run.from.month, short: true), words.month(last)))
}
