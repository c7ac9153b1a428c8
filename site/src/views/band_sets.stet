// The office's sets of bands, oldest first. One of them, or a new one, is open in the form.
import icons { Icon }
import json
import messages
import time { Date }
import ../desk
import ../files/save
import ./band_form { BandForm }
import ./words

table Say               | text: Literal? {
  in_force              | `In force today`
  change                | `Edit`
  change_set(set: Text) | `Edit: {set}`
  add                   | `Add a set`
  download              | `Download the sets`
  new_set               | `New set`
}

Say is translated

pub view BandSets() {
  var today = desk.today()
  var chosen = desk.office.bands.on(@today).from
  var is_adding = false

  live sets = desk.office.bands.sets
  live current = desk.office.bands.on(@today)
  live open = desk.office.bands.starting(@chosen) else @current

  fn choose(from: Date?) {
    @chosen = from
    @is_adding = false
  }

  <div class="sets">
    <ul>
      for set in @sets key set.from {
        name = words.set_name(set.from)
        is_open = set == @open and not @is_adding
        <li class="set">
          <header>
            <h3>{name}</h3>
            if set == @current { <span class="badge primary">{say(:in_force)}</span> }
            if not is_open {
              <button class="small" aria-label={say(:change_set(name))} on.click={choose(set.from)}>
                {say(:change)}
              </button>
            }
          </header>
          if is_open {
            // The form starts over when its set is changed from elsewhere, as by Undo.
            <BandForm key={json.encode(set)} model={set} on.close={choose(value)}/>
          } else {
            <p class="limits">{words.limits(set)}</p>
          }
        </li>
      }
      if @is_adding {
        <li class="set">
          <header><h3>{say(:new_set)}</h3></header>
          <BandForm model={@sets[@sets.size - 1]} is_new={true} on.close={choose(value)}/>
        </li>
      }
    </ul>
    <div class="row">
      <button disabled={@is_adding} on.click={@is_adding = true}>
        <Icon name={icons.calendar_plus}/>{say(:add)}
      </button>
      <button
        on.click={desk.download("band-sets.csv", save.bands(desk.office.bands, desk.file_style()))}
      >
        <Icon name={icons.download}/>{say(:download)}
      </button>
    </div>
  </div>
}
