// A field that finds a household by its name or code, or starts a new one.
import messages
import text_search
import widgets/combobox
import ../desk
import ../rules/person { HouseholdId }

const most_options = 30

// A household that's new has no code yet.
pub data Choice { code: Text, name: Text }

table Say                   | text: Literal? {
  new_household(name: Text) | `New household “{name}”`
  no_match                  | `No household matches.`
}

Say is translated

pub fn choice_for(code: Str) -> Choice? {
  Choice { code, name: try desk.office.households.get(HouseholdId(code)) }
}

fn label(choice: Choice) -> Text {
  if choice.code.is_empty() {
    say(:new_household(choice.name))
  } else {
    "{choice.name} · {choice.code}"
  }
}

fn matches(typed: Str, allows_new: Bool) -> List<Choice> {
  var found = desk.office.households
    .map((id, name) => Choice { code: Text(id), name })
    .filter(choice => text_search.contains(label(choice), typed))
  found.truncate(most_options)
  if allows_new and not typed.is_blank() { found.push(Choice { code: "", name: typed.trim() }) }
  found
}

// Typing clears the choice, so the field never shows one household while it stands for another.
pub view HouseholdPicker(title: Str, chosen: Choice?, allows_new: Bool, on.change: Choice?) {
  var typed = ""

  <label>
    {title}
    <combobox.Combobox
      text={if chosen is some(choice) { label(choice) } else { @typed }}
      options={matches(if chosen is none { @typed } else { "" }, allows_new)}
      mode={:auto_highlight}
      no_options={say(:no_match)}
      on.input={
        @typed = value
        on.change(none)
      }
      on.pick={
        @typed = ""
        on.change(value)
      }
    >
      view row(choice) { {label(choice)} }
    </combobox.Combobox>
  </label>
}
