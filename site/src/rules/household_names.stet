// The name of each household, if it has one.
//
// A household with no name has its code in the name's place. That's what the screens and downloads
// show for it, and it's how saved work has always kept it. It also means that a downloaded file of
// families loads again with the same households unnamed. Other code asks `given_to`.
import ./person { HouseholdId }

pub type HouseholdNames = Map<HouseholdId, Text>

// It's none if the household has only its code, or isn't known.
pub fn given_to(id: HouseholdId, names: HouseholdNames) -> Text? {
  name = try names.get(id)
  if name == Text(id) { none } else { name }
}

pub fn add_if_unknown(edit names: HouseholdNames, id: HouseholdId, name: Str? = none) {
  if not names.has(id) { names[id] = name else Text(id) }
}
