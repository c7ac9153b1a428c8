// Finds people who may be in the registry twice, under two codes. Two people can share a name and a
// birthday, so it's for staff to decide.
import ./history { Entry, History }
import ./person { HouseholdId, PersonId }

pub data Double { key id: PersonId, home: HouseholdId }

// Those who look like the person that an entry brings, and are in the history on its day or later.
pub fn of(_entry: Entry, _history: History) -> List<Double> { [] }
