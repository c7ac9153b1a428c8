// The registry is a history that has been checked. Eligibility is worked out from it alone.
import json { Json }
import time { Date }
import ./history { History, all_take_effect }
import ./roll { Roll }

pub data Unsound {}

pub type Registry { pub readonly history: History }
  claim @history.always_protects_children()
  claim all_take_effect(@history.start, @history.entries)
  claim @history.is_in_order()

pub fn Registry.of(take history: History) -> Registry {
  claim succeeds == history.faults().is_empty()
  claim succeeds == history.is_sound()
  claim if succeeds { identical(result.history, history) }

  if not history.faults().is_empty() { fail Unsound {} }
  Registry { history }
}

// For a caller that has just looked for faults itself, so that the history isn't replayed twice.
pub fn Registry.of_sound(take history: History) -> Registry {
  proved require history.is_sound()
  claim identical(result.history, history)

  Registry { history }
}

pub fn Registry.on(self, day: Date) -> Roll {
  // No child is ever in a household without a responsible person, on any day past or future.
  claim if day >= @history.opened { result.protects_children(day) }

  // The same from the child's side, in case `protects_children` should ever ask too little.
  claim every _, child in result.people {
    if day >= @history.opened and child.is_child(day) {
      any id, other in result.people {
        result.responsible.get(child.home) == id
          and other.home == child.home
          and other.may_be_responsible(day)
      }
    }
  }

  @history.on(day)
}

// What's saved is checked again as it's read, in case it has been edited by hand.
pub Registry is StandIn {
  fn stand_in(self) -> History { copy @history }

  fn from_stand_in(take history: History) -> Registry? {
    Registry.of(history) catch _ { return none }
  }
}

pub Registry is Json
