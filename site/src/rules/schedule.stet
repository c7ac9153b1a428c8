// The office's sets of bands. Each is in force from its start until the next one starts.
import json { Json }
import time { Date }
import ./bands { Bands }

// One set is added, changed or removed. `before` is none for a new one, and `after` for a removal.
pub data Revision { before: Bands?, after: Bands? }
pub Revision is Json

pub type BadRevision =
  | same_start
  | first_set    // It can't be removed or given a start.
  | out_of_date  // The set has been changed since the clerk saw it.

// The first set has no start, and the others' starts rise.
pub type Schedule { pub readonly sets: List<Bands> }
  claim @sets.size >= 1 and @sets[0].from is none
  claim every at in 1..@sets.size { @sets[at - 1].starts_before(@sets[at]) }

pub Schedule is Json {
  version = 2

  // Before bands had dates, an office saved just one set.
  fn upgrade(take old: Bands) -> Schedule { Schedule(old.undated()) }
}

pub fn Schedule.new(first: Bands) -> Schedule {
  require first.from is none
  claim result.sets == [first]

  Schedule { sets: [first] }
}

// The set has started by this day, and no later one has.
pub spec fn Schedule.has_in_force(self, set: Bands, day: Date) -> Bool {
  @sets.has(set) and set.has_started(day) and every other in @sets {
    other == set or other.starts_before(set) or not other.has_started(day)
  }
}

proof fn is_in_order(schedule: Schedule) {
  claim every later in 0..schedule.sets.size {
    every earlier in 0..later { schedule.sets[earlier].starts_before(schedule.sets[later]) }
  }
}

pub fn Schedule.on(self, day: Date) -> Bands {
  claim @has_in_force(result, day)
  claim result.has_started(day) and every other in @sets {
    if other.from is some(start) and start <= day { result.from is some(own) and start <= own }
  }

  claim never panics

  proof is_in_order(self)
  @sets.last_where(set => set.has_started(day)) else panic("the first set covers every day")
}

// The set that has just this start.
pub fn Schedule.starting(self, from: Date?) -> Bands? { @sets.first_where(set => set.from == from) }

// Adds the set, or puts it in place of the one that has its start.
pub fn Schedule.revision_for(self, set: Bands) -> Revision {
  Revision { before: @starting(set.from), after: set }
}

pub fn Schedule.starts(self) -> List<Date> {
  claim every set in @sets {
    if set.from is some(start) { result.has(start) }
  }

  @sets.filter_map(set => set.from)
}

// A set stays in force until another starts.
pub proof fn lasts(schedule: Schedule, day: Date, later: Date) {
  require day <= later
  require every set in schedule.sets { set.has_started(day) or not set.has_started(later) }
  claim schedule.on(day) == schedule.on(later)
}

// The revision has been made, and every other set is as it was.
pub spec fn Schedule.follows(self, was: Schedule, revision: Revision) -> Bool {
  every set: Bands {
    @sets.has(set) == (revision.after == set or (was.sets.has(set) and revision.before != set))
  }
}

// The set that's revised is here, the first one stays the first, and no start is taken twice.
pub spec fn Schedule.allows(self, revision: Revision) -> Bool {
  (if revision.before is some(was) {
    @sets.has(was) and (was.from is not none or (revision.after is some(set) and set.from is none))
  })
    and every other in @sets {
      if revision.after is some(set) { other.from != set.from or revision.before == other }
    }
}

// No revision reaches back before its set's start, or before the earlier one if that moves.
pub proof fn leaves_the_past_alone(was: Schedule, now: Schedule, revision: Revision, day: Date) {
  claim if now.follows(was, revision)
      and (if revision.before is some(set) { set.from is some(start) and day < start })
      and (if revision.after is some(set) { set.from is some(start) and day < start }) {
    now.on(day) == was.on(day)
  }
}

pub fn Schedule.revised(self, revision: Revision) -> Schedule {
  var next = copy self
  next.revise(revision)
  next
}

pub fn Schedule.revise(edit self, revision: Revision) {
  claim if fails { identical(self, old self) } else { @follows(old self, revision) }
  claim succeeds == (old self).allows(revision)

  proof is_in_order(self)
  Revision { before, after } = revision
  if before is some(was) {
    if not @sets.has(was) { fail BadRevision.out_of_date }
    if was.from is none and not (after is some(set) and set.from is none) {
      fail BadRevision.first_set
    }
  }

  if after is some(set) and @sets.any(other => other.from == set.from and before != other) {
    fail BadRevision.same_start
  }

  @sets.retain(set => before != set)
  if after is some(set) {
    @sets.insert(@sets.partition_point(other => other.starts_before(set)), set)
  }
}
