// Gathers requests that depend on each other. Two do if they touch the same person or household,
// since then approving one changes what the other would do.
import ./history { History, all_take_effect, follows_from }
import ./person { HouseholdId, PersonId }
import ./request { Ask, Request }

type Link = person(PersonId) | household(HouseholdId)

// This includes wherever the person goes on to live, since their income goes there too.
fn households_touched(ask: Ask, history: History) -> List<HouseholdId> {
  claim covers(result, ask, history)

  ask.change.households() + [ask.filed_by] + history.homes_since(ask.change.subject(), ask.date)
}

// Whether `homes` has every household that the request could change.
pub spec fn covers(homes: [HouseholdId], ask: Ask, history: History) -> Bool {
  homes.has(ask.filed_by)
    and (every household in ask.change.households() { homes.has(household) })
    and if history.is_in_order() and all_take_effect(history.start, history.entries) {
      follows_from(history.start, history.entries, ask.change.subject(), ask.date, homes)
    }
}

pub fn households_of(bundle: [Request], history: History) -> List<HouseholdId> {
  claim every request in bundle { covers(result, request.ask, history) }

  found = Set.of(bundle.flat_map(request => households_touched(request.ask, history))).keys()
  prove every request in bundle {
    every household in households_touched(request.ask, history) { found.has(household) }
  }

  found
}

fn links_of(ask: Ask, history: History) -> List<Link> {
  claim result.has(:person(ask.change.subject()))
  claim every household in households_touched(ask, history) { result.has(:household(household)) }

  var links = households_touched(ask, history).map(household => Link.household(household))
  links.push(:person(ask.change.subject()))
  links
}

pub spec fn are_related(first: Request, second: Request, history: History) -> Bool {
  first.ask.change.subject() == second.ask.change.subject()
    or any household in households_touched(first.ask, history) {
      households_touched(second.ask, history).has(household)
    }
}

// The first list to have each of these links has this label.
spec fn agrees(links: [Link], own: Int, labels: [Int], first_with: Map<Link, Size>) -> Bool {
  every link in links {
    first_with.get(link) is some(first) and labels.get(first) == own
  }
}

// Gives each list of links a label, so that lists which share a link have the same one.
fn label(links: [List<Link>]) -> List<Int> {
  claim result.size == links.size
  claim every one in 0..links.size {
    every other in 0..links.size {
      every link in links[one] { not links[other].has(link) or result[one] == result[other] }
    }
  }

  var labels = List<Int>(), first_with = Map<Link, Size>()
  for at, own in links {
    invariant labels.size == at and every _, first in first_with { first < at }
    invariant every done in 0..at { agrees(links[done], labels[done], labels, first_with) }

    labels.push(at)
    for seen, link in own {
      invariant labels.size == at + 1 and every _, first in first_with { first <= at }
      invariant every done in 0..at { agrees(links[done], labels[done], labels, first_with) }
      invariant labels[at] == at and agrees(own[..seen], at, labels, first_with)

      earlier = copy labels[first_with.get_or_insert(link, at)]
      labels = labels.map(it => if it == earlier { at } else { it })
    }
  }

  labels
}

// The bundles, and the requests in each, keep the order that the requests were given in.
pub fn gather(requests: [Request], history: History) -> List<List<Request>> {
  claim every request in requests {
    any bundle in result { bundle.has(request) }
  }

  claim every bundle in result {
    every request in bundle { requests.has(request) }
  }

  claim every bundle in result {
    every member in bundle {
      every other in requests { not are_related(member, other, history) or bundle.has(other) }
    }
  }

  links = requests.map(request => links_of(request.ask, history))
  labels = label(links)
  prove every one in 0..requests.size {
    every other in 0..requests.size {
      not are_related(requests[one], requests[other], history) or labels[one] == labels[other]
    }
  }

  var bundles = Map<Int, List<Request>>()
  for at, request in requests {
    invariant every done in 0..at {
      bundles.get(labels[done]) is some(bundle) and bundle.has(requests[done])
    }

    invariant every own, bundle in bundles {
      every member in bundle {
        any done in 0..at { requests[done] == member and labels[done] == own }
      }
    }

    bundles.get_or_insert(labels[at], []).push(request)
  }

  bundles.values()
}
