// Funds that have merged, and where that leads their members' money.
import time { Date }
import ./funds { Fund }

// From `date` on, a fund's accounts are with its successor.
pub data Merger { date: Date, successor: Fund }

// By the fund that merged.
pub type Mergers = Map<Fund, Merger>

// Each of these funds merges into the next, and the last into the first, whatever the dates.
pub spec fn is_circle(mergers: Mergers, funds: [Fund]) -> Bool {
  not funds.is_empty() and every at, fund in funds {
    mergers.get(fund)?.successor == funds[if at + 1 < funds.size { at + 1 } else { 0 }]
  }
}

pub spec fn has_circle(mergers: Mergers) -> Bool {
  any funds: List<Fund> { is_circle(mergers, funds) }
}

spec fn is_on_circle(mergers: Mergers, fund: Fund) -> Bool {
  any funds: List<Fund> { is_circle(mergers, funds) and funds.has(fund) }
}

proof fn circle_goes_on(mergers: Mergers, fund: Fund) {
  claim if is_on_circle(mergers, fund) {
    mergers.get(fund) is some(merger) and is_on_circle(mergers, merger.successor)
  }
}

pub fn find_circle(mergers: Mergers) -> List<Fund>? {
  claim match result {
    some(funds) => is_circle(mergers, funds)
    none => not has_circle(mergers)
  }

  // Each fund is visited once, since a trail stops at any that an earlier trail has cleared.
  var visited = Set<Fund>()
  for start, _ in mergers {
    invariant every each in visited { not is_on_circle(mergers, each) }
    invariant every each, _ in mergers { _rest.has(each) or visited.has(each) }

    spec cleared = visited
    var trail = List<Fund>(), fund = start
    while mergers.get(fund) is some(merger) and not visited.has(fund) {
      invariant every each: Fund { visited.has(each) == (cleared.has(each) or trail.has(each)) }
      invariant every each in trail {
        not is_on_circle(mergers, each) or is_on_circle(mergers, fund)
      }

      invariant every at, each in trail {
        mergers.get(each)?.successor == (trail.get(at + 1) else fund)
      }

      invariant fund == start or trail.has(start)

      visited.add(fund)
      trail.push(fund)
      fund = merger.successor
    }

    proof circle_goes_on(mergers, fund)
    if trail.find(fund) is some(at) { return copy trail[at..] }
  }

  none
}

pub spec fn has_merged(mergers: Mergers, fund: Fund, today: Date) -> Bool {
  mergers.get(fund) is some(merger) and merger.date <= today
}

// Where that fund's accounts are today, if it has merged by then.
fn successor(mergers: Mergers, fund: Fund, today: Date) -> Fund? {
  merger = try mergers.get(fund)
  if merger.date <= today { merger.successor } else { none }
}

// It follows each merger dated today or earlier, and ends at a fund that has none.
pub spec fn is_path(mergers: Mergers, funds: [Fund], start: Fund, today: Date) -> Bool {
  funds.first() == start and every at, fund in funds {
    if mergers.get(fund) is some(merger) and merger.date <= today {
      funds.get(at + 1) == merger.successor
    } else {
      at + 1 == funds.size
    }
  }
}

// The funds that money for `start` passes through today. Around a circle it would never end, so
// sound books have none.
pub fn path(mergers: Mergers, start: Fund, today: Date) -> List<Fund> {
  claim is_path(mergers, result, start, today)

  var funds: List<Fund> = [start]
  while successor(mergers, funds[funds.size - 1], today) is some(next) { funds.push(next) }
  funds
}
