// Disputes, and the money that they hold up. `Books.record` alone starts and ends them.
//
// A line is *in dispute* while the service's last statement for its batch contradicts the books. An
// employee's period is *held* if it has such a line, or shares a day with a period of theirs that
// has. So a period that's in dispute is always held, but one that's held needn't be in dispute.
//
// Each of these questions is about one employee and period. Claims ask it with a spec function, and
// the program with code of its own that's proved to agree.
//
//   Is it                      In claims         In code
//   in dispute in this batch?  is_disputed_in    has_dispute_in
//   in dispute in any batch?   is_disputed       has_dispute
//   that, with pay recorded?   has_disputed_pay  (only as a part of find_overlap)
//   held by this batch?        is_held_by        holds, which gives the lowest such batch
//   held by any batch?         is_held           holds
part of books

// ## Lines in dispute

// The employees and periods for which the service contradicts the books.
pub type Disputed = Set<(Text, Period)>

pub spec fn Books.is_disputed_in(self, number: Int, id: Text, period: Period) -> Bool {
  1 <= number <= @batches.size and @batches[number - 1].disputed.has((id, period))
}

pub fn Books.has_dispute_in(self, number: BatchNumber, id: Text, period: Period) -> Bool {
  require number <= @batches.size
  claim result == @is_disputed_in(number, id, period)

  @batch(number).disputed.has((id, period))
}

pub spec fn Books.is_disputed(self, id: Text, period: Period) -> Bool {
  any batch in @batches { batch.disputed.has((id, period)) }
}

pub fn Books.has_dispute(self, id: Str, period: Period) -> Bool {
  claim result == @is_disputed(id, period)

  key: (Text, Period) = (id, period)
  @batches.any(batch => batch.disputed.has(key))
}

// The pay may have been amended to 0, and its money may still have been paid.
pub spec fn Books.has_disputed_pay(self, id: Text, period: Period) -> Bool {
  @earnings_of(id, period) is not none and @is_disputed(id, period)
}

pub fn Books.has_any_dispute(self) -> Bool {
  claim result == any id: Text, period: Period { @is_disputed(id, period) }

  prove every batch in @batches {
    if batch.disputed.keys().first() is some((id, period)) { @is_disputed(id, period) }
  }

  @batches.any(batch => not batch.disputed.is_empty())
}

// Each period that's in dispute for anyone.
pub fn Books.disputed_periods(self) -> Set<Period> {
  Set.of(@batches.flat_map(batch => batch.disputed.map(((_, period)) => period)))
}

pub spec fn has_line_for(lines: [Line], id: Text, period: Period) -> Bool {
  any line in lines { line.employee == id and line.period == period }
}

fn as_disputed(lines: [Line]) -> Disputed {
  claim every id: Text, period: Period {
    result.has((id, period)) == has_line_for(lines, id, period)
  }

  var disputed: Disputed = Set()
  for line in lines { disputed.add((line.employee, line.period)) }
  disputed
}

// ## Money that disputes hold up

// The employees and periods that a dispute holds up, each with the lowest batch that does so. Their
// unsent money may really have been paid, so it's left out of a batch.
pub type Holds = Map<(Text, Period), BatchNumber>

// That batch has a dispute for this employee, over this period or one that shares a day with it.
pub spec fn Books.is_held_by(self, number: Int, id: Text, period: Period) -> Bool {
  any disputed: Period {
    @is_disputed_in(number, id, disputed) and disputed.touches(period)
  }
}

pub spec fn Books.is_held(self, id: Text, period: Period) -> Bool {
  any disputed: Period { @is_disputed(id, disputed) and disputed.touches(period) }
}

pub fn Books.holds(self) -> Holds {
  claim every id: Text, period: Period {
    result.has((id, period)) == (@earnings_of(id, period) is not none and @is_held(id, period))
  }

  claim every (id, period), number in result {
    @is_held_by(number, id, period)
      and every earlier in 1..number { not @is_held_by(earlier, id, period) }
  }

  var holds: Holds = Map()
  for number in 1..@batches.size + 1 {
    invariant every id: Text, period: Period {
      match holds.get((id, period)) {
        some(lowest) => @earnings_of(id, period) is not none
          and @is_held_by(lowest, id, period)
          and every earlier in 1..lowest { not @is_held_by(earlier, id, period) }
        none => @earnings_of(id, period) is none
          or every earlier in 1..number { not @is_held_by(earlier, id, period) }
      }
    }

    @add_holds(edit holds, number)
  }

  holds
}

// Adds what that batch's disputes hold up, unless it's held already.
fn Books.add_holds(self, edit holds: Holds, number: BatchNumber) {
  proved require number <= @batches.size
  claim every id: Text, period: Period {
    if not (old holds).has((id, period))
        and @earnings_of(id, period) is not none
        and @is_held_by(number, id, period) {
      holds.get((id, period)) == number
    } else {
      holds.get((id, period)) == (old holds).get((id, period))
    }
  }

  disputes = @batch(number).disputed.keys()
  for at, (id, disputed) in disputes {
    invariant every who: Text, period: Period {
      holds.get((who, period)) == (old holds).get((who, period))
        or (holds.get((who, period)) == number
          and not (old holds).has((who, period))
          and @earnings_of(who, period) is not none
          and @is_held_by(number, who, period))
    }

    invariant every (who, done) in disputes[..at] {
      every period: Period {
        if done.touches(period) {
          @earnings_of(who, period) is none or holds.has((who, period))
        }
      }
    }

    payee = @employees.get(id) else continue
    spec earlier = holds
    for period, _ in payee.contributions {
      invariant every who: Text, other: Period {
        if who == id
            and payee.contributions.has(other)
            and not _rest.has(other)
            and disputed.touches(other)
            and not earlier.has((who, other)) {
          holds.get((who, other)) == number
        } else {
          holds.get((who, other)) == earlier.get((who, other))
        }
      }

      if period == disputed or disputed.overlaps(period) {
        _ = holds.get_or_insert((id, period), number)
      }
    }
  }
}
