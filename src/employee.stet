// One employee's contributions, and the rules for where their money may be sent.
import json { Json }
import time { Date }
import ./books { Holds }
import ./contribution { BatchNumber, Contribution, Outcome, Payment }
import ./funds { Bounce, Choice, Destination, Fund }
import ./lines { Line, line_of }
import ./mergers { Mergers, has_merged, is_path, path }
import ./money { Earnings }
import ./periods { Period }

// Why an employee's unsent money has nowhere to go.
pub type Obstacle =
  | no_choice
  | closed(Fund)
  | refused(Destination, Bounce)
  | merged(Destination, Bounce)  // The path ends at a fund that says that it has merged.

pub type Route = to(Destination) | stuck(Obstacle)

// The last bounce from each fund under each choice, though a merger never replaces another reason.
// Those that a retry has lifted aren't here.
pub type Bounces = Map<Destination, Bounce>

// The fund has bounced money under that choice, for some reason other than a merger.
pub spec fn is_refused(bounces: Bounces, destination: Destination) -> Bool {
  bounces.get(destination) is some(bounce) and bounce.reason is not :fund_merged
}

fn add_bounce(edit bounces: Bounces, destination: Destination, bounce: Bounce) {
  if bounce.is_for_merger() and bounces.get(destination)?.is_for_merger() == false { return }
  bounces[destination] = bounce
}

pub type Employee {
  pub readonly contributions: Map<Period, Contribution> = Map(),
  pub readonly choices: List<Choice> = [],
  pub readonly closed_funds: Set<Fund> = Set(),
  pub readonly bounces: Bounces = Map(),
}
  // A fund that has reported the account closed is never forgotten.
  claim every method {
    every fund in old @closed_funds { @closed_funds.has(fund) }
  }

pub Employee is Json {
  version = 2

  // Version 1 kept bounces by choice, under this name. Saved books of both versions have it, and
  // storage's Outline looks for it in either, so it has to stay.
  bounces as "bounced_choices"

  // Version 1 kept only a choice's last bounce, so an earlier refusal may be in its payment alone.
  fn upgrade(take old: EmployeeV1) -> Employee {
    EmployeeV1 { contributions, choices, closed_funds, bounced_choices } = take old
    var bounces: Bounces = Map()
    for _, each in contributions {
      for payment in each.payments {
        if payment.state is :bounced(bounce) | :returned(bounce) {
          add_bounce(edit bounces, payment.destination(), bounce)
        }
      }
    }

    for choice, bounce in bounced_choices {
      add_bounce(edit bounces, Destination { choice, fund: choice.fund }, bounce)
    }

    Employee { contributions, choices, closed_funds, bounces }
  }
}

// An employee as they were saved before there were mergers.
data EmployeeV1 {
  contributions: Map<Period, Contribution> = Map(),
  choices: List<Choice> = [],
  closed_funds: Set<Fund> = Set(),
  bounced_choices: Map<Choice, Bounce> = Map(),
}

pub EmployeeV1 is Json

pub fn Employee.new() -> Employee { Employee {} }

// Replaces any choice that has the same date.
pub fn Employee.choose(edit self, choice: Choice) {
  claim every each: Choice {
    @choices.has(each)
      == (each == choice or (each.date != choice.date and (old @choices).has(each)))
  }

  claim identical(self, Employee { ..old self, choices: @choices })

  @choices.retain(each => each.date != choice.date)
  @choices.push(choice)
}

// Returns false, and changes nothing, if more than the new amount has already been sent.
pub fn Employee.earn(edit self, period: Period, earnings: Earnings) -> Bool {
  spec was = (old @contributions).get(period)
  claim result
    == (was is not some(known) or earnings.owed() >= known.earnings.owed() - known.unsent)
  claim result or identical(self, old self)

  // The earnings replace the period's earlier ones, and aren't added to them.
  claim if result {
    @contributions.get(period) is some(now)
      and now.earnings == earnings
      and now.payments == (was?.payments else [])
  }

  claim if was?.earnings == earnings { identical(self, old self) }
  claim identical(self, Employee { ..old self, contributions: @contributions })
  claim every other: Period {
    other == period or @contributions.get(other) == (old @contributions).get(other)
  }

  @contributions.get_or_insert(period, Contribution(earnings)).amend(earnings)
}

pub spec fn Employee.is_latest_choice(self, choice: Choice, today: Date) -> Bool {
  @choices.has(choice)
    and choice.date <= today
    and every other in @choices { other.date <= choice.date or other.date > today }
}

// An older choice is never a fallback, since the employee has moved on from it.
pub fn Employee.route(self, mergers: Mergers, today: Date) -> Route {
  claim if result is :stuck(:no_choice) {
    every choice in @choices { choice.date > today }
  } else {
    any choice in @choices {
      @is_latest_choice(choice, today)
        and result == @route_along(choice, path(mergers, choice.fund, today))
    }
  }

  choice = @choices.filter(each => each.date <= today).max_by(each => each.date)
    else return :stuck(:no_choice)
  @route_along(choice, path(mergers, choice.fund, today))
}

pub spec fn Employee.is_open_along(self, funds: [Fund]) -> Bool {
  every fund in funds { not @closed_funds.has(fund) }
}

spec fn Employee.is_unrefused_along(self, choice: Choice, funds: [Fund]) -> Bool {
  every fund in funds { not is_refused(@bounces, Destination { choice, fund }) }
}

// The first of these funds that has closed the account.
pub fn Employee.first_closed(self, funds: [Fund]) -> Fund? {
  claim match result {
    some(closed) => any at, fund in funds {
      fund == closed and @closed_funds.has(fund) and @is_open_along(funds[..at])
    }
    none => @is_open_along(funds)
  }

  funds.first_where(fund => @closed_funds.has(fund))
}

// Gives the first kind of obstacle that the path has, at the earliest fund that has it.
fn Employee.route_along(self, choice: Choice, funds: [Fund]) -> Route {
  require not funds.is_empty()
  spec end = Destination { choice, fund: funds[funds.size - 1] }
  spec is_clear = @is_open_along(funds) and @is_unrefused_along(choice, funds)
  claim match result {
    :to(destination) => destination == end and is_clear and not @bounces.has(end)
    :stuck(:no_choice) => false
    :stuck(:closed(closed)) => any at, fund in funds {
      fund == closed and @closed_funds.has(fund) and @is_open_along(funds[..at])
    }
    :stuck(:refused(destination, bounce)) => @is_open_along(funds)
      and @bounces.get(destination) == bounce
      and bounce.reason is not :fund_merged
      and any at, fund in funds {
        destination == Destination { choice, fund } and @is_unrefused_along(choice, funds[..at])
      }
    :stuck(:merged(destination, bounce)) =>
      destination == end and is_clear and @bounces.get(end) == bounce
  }

  if @first_closed(funds) is some(closed) { return :stuck(:closed(closed)) }

  for fund in funds {
    destination = Destination { choice, fund }
    if @bounces.get(destination) is some(bounce) and not bounce.is_for_merger() {
      return :stuck(:refused(destination, bounce))
    }
  }

  destination = Destination { choice, fund: funds[funds.size - 1] }
  if @bounces.get(destination) is some(bounce) { return :stuck(:merged(destination, bounce)) }
  :to(destination)
}

// The line has just what's unsent for its period, and goes to the end of its path. That passes no
// fund that has closed the account or refused money under this choice.
pub spec fn Employee.may_send(self, line: Line, mergers: Mergers, today: Date) -> Bool {
  @contributions.get(line.period) is some(owing)
    and 0 < line.cents == owing.unsent
    and not @closed_funds.has(line.fund)
    and not has_merged(mergers, line.fund, today)
    and any choice: Choice, funds: List<Fund> {
      @is_latest_choice(choice, today)
        and is_path(mergers, funds, choice.fund, today)
        and funds.last() == line.fund
        and line.account == choice.account
        and @is_open_along(funds)
        and @is_unrefused_along(choice, funds)
        and not @bounces.has(Destination { choice, fund: line.fund })
    }
}

pub spec fn Employee.has_sent_all(self, period: Period) -> Bool {
  @contributions.get(period) is some(owing) and owing.unsent == 0
}

// The payment that a batch started today has to hold for this period, or none if there's no money
// that's ready.
pub spec fn Employee.payment_due(
  self,
  id: Text,
  period: Period,
  batch: BatchNumber,
  mergers: Mergers,
  today: Date,
  holds: Holds,
) -> Payment? {
  if @contributions.get(period) is some(owing)
      and owing.unsent > 0
      and not holds.has((id, period))
      and @route(mergers, today) is :to(destination) {
    Payment(batch, owing.unsent, destination)
  } else {
    none
  }
}

// This is `earlier` with each payment that was due added to its own period, and no other change.
pub spec fn Employee.is_after_sending(
  self,
  earlier: Employee,
  id: Text,
  batch: BatchNumber,
  mergers: Mergers,
  today: Date,
  holds: Holds,
) -> Bool {
  identical(self, Employee { ..earlier, contributions: @contributions })
    and every period, _ in @contributions { earlier.contributions.has(period) }
    and every period, was in earlier.contributions {
      @contributions.get(period) is some(now)
        and now.earnings == was.earnings
        and match earlier.payment_due(id, period, batch, mergers, today, holds) {
          some(payment) => now.payments == was.payments + [payment]
          none => now == was
        }
    }
}

// Puts each period's unsent money in a payment of its own, unless it's stuck or held.
pub fn Employee.send(
  edit self,
  id: Str,
  batch: BatchNumber,
  mergers: Mergers,
  today: Date,
  holds: Holds,
) -> List<Line> {
  claim every line in result {
    line.employee == id and (old self).may_send(line, mergers, today)
  }

  claim every line in result { @has_sent_all(line.period) }
  claim @is_after_sending(old self, id, batch, mergers, today, holds)
  claim if result.is_empty() { identical(self, old self) }

  // The lines are the payments that were due, one for one.
  claim every line in result {
    (old self).payment_due(id, line.period, batch, mergers, today, holds) is some(payment)
      and line == line_of(id, line.period, payment)
  }

  claim every period, _ in old @contributions {
    if (old self).payment_due(id, period, batch, mergers, today, holds) is some(payment) {
      result.has(line_of(id, period, payment))
    }
  }

  claim result.all_distinct(line => line.period)

  :to(destination) = @route(mergers, today) else return []
  var lines = List<Line>()
  for period, edit each in @contributions {
    invariant every other, was in old @contributions {
      if holds.has((id, other)) { @contributions.get(other) == was }
    }

    invariant every other, was in old @contributions {
      if not _rest.has(other) and was.unsent > 0 and not holds.has((id, other)) {
        lines.has(Line(id, other, destination, was.unsent))
      }
    }

    if each.unsent == 0 or holds.has((id, period)) { continue }
    lines.push(Line(id, period, destination, each.unsent))
    each.send(batch, destination)
  }

  lines
}

// Records what became of a period's payment at `index`. Returns false if that contradicts what's
// known. A refusal counts at once, before the money is back, so that no more follows it there.
pub fn Employee.record(edit self, period: Period, index: Size, outcome: Outcome) -> Bool {
  require @contributions.has(period) and index < @contributions[period].payments.size
  spec was = (old @contributions)[period]
  spec payment = was.payments[index]

  // The outcome lands on that payment.
  claim result == not payment.is_contradicted_by(outcome)
  claim @contributions.get(period) is some(now)
    and now.earnings == was.earnings
    and now.payments == was.payments.with_item_at(index, payment.given(outcome))

  // Unless it's lifted, a bounce counts against the fund that the payment went to, under its
  // choice. A closed account always counts, under any choice. Nothing else is barred.
  claim every each: Destination {
    @bounces.has(each)
      == ((old @bounces).has(each)
        or (outcome is :bounced(_) and not payment.is_lifted and each == payment.destination()))
  }

  claim every each: Destination {
    is_refused(@bounces, each)
      == (is_refused(old @bounces, each)
        or (outcome.is_refusal() and not payment.is_lifted and each == payment.destination()))
  }

  claim every fund: Fund {
    @closed_funds.has(fund)
      == ((old @closed_funds).has(fund)
        or (outcome.closes_account() and fund == payment.destination().fund))
  }

  claim @choices == old @choices

  // Money that comes back goes to the period that it came from, and to no other.
  claim every other: Period {
    other == period or @contributions.get(other) == (old @contributions).get(other)
  }

  if outcome is :bounced(bounce) {
    sent = @contributions[period].payments[index]
    destination = sent.destination()

    // In a run, `Books.close_accounts` has done this already. It's repeated so that no caller can
    // record a closed account as only a bounce, which a retry or a newer choice would get past.
    if bounce.reason is :account_closed { _ = @close_account(destination.fund) }
    if not sent.is_lifted { add_bounce(edit @bounces, destination, bounce) }
  }

  @contributions[period].record(index, outcome)
}

// Returns false if that fund was known to have closed the account already.
pub fn Employee.close_account(edit self, fund: Fund) -> Bool {
  claim result == not (old @closed_funds).has(fund)
  claim every each: Fund {
    @closed_funds.has(each) == (each == fund or (old @closed_funds).has(each))
  }

  claim identical(self, Employee { ..old self, closed_funds: @closed_funds })

  @closed_funds.add(fund)
}

// Lifted bounces count here too.
pub fn Employee.has_bounce_from(self, fund: Fund) -> Bool {
  @contributions.any((_, each) => each.payments.any(payment => payment.is_bounced_by(fund)))
}

// This is `earlier` with that fund's bounces lifted, and no other change.
pub spec fn Employee.is_after_retry(self, earlier: Employee, fund: Fund) -> Bool {
  identical(self, Employee { ..earlier, contributions: @contributions, bounces: @bounces })
    and every period, _ in @contributions { earlier.contributions.has(period) }
    and every period, was in earlier.contributions {
      @contributions.get(period) is some(now) and now.is_after_retry(was, fund)
    }
    and every to: Destination {
      if to.fund == fund {
        not @bounces.has(to)
      } else {
        @bounces.get(to) == earlier.bounces.get(to)
      }
    }
}

// Lifts the bounces that have been heard from that fund, though an account that it closed stays
// closed. Each payment is marked, since every later poll will report its bounce again.
pub fn Employee.retry(edit self, fund: Fund) {
  claim @is_after_retry(old self, fund)

  // Money that had somewhere to go still goes there, and money that a closed account stopped is
  // still stuck.
  claim every mergers: Mergers, today: Date {
    if (old self).route(mergers, today) is :to(_) | :stuck(:closed(_)) {
      @route(mergers, today) == (old self).route(mergers, today)
    }
  }

  @bounces.retain((destination, _) => destination.fund != fund)
  for _, edit each in @contributions { each.retry(fund) }
}
