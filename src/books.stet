// Everything that one employer owes and has sent.
part disputes, statements

import json { Json }
import time { Date }
import ./contribution { BatchNumber, Outcome, Payment }
import ./employee { Employee, is_refused }
import ./funds { Choice, Destination, Fund }
import ./lines { Line, line_of }
import ./mergers { Mergers, find_circle, has_circle }
import ./money { Earnings }
import ./periods { Period }

// A batch is saved before it's sent, and is unconfirmed until the clearing service has said whether
// it took it. Its lines are the payments that have its number.
pub data Batch {
  date: Date,
  status: BatchStatus,
  disputed: Disputed = Set(),  // as of the service's last reply for this batch
}

pub type BatchStatus = unconfirmed | accepted | withdrawn

pub data NewBatch { number: BatchNumber, lines: List<Line> }

// It pays the employee for that period, or for one that shares a day with it.
pub spec fn NewBatch.pays_any_of(self, id: Text, period: Period) -> Bool {
  any line in @lines { line.employee == id and period.touches(line.period) }
}

pub type Books {
  pub readonly employees: Map<Text, Employee> = Map(),
  pub readonly deadlines: Map<Period, Date> = Map(),
  pub readonly batches: List<Batch> = [],  // Batch 1 is first.
  pub readonly mergers: Mergers = Map(),
}
  // The program never makes books that it would then refuse as damaged.
  claim every method {
    if (old self).is_sound() { @is_sound() }
  }

  claim every method except [retry] { @keeps_history_of(old self) }

pub Books is Json { is_saved = true }

pub fn Books.new() -> Books {
  claim result.is_sound()

  Books {}
}

// Each period has a deadline, and its payments are in known batches, with at most one in each. No
// mergers go in a circle.
pub spec fn Books.is_sound(self) -> Bool {
  not has_circle(@mergers) and every _, payee in @employees {
    every period, each in payee.contributions {
      @deadlines.has(period) and each.fits_batches(@batches.size)
    }
  }
}

// Nothing that `earlier` knows is lost: a closed fund stays closed, a bounce still counts, and
// each payment keeps its employee, period, batch, amount and destination, and whether it's lifted.
pub spec fn Books.keeps_history_of(self, earlier: Books) -> Bool {
  every id: Text, fund: Fund { not earlier.is_closed(id, fund) or @is_closed(id, fund) }
    and every id: Text, to: Destination { not earlier.has_bounced(id, to) or @has_bounced(id, to) }
    and every id: Text, to: Destination { not earlier.has_refused(id, to) or @has_refused(id, to) }
    and every id: Text, period: Period {
      earlier.earnings_of(id, period) is none or @earnings_of(id, period) is not none
    }
    and every id: Text, period: Period, index: Int {
      if earlier.payment(id, period, index) is some(was) {
        @payment(id, period, index) is some(now) and now == Payment { ..was, state: now.state }
      }
    }
    and @batches.size >= earlier.batches.size
}

// Looks for what only a damaged file can hold.
pub fn Books.find_damage(self) -> Text? {
  claim (result is none) == @is_sound()

  if find_circle(@mergers) is some(funds) { return "{funds[0]}'s mergers go in a circle" }

  for id, payee in @employees {
    for period, each in payee.contributions {
      if not @deadlines.has(period) { return "{period} has no deadline" }

      var previous = 0
      for at, payment in each.payments {
        invariant previous == if at == 0 { 0 } else { each.payments[at - 1].batch }

        if not previous < payment.batch <= @batches.size {
          return "{id} can't have a payment in batch {payment.batch} for {period}"
        }

        previous = payment.batch
      }

      prove each.fits_batches(@batches.size)
    }
  }

  none
}

// What's delivered or in transit for that employee and period.
pub spec fn Books.cents_sent(self, id: Text, period: Period) -> Int {
  owing = @employees.get(id)?.contributions.get(period) else return 0
  owing.cents_delivered() + owing.cents_in_transit()
}

// Sets an employee's earnings for a period, and that period's deadline. Returns false if more than
// the new amount has already been sent.
pub fn Books.earn(edit self, id: Str, period: Period, deadline: Date, earnings: Earnings) -> Bool {
  claim result == (earnings.owed() >= (old self).cents_sent(id, period))
  claim result or identical(self, old self)
  claim if result {
    @earnings_of(id, period) == earnings and @deadlines.get(period) == deadline
  }

  // No one else's pay changes, nor any other period's.
  claim every other_id: Text, other: Period {
    (other_id, other) == (id, period)
      or @earnings_of(other_id, other) == (old self).earnings_of(other_id, other)
  }

  claim every other: Period {
    other == period or @deadlines.get(other) == (old @deadlines).get(other)
  }

  // A row that's recorded again isn't owed again.
  claim if (old self).earnings_of(id, period) == earnings {
    result and identical(@employees, old @employees)
  }

  if not @employees.get_or_insert(id, Employee()).earn(period, earnings) { return false }
  @deadlines[period] = deadline
  true
}

pub fn Books.earnings_of(self, id: Str, period: Period) -> Earnings? {
  claim result
    == if @employees.get(id) is some(payee) and payee.contributions.get(period) is some(owing) {
      owing.earnings
    } else {
      none
    }

  (try @employees.get(id)).contributions.get(period)?.earnings
}

// Pay can be too small to owe a cent, and so can a rate.
pub spec fn Books.owes(self, id: Text, period: Period) -> Bool {
  @earnings_of(id, period) is some(earnings) and earnings.owed() > 0
}

// Other pay, under one of `aliases`, that shares a day with this employee's period. It counts if
// something is owed for it, or if it's in dispute and so may have been paid.
pub fn Books.find_overlap(self, id: Text, period: Period, aliases: [Text]) -> (Text, Period)? {
  claim match result {
    some((alias, other)) => aliases.has(alias)
      and (alias, other) != (id, period)
      and other.overlaps(period)
      and (@owes(alias, other) or @has_disputed_pay(alias, other))
    none => every alias in aliases {
      every other: Period {
        if (alias, other) != (id, period) and other.overlaps(period) {
          not @owes(alias, other) and not @has_disputed_pay(alias, other)
        }
      }
    }
  }

  for alias in aliases {
    payee = @employees.get(alias) else continue
    for other, each in payee.contributions {
      if not other.overlaps(period) or (alias == id and other == period) { continue }
      if each.earnings.owed() > 0 or @has_dispute(alias, other) { return (alias, other) }
    }
  }

  none
}

pub spec fn Books.has_choice(self, id: Text, choice: Choice) -> Bool {
  @employees.get(id) is some(payee) and payee.choices.has(choice)
}

// Replaces any choice that the employee has on the same date.
pub fn Books.choose(edit self, id: Str, choice: Choice) {
  claim every other_id: Text, other: Choice {
    @has_choice(other_id, other)
      == if (other_id, other.date) == (id, choice.date) {
        other == choice
      } else {
        (old self).has_choice(other_id, other)
      }
  }

  claim every other_id: Text, period: Period {
    @earnings_of(other_id, period) == (old self).earnings_of(other_id, period)
  }

  @employees.get_or_insert(id, Employee()).choose(choice)
}

pub fn Books.choice_dated(self, id: Str, date: Date) -> Choice? {
  (try @employees.get(id)).choices.first_where(choice => choice.date == date)
}

// Each of these funds would merge into the next, and the last into the first.
pub data Circle { funds: List<Fund> }

pub fn Books.set_mergers(edit self, take merged: Mergers) {
  claim fails == has_circle(old merged)
  claim identical(self, Books {
    ..old self,
    mergers: if fails { old @mergers } else { old merged },
  })

  if find_circle(merged) is some(funds) { fail Circle { funds } }
  @mergers = merged
}

pub spec fn Books.is_closed(self, id: Text, fund: Fund) -> Bool {
  @employees.get(id) is some(payee) and payee.closed_funds.has(fund)
}

pub spec fn Books.has_bounced(self, id: Text, destination: Destination) -> Bool {
  @employees.get(id) is some(payee) and payee.bounces.has(destination)
}

pub spec fn Books.has_refused(self, id: Text, destination: Destination) -> Bool {
  @employees.get(id) is some(payee) and is_refused(payee.bounces, destination)
}

// ## Retries

// The books have never heard that fund bounce a line.
pub data NeverBounced {}

// This is `earlier` with that fund's bounces lifted for every employee, and no other change.
pub spec fn Books.is_after_retry(self, earlier: Books, fund: Fund) -> Bool {
  identical(self, Books { ..earlier, employees: @employees })
    and every id, _ in @employees { earlier.employees.has(id) }
    and every id, was in earlier.employees {
      @employees.get(id) is some(now) and now.is_after_retry(was, fund)
    }
}

pub fn Books.retry(edit self, fund: Fund) {
  claim succeeds == any id: Text, period: Period, index: Int {
    (old self).payment(id, period, index) is some(payment)
      and payment.state is :bounced(_) | :returned(_)
      and line_of(id, period, payment).fund == fund
  }

  claim if succeeds { @is_after_retry(old self, fund) } else { identical(self, old self) }

  if not @employees.any((_, payee) => payee.has_bounce_from(fund)) { fail NeverBounced {} }
  for _, edit payee in @employees { payee.retry(fund) }
}

// ## Batches

pub spec fn Books.payment(self, id: Text, period: Period, index: Int) -> Payment? {
  (try (try @employees.get(id)).contributions.get(period)).payments.get(index)
}

// The books have a payment for this line in that batch.
pub spec fn Books.has_line(self, number: BatchNumber, line: Line) -> Bool {
  @employees.get(line.employee) is some(payee)
    and payee.contributions.get(line.period) is some(owing)
    and any payment in owing.payments {
      payment.batch == number and line == line_of(line.employee, line.period, payment)
    }
}

// These lines are the payments that the books have in that batch, one for one.
pub spec fn Books.has_just_lines(self, number: BatchNumber, lines: [Line]) -> Bool {
  every line: Line { lines.has(line) == @has_line(number, line) }
    and lines.all_distinct(line => line)
}

pub spec fn Books.is_all_confirmed(self) -> Bool {
  every batch in @batches { batch.status is not :unconfirmed }
}

// This is the newest batch and the only unconfirmed one, and its lines are in the books as pending
// payments, one for one.
pub spec fn Books.holds_as_unconfirmed(self, batch: NewBatch) -> Bool {
  batch.number == @batches.size
    and every at, each in @batches { (each.status is :unconfirmed) == (at + 1 == batch.number) }
    and @has_just_lines(batch.number, batch.lines)
    and every id: Text, period: Period, index: Int {
      if @payment(id, period, index) is some(payment) and payment.batch == batch.number {
        payment.state is :pending
      }
    }
}

// Moves all the money that can be sent today into a new batch. Returns none if there isn't any.
pub fn Books.start_batch(edit self, today: Date) -> NewBatch? {
  proved require @is_sound()
  spec next = old @batches.size + 1

  // All the money that's ready becomes payments in the next batch, and nothing else changes.
  claim every id, _ in @employees { (old @employees).has(id) }
  claim every id, was in old @employees {
    @employees.get(id) is some(now)
      and now.is_after_sending(was, id, next, @mergers, today, (old self).holds())
  }

  claim identical(@deadlines, old @deadlines) and identical(@mergers, old @mergers)
  claim if result is none { identical(self, old self) }

  // The result lists those payments.
  claim if result is some(batch) {
    batch.number == next
      and @batches == old @batches + [Batch { date: today, status: :unconfirmed }]
      and not batch.lines.is_empty()
  }

  claim if result is some(batch) { @has_just_lines(batch.number, batch.lines) }
  claim if result is some(batch) and (old self).is_all_confirmed() { @holds_as_unconfirmed(batch) }

  // No line goes astray of its path or through a closed fund, or has more than is unsent.
  claim if result is some(batch) {
    every line in batch.lines {
      (old @employees).get(line.employee) is some(payee) and payee.may_send(line, @mergers, today)
    }
  }

  claim if result is some(batch) {
    every line in batch.lines { not (old self).is_held(line.employee, line.period) }
  }

  // What goes in the batch is no longer unsent, so the next batch can't have it too.
  claim if result is some(batch) {
    every line in batch.lines {
      @employees.get(line.employee) is some(payee) and payee.has_sent_all(line.period)
    }
  }

  number = @batches.size + 1
  holds = @holds()
  var lines = List<Line>()
  for id, edit payee in @employees {
    invariant if lines.is_empty() { identical(self, old self) }
    invariant every line in lines { not _rest.has(line.employee) and @has_line(number, line) }
    invariant every line: Line {
      if @has_line(number, line) { lines.has(line) }
    }

    invariant lines.all_distinct(line => line)

    lines.append(payee.send(id, number, @mergers, today, holds))
  }

  if lines.is_empty() { return none }

  @batches.push(Batch { date: today, status: :unconfirmed })
  NewBatch { number, lines }
}

pub fn Books.batch(self, number: BatchNumber) -> read Batch { @batches[number - 1] }

// There's at most one, since no batch is started until the one before it is confirmed.
pub fn Books.unconfirmed_batch(self) -> BatchNumber? {
  claim (result is none) == @is_all_confirmed()

  (try @batches.find_where(batch => batch.status is :unconfirmed)) + 1
}
