// Everything that one employer owes and has sent.
import json { Json }
import time { Date }
import ./contribution { BatchNumber, Outcome, Payment }
import ./employee { Employee, Line, Period, line_of }
import ./funds { Choice, Fund }
import ./money { Earnings }

// A batch is saved before it's sent, and is unconfirmed until the clearing service has said whether
// it took it. Its lines are the payments that have its number.
pub data Batch { date: Date, status: BatchStatus }
pub type BatchStatus = unconfirmed | accepted | withdrawn

pub data NewBatch { number: BatchNumber, lines: List<Line> }

// What the clearing service says of a batch.
pub type Statement = accepted(List<(Line, Outcome)>) | withdrawn

// What the statement says of a line, if it lists it.
pub spec fn Statement.outcome_of(self, line: Line) -> Outcome? {
  match self {
    :accepted(listed) => outcome_in(listed, line)
    :withdrawn => Outcome.withdrawn
  }
}

spec fn outcome_in(listed: [(Line, Outcome)], line: Line) -> Outcome? {
  (try listed.first_where(((each, _)) => each == line)).1
}

// A statement that's about some other batch than the one in the books.
pub data Mismatch {}

pub type Books {
  pub readonly employees: Map<Text, Employee> = Map(),
  pub readonly deadlines: Map<Period, Date> = Map(),
  pub readonly batches: List<Batch> = [],  // Batch 1 is first.
}
  // The program never makes books that it would then refuse as damaged.
  claim every method {
    if (old self).is_sound() { @is_sound() }
  }

pub Books is Json { is_saved = true }

pub fn Books.new() -> Books {
  claim result.is_sound()

  Books {}
}

// Each period has a deadline, and its payments are in known batches, with at most one in each.
pub spec fn Books.is_sound(self) -> Bool {
  every _, payee in @employees {
    every period, each in payee.contributions {
      @deadlines.has(period) and each.fits_batches(@batches.size)
    }
  }
}

// Looks for what only a damaged file can hold.
pub fn Books.find_damage(self) -> Text? {
  claim (result is none) == @is_sound()

  for id, payee in @employees {
    for period, each in payee.contributions {
      if not @deadlines.has(period) { return "{period} has no deadline" }

      var previous = 0
      for at, payment in each.payments {
        invariant previous == if at == 0 { 0 } else { each.payments[at - 1].batch }

        if not previous < payment.batch <= @batches.size {
          return "{id} can't have a payment in batch {payment.batch} for {period}"
        }

        previous = payment.batch
      }

      prove each.fits_batches(@batches.size)
    }
  }

  none
}

// Sets an employee's earnings for a period, and that period's deadline. Returns false if more than
// the new amount has already been sent.
pub fn Books.earn(edit self, id: Str, period: Period, deadline: Date, earnings: Earnings) -> Bool {
  if not @employees.get_or_insert(id, Employee()).earn(period, earnings) { return false }
  @deadlines[period] = deadline
  true
}

pub fn Books.earnings_of(self, id: Str, period: Period) -> Earnings? {
  (try @employees.get(id)).contributions.get(period)?.earnings
}

// Replaces any choice that the employee has on the same date.
pub fn Books.choose(edit self, id: Str, choice: Choice) {
  @employees.get_or_insert(id, Employee()).choose(choice)
}

pub fn Books.choice_dated(self, id: Str, date: Date) -> Choice? {
  (try @employees.get(id)).choices.first_where(choice => choice.date == date)
}

pub spec fn Books.is_closed(self, id: Text, fund: Fund) -> Bool {
  @employees.get(id) is some(payee) and payee.closed_funds.has(fund)
}

pub spec fn Books.has_bounced(self, id: Text, choice: Choice) -> Bool {
  @employees.get(id) is some(payee) and payee.bounced_choices.has(choice)
}

pub spec fn Books.has_same_pay_and_choices(self, earlier: Books) -> Bool {
  identical(@deadlines, earlier.deadlines)
    and every id: Text {
      @employees.get(id)?.choices == earlier.employees.get(id)?.choices
    }
    and every id: Text, period: Period {
      @earnings_of(id, period) == earlier.earnings_of(id, period)
    }
}

// ## Batches

pub spec fn Books.payment(self, id: Text, period: Period, index: Int) -> Payment? {
  (try (try @employees.get(id)).contributions.get(period)).payments.get(index)
}

// The books have a payment for this line in that batch.
pub spec fn Books.has_line(self, number: BatchNumber, line: Line) -> Bool {
  @employees.get(line.employee) is some(payee)
    and payee.contributions.get(line.period) is some(owing)
    and any payment in owing.payments {
      payment.batch == number and line == line_of(line.employee, line.period, payment)
    }
}

// These lines are the payments that the books have in that batch, one for one.
pub spec fn Books.has_just_lines(self, number: BatchNumber, lines: [Line]) -> Bool {
  every line: Line { lines.has(line) == @has_line(number, line) }
    and lines.all_distinct(line => line)
}

// Moves all the money that can be sent today into a new batch. Returns none if there isn't any.
pub fn Books.start_batch(edit self, today: Date) -> NewBatch? {
  proved require @is_sound()
  spec next = old @batches.size + 1

  // All the money that's ready becomes payments in the next batch, and nothing else changes.
  claim every id, _ in @employees { (old @employees).has(id) }
  claim every id, was in old @employees {
    @employees.get(id) is some(now) and now.is_after_sending(was, next, today)
  }

  claim identical(@deadlines, old @deadlines)
  claim if result is none { identical(self, old self) }

  // The result lists those payments.
  claim if result is some(batch) {
    batch.number == next
      and @batches == old @batches + [Batch { date: today, status: :unconfirmed }]
      and not batch.lines.is_empty()
  }

  claim if result is some(batch) { @has_just_lines(batch.number, batch.lines) }

  // No line goes to a closed fund or under an older choice, or has more than is unsent.
  claim if result is some(batch) {
    every line in batch.lines {
      (old @employees).get(line.employee) is some(payee) and payee.may_send(line, today)
    }
  }

  // What goes in the batch is no longer unsent, so the next batch can't have it too.
  claim if result is some(batch) {
    every line in batch.lines {
      @employees.get(line.employee) is some(payee) and payee.has_sent_all(line.period)
    }
  }

  number = @batches.size + 1
  var lines = List<Line>()
  for id, edit payee in @employees {
    invariant if lines.is_empty() { identical(self, old self) }

    lines.append(payee.send(id, number, today))
  }

  if lines.is_empty() { return none }

  @batches.push(Batch { date: today, status: :unconfirmed })
  NewBatch { number, lines }
}

pub fn Books.batch(self, number: BatchNumber) -> Batch { @batches[number - 1] }

// There's at most one, since no batch is started until the one before it is confirmed.
pub fn Books.unconfirmed_batch(self) -> BatchNumber? {
  (try @batches.find_where(batch => batch.status is :unconfirmed)) + 1
}

// The batches that still have money in transit, oldest first.
pub fn Books.open_batches(self) -> List<BatchNumber> {
  var open = Set<BatchNumber>()
  for _, payee in @employees {
    for _, each in payee.contributions {
      for payment in each.payments {
        if payment.state.is_in_transit() { open.add(payment.batch) }
      }
    }
  }

  open.keys().sorted()
}

// The open batches, and those accepted on or after `since`, whose deliveries may yet bounce.
pub fn Books.batches_to_poll(self, since: Date) -> List<BatchNumber> {
  var numbers = Set.of(@open_batches())
  for index, batch in @batches {
    if batch.status is :accepted and batch.date >= since { numbers.add(index + 1) }
  }

  numbers.keys().sorted()
}

// ## Statements

// The statement lists just the lines that were sent, and doesn't go back on the batch's status.
pub spec fn Books.agrees_with(self, number: BatchNumber, statement: Statement) -> Bool {
  @batches.get(number - 1) is some(batch) and match statement {
    :accepted(listed) =>
      batch.status is not :withdrawn and @has_just_lines(number, listed.map(((line, _)) => line))
    :withdrawn => batch.status is not :accepted
  }
}

spec fn closes(listed: [(Line, Outcome)], id: Text, fund: Fund) -> Bool {
  any (line, outcome) in listed {
    line.employee == id and line.fund == fund and outcome.closes_account()
  }
}

pub spec fn Books.is_contradicted(self, number: BatchNumber, line: Line, outcome: Outcome) -> Bool {
  any index: Int {
    @payment(line.employee, line.period, index) is some(payment)
      and payment.batch == number
      and line == line_of(line.employee, line.period, payment)
      and payment.is_contradicted_by(outcome)
  }
}

// Maps each line of a batch to its payment's position among those for the same period.
fn Books.lines_of(self, number: BatchNumber) -> Map<Line, Size> {
  proved require @is_sound()
  claim every line: Line { result.has(line) == @has_line(number, line) }
  claim every line, index in result {
    @payment(line.employee, line.period, index) is some(payment)
      and payment.batch == number
      and line == line_of(line.employee, line.period, payment)
  }

  var lines = Map<Line, Size>()
  for id, payee in @employees {
    invariant every line: Line {
      lines.has(line) == (not _rest.has(line.employee) and @has_line(number, line))
    }

    spec earlier = lines
    for period, each in payee.contributions {
      invariant every line: Line {
        lines.has(line)
          == (earlier.has(line)
            or (line.employee == id and not _rest.has(line.period) and @has_line(number, line)))
      }

      index = each.payments.find_where(payment => payment.batch == number) else continue
      payment = each.payments[index]
      lines[Line(id, period, payment.choice, payment.cents)] = index
    }
  }

  lines
}

// Applies a statement, and returns the lines that were left alone because it contradicts an earlier
// one. Fails, and changes nothing, unless it lists exactly the lines that were sent.
pub fn Books.record(edit self, number: BatchNumber, take statement: Statement) -> List<Line> {
  proved require @is_sound()
  claim succeeds == (old self).agrees_with(number, old statement)
  claim if fails { identical(self, old self) }
  claim if succeeds {
    reported: BatchStatus = if old statement is :withdrawn { :withdrawn } else { :accepted }
    @batches == (old @batches).with_item_at(number - 1, Batch {
      ..(old @batches)[number - 1],
      status: reported,
    })
  }

  // Each payment in the batch takes its own line's outcome, and no other payment changes.
  claim if succeeds {
    every id: Text, period: Period, index: Int {
      if (old self).payment(id, period, index) is some(was) and was.batch == number {
        (old statement).outcome_of(line_of(id, period, was)) is some(outcome)
          and @payment(id, period, index) == was.given(outcome)
      } else {
        @payment(id, period, index) == (old self).payment(id, period, index)
      }
    }
  }

  // What's owed stays the same, so money that's back is unsent under its own employee and period.
  claim @has_same_pay_and_choices(old self)

  // A fund is marked as closed for just the employees whose lines say so.
  claim if succeeds {
    every id: Text, fund: Fund {
      @is_closed(id, fund)
        == ((old self).is_closed(id, fund)
          or (old statement is :accepted(listed) and closes(listed, id, fund)))
    }
  }

  // Any bounce bars the choice that its payment was sent under.
  claim if succeeds {
    every id: Text, period: Period, index: Int {
      if (old self).payment(id, period, index) is some(was)
          and was.batch == number
          and (old statement).outcome_of(line_of(id, period, was)) is some(:bounced(_)) {
        @has_bounced(id, was.choice)
      }
    }
  }

  // Each line on which the service has gone back on its word is reported, and no other.
  claim if succeeds {
    every line: Line {
      result.has(line)
        == ((old statement).outcome_of(line) is some(outcome)
          and (old self).is_contradicted(number, line, outcome))
    }
  }

  sent = @lines_of(number)
  (status, outcomes) = match take statement {
    :accepted(listed) => (BatchStatus.accepted, listed)
    :withdrawn => (BatchStatus.withdrawn, sent.map((line, _) => (line, Outcome.withdrawn)))
  }

  known = @batch(number).status
  if known is not :unconfirmed and known != status { fail Mismatch {} }

  if not has_each_once(outcomes.map(((line, _)) => line), sent) { fail Mismatch {} }

  contradicted = @record_outcomes(outcomes, sent)
  @batches[number - 1].status = status
  contradicted
}

fn has_each_once(listed: [Line], sent: Map<Line, Size>) -> Bool {
  claim result
    == (every line: Line { listed.has(line) == sent.has(line) }
      and listed.all_distinct(line => line))

  distinct = Set.of(listed)
  distinct.size == listed.size and distinct == Set.of(sent.keys())
}

// Returns the lines whose outcomes contradict what's known.
fn Books.record_outcomes(
  edit self,
  outcomes: [(Line, Outcome)],
  sent: Map<Line, Size>,
) -> List<Line> {
  proved require outcomes.all_distinct(((line, _)) => line)
  proved require every (line, _) in outcomes { sent.has(line) }
  proved require every line, index in sent {
    @payment(line.employee, line.period, index) is some(payment)
      and line == line_of(line.employee, line.period, payment)
  }

  claim identical(self, Books { ..old self, employees: @employees })
  claim @has_taken(outcomes, sent, old self)
  claim @has_same_pay_and_choices(old self)
  claim every id: Text, fund: Fund {
    @is_closed(id, fund) == ((old self).is_closed(id, fund) or closes(outcomes, id, fund))
  }

  claim every (line, outcome) in outcomes {
    (old self).payment(line.employee, line.period, sent[line]) is some(was)
      and result.has(line) == was.is_contradicted_by(outcome)
      and if outcome is :bounced(_) { @has_bounced(line.employee, was.choice) }
  }

  claim every line in result { sent.has(line) }

  var contradicted = List<Line>()
  for at, (line, outcome) in outcomes {
    invariant @has_taken(outcomes[..at], sent, old self)
    invariant @has_same_pay_and_choices(old self)
    invariant every id: Text, fund: Fund {
      @is_closed(id, fund) == ((old self).is_closed(id, fund) or closes(outcomes[..at], id, fund))
    }

    invariant every (done, said) in outcomes[..at] {
      (old self).payment(done.employee, done.period, sent[done]) is some(was)
        and contradicted.has(done) == was.is_contradicted_by(said)
        and if said is :bounced(_) { @has_bounced(done.employee, was.choice) }
    }

    invariant every done in contradicted { outcome_in(outcomes[..at], done) is not none }

    if not @employees[line.employee].record(line.period, sent[line], outcome) {
      contradicted.push(line)
    }
  }

  contradicted
}

// The payment that `sent` names for each of these lines has taken its outcome, and every other is
// as it was.
spec fn Books.has_taken(
  self,
  outcomes: [(Line, Outcome)],
  sent: Map<Line, Size>,
  earlier: Books,
) -> Bool {
  every id: Text, period: Period, index: Int {
    if earlier.payment(id, period, index) is some(was)
        and sent.get(line_of(id, period, was)) is some(at)
        and at == index
        and outcome_in(outcomes, line_of(id, period, was)) is some(outcome) {
      @payment(id, period, index) == was.given(outcome)
    } else {
      @payment(id, period, index) == earlier.payment(id, period, index)
    }
  }
}
