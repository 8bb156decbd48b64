// How the clearing service's statements change the books.
part of books

// What the clearing service says of a batch.
pub type Statement = accepted(List<(Line, Outcome)>) | withdrawn

// What the statement says of a line, if it lists it.
pub spec fn Statement.outcome_of(self, line: Line) -> Outcome? {
  match self {
    :accepted(listed) => outcome_in(listed, line)
    :withdrawn => Outcome.withdrawn
  }
}

spec fn outcome_in(listed: [(Line, Outcome)], line: Line) -> Outcome? {
  (try listed.first_where(((each, _)) => each == line)).1
}

// The statement differs from the books: it doesn't list exactly the lines that were sent, or it
// reverses whether the batch was accepted or withdrawn.
pub data Mismatch {}

// The statement lists just the lines that were sent, and doesn't go back on the batch's status.
pub spec fn Books.agrees_with(self, number: BatchNumber, statement: Statement) -> Bool {
  @batches.get(number - 1) is some(batch) and match statement {
    :accepted(listed) =>
      batch.status is not :withdrawn and @has_just_lines(number, listed.map(((line, _)) => line))
    :withdrawn => batch.status is not :accepted
  }
}

spec fn closes(listed: [(Line, Outcome)], id: Text, fund: Fund) -> Bool {
  any (line, outcome) in listed {
    line.employee == id and line.fund == fund and outcome.closes_account()
  }
}

pub spec fn Books.is_contradicted(self, number: BatchNumber, line: Line, outcome: Outcome) -> Bool {
  any index: Int {
    @payment(line.employee, line.period, index) is some(payment)
      and payment.batch == number
      and line == line_of(line.employee, line.period, payment)
      and payment.is_contradicted_by(outcome)
  }
}

// If the outcome is a bounce that isn't lifted, it counts against where that payment went.
pub spec fn Books.counts_bounce(self, id: Text, payment: Payment, outcome: Outcome) -> Bool {
  payment.is_lifted
    or ((outcome is not :bounced(_) or @has_bounced(id, payment.destination()))
      and (not outcome.is_refusal() or @has_refused(id, payment.destination())))
}

// Each bounce or refusal that didn't count in `earlier` is for a payment that has failed, and
// isn't lifted.
pub spec fn Books.adds_no_lifted_bounce(self, earlier: Books) -> Bool {
  every id: Text, to: Destination {
    if (@has_bounced(id, to) and not earlier.has_bounced(id, to))
        or (@has_refused(id, to) and not earlier.has_refused(id, to)) {
      any period: Period, index: Int {
        @payment(id, period, index) is some(payment)
          and payment.destination() == to
          and payment.state is not (:pending | :delivered)
          and not payment.is_lifted
      }
    }
  }
}

pub spec fn Books.has_same_pay_and_choices(self, earlier: Books) -> Bool {
  identical(@deadlines, earlier.deadlines)
    and identical(@mergers, earlier.mergers)
    and every id: Text {
      @employees.get(id)?.choices == earlier.employees.get(id)?.choices
    }
    and every id: Text, period: Period {
      @earnings_of(id, period) == earlier.earnings_of(id, period)
    }
}

// Applies a statement, and returns the lines that it left alone and put in dispute, because it
// contradicts an earlier one. Unless it lists exactly the lines that were sent, this only puts the
// whole batch in dispute, and fails.
pub fn Books.record(edit self, number: BatchNumber, take statement: Statement) -> List<Line> {
  proved require @is_sound()
  claim succeeds == (old self).agrees_with(number, old statement)
  claim if fails { identical(self, Books { ..old self, batches: @batches }) }

  // No other batch changes, and so no other batch's dispute ends.
  claim @batches.size == old @batches.size
  claim every at, earlier in old @batches { at == number - 1 or identical(@batches[at], earlier) }

  claim @batch(number).date == (old self).batch(number).date
  claim @batch(number).status
    == if fails {
      (old self).batch(number).status
    } else if old statement is :withdrawn {
      BatchStatus.withdrawn
    } else {
      BatchStatus.accepted
    }

  // A statement that's taken leaves just the lines that it contradicts in dispute.
  claim if succeeds {
    every id: Text, period: Period {
      @is_disputed_in(number, id, period) == has_line_for(result, id, period)
    }
  }

  // One that's refused ends no dispute, and starts one for each line of the batch.
  claim if fails {
    every id: Text, period: Period {
      @is_disputed_in(number, id, period)
        == ((old self).is_disputed_in(number, id, period) or any line: Line {
          line.employee == id and line.period == period and @has_line(number, line)
        })
    }
  }

  // Each payment in the batch takes its own line's outcome, and no other payment changes.
  claim if succeeds {
    every id: Text, period: Period, index: Int {
      if (old self).payment(id, period, index) is some(was) and was.batch == number {
        (old statement).outcome_of(line_of(id, period, was)) is some(outcome)
          and @payment(id, period, index) == was.given(outcome)
      } else {
        @payment(id, period, index) == (old self).payment(id, period, index)
      }
    }
  }

  // What's owed stays the same, so money that's back is unsent under its own employee and period.
  claim @has_same_pay_and_choices(old self)

  // A fund is marked as closed for just the employees whose lines say so.
  claim if succeeds {
    every id: Text, fund: Fund {
      @is_closed(id, fund)
        == ((old self).is_closed(id, fund)
          or (old statement is :accepted(listed) and closes(listed, id, fund)))
    }
  }

  // Unless it's lifted, a bounce counts against the fund that its payment went to, under its
  // choice.
  claim if succeeds {
    every id: Text, period: Period, index: Int {
      if (old self).payment(id, period, index) is some(was)
          and was.batch == number
          and (old statement).outcome_of(line_of(id, period, was)) is some(outcome) {
        @counts_bounce(id, was, outcome)
      }
    }
  }

  // A lifted bounce doesn't count again, however often it's heard.
  claim @adds_no_lifted_bounce(old self)

  // Each line on which the service has gone back on its word is reported, and no other.
  claim if succeeds {
    every line: Line {
      result.has(line)
        == ((old statement).outcome_of(line) is some(outcome)
          and (old self).is_contradicted(number, line, outcome))
    }
  }

  sent = @lines_of(number)
  (status, outcomes) = match take statement {
    :accepted(listed) => (BatchStatus.accepted, listed)
    :withdrawn => (BatchStatus.withdrawn, sent.map((line, _) => (line, Outcome.withdrawn)))
  }

  known = @batch(number).status
  is_reversed = known is not :unconfirmed and known != status
  if is_reversed or not has_each_once(outcomes.map(((line, _)) => line), sent) {
    @batches[number - 1].disputed.add_all(as_disputed(sent.keys()))
    fail Mismatch {}
  }

  contradicted = @record_outcomes(outcomes, sent)
  @batches[number - 1].status = status
  @batches[number - 1].disputed = as_disputed(contradicted)
  contradicted
}

// One of these lines is the employee's line to that fund in that batch.
pub spec fn Books.has_line_among(
  self,
  number: BatchNumber,
  lines: [Line],
  id: Text,
  fund: Fund,
) -> Bool {
  any line in lines {
    line.employee == id and line.fund == fund and @has_line(number, line)
  }
}

// Closes the account of each of these lines that was sent in that batch. Returns false if they were
// all closed already. Unlike `record`, this needs no statement that agrees with the books.
pub fn Books.close_accounts(edit self, number: BatchNumber, lines: [Line]) -> Bool {
  claim every id: Text, fund: Fund {
    @is_closed(id, fund)
      == ((old self).is_closed(id, fund) or (old self).has_line_among(number, lines, id, fund))
  }

  claim result
    or every id: Text, fund: Fund { @is_closed(id, fund) == (old self).is_closed(id, fund) }
  claim @differs_only_in_closed_funds(old self)

  var has_news = false
  for line in lines {
    if @was_sent(number, line) and @employees[line.employee].close_account(line.fund) {
      has_news = true
    }
  }

  has_news
}

pub spec fn Books.differs_only_in_closed_funds(self, earlier: Books) -> Bool {
  identical(self, Books { ..earlier, employees: @employees })
    and every id, _ in @employees { earlier.employees.has(id) }
    and every id, was in earlier.employees {
      @employees.get(id) is some(now)
        and identical(now.contributions, was.contributions)
        and identical(now.choices, was.choices)
        and identical(now.bounces, was.bounces)
    }
}

fn Books.was_sent(self, number: BatchNumber, line: Line) -> Bool {
  claim result == @has_line(number, line)

  owing = @employees.get(line.employee)?.contributions.get(line.period) else return false
  owing.payments.any(
    payment => payment.batch == number
      and line == Line(line.employee, line.period, payment.destination(), payment.cents)
  )
}

// Maps each line of a batch to its payment's position among those for the same period.
fn Books.lines_of(self, number: BatchNumber) -> Map<Line, Size> {
  proved require @is_sound()
  claim every line: Line { result.has(line) == @has_line(number, line) }
  claim every line, index in result {
    @payment(line.employee, line.period, index) is some(payment)
      and payment.batch == number
      and line == line_of(line.employee, line.period, payment)
  }

  var lines = Map<Line, Size>()
  for id, payee in @employees {
    invariant every line: Line {
      lines.has(line) == (not _rest.has(line.employee) and @has_line(number, line))
    }

    spec earlier = lines
    for period, each in payee.contributions {
      invariant every line: Line {
        lines.has(line)
          == (earlier.has(line)
            or (line.employee == id and not _rest.has(line.period) and @has_line(number, line)))
      }

      index = each.payments.find_where(payment => payment.batch == number) else continue
      payment = each.payments[index]
      lines[Line(id, period, payment.destination(), payment.cents)] = index
    }
  }

  lines
}

fn has_each_once(listed: [Line], sent: Map<Line, Size>) -> Bool {
  claim result
    == (every line: Line { listed.has(line) == sent.has(line) }
      and listed.all_distinct(line => line))

  distinct = Set.of(listed)
  distinct.size == listed.size and distinct == Set.of(sent.keys())
}

// Returns the lines whose outcomes contradict what's known.
fn Books.record_outcomes(
  edit self,
  outcomes: [(Line, Outcome)],
  sent: Map<Line, Size>,
) -> List<Line> {
  proved require outcomes.all_distinct(((line, _)) => line)
  proved require every (line, _) in outcomes { sent.has(line) }
  proved require every line, index in sent {
    @payment(line.employee, line.period, index) is some(payment)
      and line == line_of(line.employee, line.period, payment)
  }

  claim identical(self, Books { ..old self, employees: @employees })
  claim @has_taken(outcomes, sent, old self)
  claim @has_same_pay_and_choices(old self)
  claim every id: Text, fund: Fund {
    @is_closed(id, fund) == ((old self).is_closed(id, fund) or closes(outcomes, id, fund))
  }

  claim every (line, outcome) in outcomes {
    (old self).payment(line.employee, line.period, sent[line]) is some(was)
      and result.has(line) == was.is_contradicted_by(outcome)
      and @counts_bounce(line.employee, was, outcome)
  }

  claim @adds_no_lifted_bounce(old self)
  claim every line in result { sent.has(line) }

  var contradicted = List<Line>()
  for at, (line, outcome) in outcomes {
    invariant @has_taken(outcomes[..at], sent, old self)
    invariant @has_same_pay_and_choices(old self)
    invariant @adds_no_lifted_bounce(old self)
    invariant every id: Text, fund: Fund {
      @is_closed(id, fund) == ((old self).is_closed(id, fund) or closes(outcomes[..at], id, fund))
    }

    invariant every (done, said) in outcomes[..at] {
      (old self).payment(done.employee, done.period, sent[done]) is some(was)
        and contradicted.has(done) == was.is_contradicted_by(said)
        and @counts_bounce(done.employee, was, said)
    }

    invariant every done in contradicted { outcome_in(outcomes[..at], done) is not none }

    if not @employees[line.employee].record(line.period, sent[line], outcome) {
      contradicted.push(line)
    }
  }

  contradicted
}

// The payment that `sent` names for each of these lines has taken its outcome, and every other is
// as it was.
spec fn Books.has_taken(
  self,
  outcomes: [(Line, Outcome)],
  sent: Map<Line, Size>,
  earlier: Books,
) -> Bool {
  every id: Text, period: Period, index: Int {
    if earlier.payment(id, period, index) is some(was)
        and sent.get(line_of(id, period, was)) is some(at)
        and at == index
        and outcome_in(outcomes, line_of(id, period, was)) is some(outcome) {
      @payment(id, period, index) == was.given(outcome)
    } else {
      @payment(id, period, index) == earlier.payment(id, period, index)
    }
  }
}
