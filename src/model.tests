// What the resender has to do, written from SPEC.md, NOTES.md and README.md. It uses none of the
// program's code, and works everything out afresh from the clerk's rows and the service's replies.
import time { Date }
import ./fake_clearing { FakeLine }

// `lines` are as the service last reported them without going back on its word, and a withdrawn
// batch has none.
pub data ModelBatch {
  is_confirmed: Bool,
  lines: List<FakeLine>,
  disputed: List<FakeLine> = [],
  lifted: List<FakeLine> = [],
  closed: List<FakeLine> = [],  // by replies that differed from the books
}

fn is_for_same_pay(one: FakeLine, other: FakeLine) -> Bool {
  one.employee == other.employee and one.period_end == other.period_end
}

// Takes a reply that has the lines that were sent, or none if the batch is withdrawn. In a story,
// the service only ever goes back to "pending".
pub fn ModelBatch.hear(edit self, reply: [FakeLine]) {
  @is_confirmed = true
  @disputed = []
  if reply.is_empty() { @lines = [] }
  for edit known in @lines {
    said = reply.first_where(line => is_for_same_pay(line, known)) else panic("it has each line")
    if said.status == "pending" and known.status != "pending" {
      @disputed.push(known)
    } else {
      known = said
    }
  }
}

// Takes a reply that has only some of the lines that were sent.
pub fn ModelBatch.hear_part(edit self, reply: [FakeLine]) {
  @disputed = @lines
  @closed += reply.filter(line => line.reason == "account_closed")
}

pub data Model {
  owed: Map<(Text, Text), Int> = Map(),      // by employee and the end of the period
  funds: Map<(Text, Date), Text> = Map(),    // by employee and the date of the choice
  mergers: Map<Text, (Date, Text)> = Map(),  // each fund's date and successor
  batches: List<ModelBatch> = [],
}

// A story has three periods. The second shares a day with both of the others, which share none.
pub fn start_of(period_end: Str) -> Text {
  if period_end == "2027-02-03" { "2027-02-02" } else { "2027-02-01" }
}

// Each choice has an account of its own, so a line shows which one it was sent under.
pub fn account_for(date: Date, fund: Str) -> Text { "{fund}-from-{date}" }

pub fn is_out(line: FakeLine) -> Bool { line.returned_cents != line.cents }
pub fn is_delivered(line: FakeLine) -> Bool { line.status == "delivered" }

pub fn cents_out(lines: [FakeLine], employee: Str, period_end: Str) -> Int {
  lines
    .filter(line => line.employee == employee and line.period_end == period_end and is_out(line))
    .sum(line => line.cents)
}

pub fn Model.lines(self) -> List<FakeLine> { @batches.flat_map(batch => batch.lines) }

pub fn Model.disputed(self) -> List<FakeLine> { @batches.flat_map(batch => batch.disputed) }

fn Model.is_held(self, employee: Str, period_end: Str) -> Bool {
  @disputed().any(
    line => line.employee == employee
      and line.period_start <= period_end
      and start_of(period_end) <= line.period_end
  )
}

// Returns false if that fund has never been heard to bounce a line.
pub fn Model.retry(edit self, fund: Str) -> Bool {
  for edit batch in @batches {
    batch.lifted += batch.lines.filter(line => line.fund == fund and line.status == "bounced")
  }

  @batches.any(batch => batch.lifted.any(line => line.fund == fund))
}

// A closed account counts even after a retry.
fn ModelBatch.bounces_that_count(self) -> List<FakeLine> {
  @closed + @lines.filter(
    line => line.status == "bounced"
      and (line.reason == "account_closed" or not @lifted.any(each => is_for_same_pay(each, line)))
  )
}

// The fund and account that the employee's money may go to today.
fn Model.destination(self, employee: Str, today: Date) -> (Text, Text)? {
  dates = @funds.keys()
    .filter_map(((id, date)) => if id == employee and date <= today { date } else { none })
  latest = try dates.max()
  chosen = @funds[(employee, latest)]
  account = account_for(latest, chosen)
  bounces =
    @batches.flat_map(batch => batch.bounces_that_count()).filter(line => line.employee == employee)
  var fund = copy chosen
  loop {
    here = bounces.filter(line => line.fund == fund)
    if here.any(line => line.reason == "account_closed") { return none }

    under_choice = here.filter(line => line.account == account)
    if under_choice.any(line => line.reason != "fund_merged") { return none }

    match @mergers.get(fund) {
      some((date, successor)) if date <= today => fund = successor
      else => return if under_choice.is_empty() { (fund, account) } else { none }
    }
  }
}

// The first fund that has closed the employee's account, from this one along today's mergers.
pub fn Model.first_closed(self, employee: Str, fund: Str, today: Date) -> Text? {
  is_closed = @batches
    .flat_map(batch => batch.bounces_that_count())
    .any(
      line => line.employee == employee and line.fund == fund and line.reason == "account_closed"
    )
  if is_closed { return fund }

  (date, successor) = try @mergers.get(fund)
  if date <= today { @first_closed(employee, successor, today) } else { none }
}

// Whether following the mergers from `start` reaches `fund`, whatever their dates.
pub fn Model.leads_to(self, start: Str, fund: Str) -> Bool {
  start == fund or (@mergers.get(start) is some((_, successor)) and @leads_to(successor, fund))
}

// The lines of a batch that's started today.
pub fn Model.lines_due(self, today: Date) -> List<FakeLine> {
  var due = List<FakeLine>()
  for (employee, period_end), owed in @owed {
    cents = owed - cents_out(@lines(), employee, period_end)
    if cents == 0 or @is_held(employee, period_end) { continue }
    if @destination(employee, today) is some((fund, account)) {
      period_start = start_of(period_end)
      due.push(FakeLine { employee, period_start, period_end, fund, account, cents })
    }
  }

  due
}

// The unsent money that a batch started today would leave behind.
pub fn Model.cents_stuck(self, today: Date) -> Int {
  @owed.values().sum() - (@lines().filter(is_out) + @lines_due(today)).sum(line => line.cents)
}

// The first line of the employee's history, if these are the lines that have been sent.
pub fn Model.summary(self, employee: Str, sent: [FakeLine]) -> Text {
  owed = @owed.map(((id, _), cents) => if id == employee { cents } else { 0 }).sum()
  own = sent.filter(line => line.employee == employee)
  out = own.filter(is_out).sum(line => line.cents)
  delivered = own.filter(is_delivered).sum(line => line.cents)
  "Owed {dollars(owed)} = delivered {dollars(delivered)} + in transit {dollars(out - delivered)}"
    + " + unsent {dollars(owed - out)}"
}

pub fn dollars(cents: Int) -> Text { "{cents / 100}.{(cents % 100).zero_pad(2)}" }
