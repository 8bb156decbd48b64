// Loads the clerk's CSV files into the books. A failure leaves the books partly changed, so the
// caller mustn't save them.
import csv
import time { Date }
import ./books { Books, Circle }
import ./calendar { BadZone }
import ./funds { Choice, Fund }
import ./mergers { Merger, path }
import ./money { Dollars, Earnings, Percent }
import ./periods { Period }

pub data BadRow { line: Int, problem: Text }

// How many rows of a file had each effect, and what to warn the clerk of once it's saved.
pub data Receipt { added: Int = 0, amended: Int = 0, unchanged: Int = 0, warnings: List<Text> = [] }

type Effect = added | amended | unchanged

fn Receipt.count(edit self, effect: Effect) {
  match effect {
    :added => @added += 1
    :amended => @amended += 1
    :unchanged => @unchanged += 1
  }
}

type Name = Text where not it.is_empty(), "can't be blank"

// Passes on each row with its line number. Spreadsheets leave rows of empty cells, which are
// skipped.
fn each_row<Row: csv.Csv + Owned>(text: Str, handle: fn(Row, Int) fails BadRow) {
  options = csv.RecordOptions { trim_cells: true }
  var reader = csv.named_reader(text, ',')
  var has_rows = false
  while reader.next() {
    if reader.row.all(cell => cell.is_blank()) { continue }
    handle(reader.decode<Row>(options), reader.line)
    has_rows = true
  }

  if not has_rows {
    fail BadRow { line: reader.line, problem: "the file has no rows" }
  }
}

fn fund_in(cell: Str, line: Int) -> Fund {
  funds.read_fund(cell) else fail BadRow { line, problem: funds.spelling_rule }
}

fn conflict(line: Int, problem: Str) -> BadRow {
  BadRow { line, problem: "{problem}; use --amend to replace it" }
}

// ## Pay

// The longest pay period that a file may add.
const max_days = 366

data PayRow is csv.Csv {
  employee: Name,
  period_start: Date,
  period_end: Date,
  deadline: Date,
  pay: Dollars,
  rate_percent: Percent,
}

fn PayRow.period(self) -> Period { Period { start: @period_start, end: @period_end } }
fn PayRow.earnings(self) -> Earnings { Earnings { pay: @pay, rate: @rate_percent } }

// Ids with the same plain form count as one employee in the check for overlaps, and nowhere else.
fn plain_id(id: Str) -> Text { id.trim_start_chars("0").lower_ascii() }

// These are two rows of pay, for one employee, that both cover that day.
spec fn are_for_same_day(id: Text, one: Period, alias: Text, other: Period, day: Date) -> Bool {
  (id, one) != (alias, other)
    and plain_id(id) == plain_id(alias)
    and one.has(day)
    and other.has(day)
}

spec fn has_no_new_absurd_dates(books: Books, earlier: Books) -> Bool {
  every id: Text, period: Period {
    if books.earnings_of(id, period) is not none and books.deadlines.get(period) is some(deadline) {
      (0 <= period.end.day_number() - period.start.day_number() <= 365 and period.start <= deadline)
        or (earlier.earnings_of(id, period) is not none
          and earlier.deadlines.get(period) == deadline)
    }
  }
}

pub fn load_pay(edit books: Books, text: Str, may_amend: Bool, may_overlap: Bool) -> Receipt {
  proved require books.is_sound()
  claim books.is_sound() and books.keeps_history_of(old books)
  claim identical(books.batches, (old books).batches)

  // Unless the clerk amends it, no file changes what's already owed or when it's due.
  claim every id: Text, period: Period {
    if not may_amend and (old books).earnings_of(id, period) is some(known) {
      books.earnings_of(id, period) == known
    }
  }

  claim every period, deadline in (old books).deadlines {
    may_amend or books.deadlines.get(period) == deadline
  }

  // Unless the clerk allows it, no file makes an employee owed twice for the same day, under any
  // ids that count as one.
  claim if succeeds and not may_overlap {
    every id: Text, one: Period, alias: Text, other: Period, day: Date {
      if are_for_same_day(id, one, alias, other, day) {
        if books.owes(id, one) and books.owes(alias, other) {
          (old books).owes(id, one) and (old books).owes(alias, other)
        }
      }
    }
  }

  // Nor newly owed for a day whose money the service may have paid already.
  claim if succeeds and not may_overlap {
    every id: Text, one: Period, alias: Text, other: Period, day: Date {
      if are_for_same_day(id, one, alias, other, day) {
        if books.owes(id, one) and books.has_disputed_pay(alias, other) {
          (old books).owes(id, one)
        }
      }
    }
  }

  // Whatever the options, absurd dates are only in the books if that employee had them before.
  claim has_no_new_absurd_dates(books, old books)

  // A file whose rows are all reported as unchanged has changed nothing.
  claim if succeeds and result.added == 0 and result.amended == 0 {
    identical(books.employees, (old books).employees)
  }

  (receipt, newly_owed) = record_pay_rows(edit books, text, may_amend)

  // This waits for the whole file, since a later row may amend the other period's pay to 0.
  if not may_overlap { refuse_overlaps(books, newly_owed) }
  receipt
}

// The line of each row that owes something for an employee and period that were owed nothing.
type NewlyOwed = Map<(Text, Period), Int>

// What the books had for a row's employee and period before its file was loaded.
data Recorded { earnings: Earnings?, deadline: Date? }

fn record_pay_rows(edit books: Books, text: Str, may_amend: Bool) -> (Receipt, NewlyOwed) {
  proved require books.is_sound()
  claim books.is_sound() and books.keeps_history_of(old books)

  var receipt = Receipt {}, earlier_rows = EarlierRows {}, newly_owed: NewlyOwed = Map()
  deadlines_before_file = copy books.deadlines
  each_row<PayRow>(text, (row, line) => {
    invariant receipt.added >= 0 and receipt.amended >= 0
    invariant if receipt.added == 0 and receipt.amended == 0 {
      identical(books.employees, (old books).employees)
    }

    invariant every id: Text, period: Period {
      not books.owes(id, period) or (old books).owes(id, period) or newly_owed.has((id, period))
    }

    invariant has_no_new_absurd_dates(books, old books)
    invariant every id: Text, period: Period {
      if not earlier_rows.seen.has((id, period)) {
        books.earnings_of(id, period) == (old books).earnings_of(id, period)
      }
    }

    invariant every period: Period {
      books.deadlines.get(period)
        == (earlier_rows.deadlines.get(period) else (old books).deadlines.get(period))
    }

    (period, earnings) = (row.period(), row.earnings())
    recorded = Recorded {
      earnings: books.earnings_of(row.employee, period),
      deadline: deadlines_before_file.get(period),
    }

    refuse_bad_dates(row, recorded, line)
    earlier_rows.add(row, line)
    receipt.count(effect_of(row, recorded, may_amend, line))
    prove recorded.earnings == (old books).earnings_of(row.employee, period)
    prove recorded.deadline == (old books).deadlines.get(period)
    if not books.earn(row.employee, period, row.deadline, earnings) {
      fail BadRow { line, problem: "{row.employee} has already been sent more than that" }
    }

    if earnings.owed() > 0 and (recorded.earnings?.owed() else 0) == 0 {
      newly_owed[(row.employee, period)] = line
    }
  })

  (receipt, newly_owed)
}

fn refuse_bad_dates(row: PayRow, recorded: Recorded, line: Int) {
  period = row.period()
  if period.end < period.start {
    fail BadRow { line, problem: "the period ends before it starts" }
  }

  // Older books may have absurd dates, and such a row can still be reloaded or amended.
  if recorded.earnings is not none and recorded.deadline == row.deadline { return }

  if period.days() > max_days {
    fail BadRow { line, problem: "{period} has more than {max_days} days" }
  }

  if row.deadline < period.start {
    fail BadRow { line, problem: "the deadline is before the period's first day" }
  }
}

// Whose pay a file has given so far, and the deadlines that it has given.
data EarlierRows { seen: Set<(Text, Period)> = Set(), deadlines: Map<Period, Date> = Map() }

// Refuses a row that repeats an earlier one's employee and period, or contradicts its deadline.
fn EarlierRows.add(edit self, row: PayRow, line: Int) {
  spec key = (row.employee, row.period())
  claim succeeds
    == (not (old @seen).has(key)
      and ((old @deadlines).get(key.1) else row.deadline) == row.deadline)
  claim if succeeds {
    every other: (Text, Period) { @seen.has(other) == (other == key or (old @seen).has(other)) }
  }

  claim if succeeds {
    @deadlines.get(key.1) == row.deadline and every other: Period {
      other == key.1 or @deadlines.get(other) == (old @deadlines).get(other)
    }
  }

  period = row.period()
  if not @seen.add((row.employee, period)) {
    fail BadRow { line, problem: "{row.employee} has an earlier row for {period}" }
  }

  if @deadlines.get_or_insert(period, row.deadline) != row.deadline {
    fail BadRow { line, problem: "an earlier row gives {period} another deadline" }
  }
}

// Refuses a row that differs from what's recorded, unless the clerk is amending it.
fn effect_of(row: PayRow, recorded: Recorded, may_amend: Bool, line: Int) -> Effect {
  period = row.period()
  if recorded.deadline is some(due) and due != row.deadline and not may_amend {
    fail conflict(line, "{period} is already due on {due}")
  }

  match recorded.earnings {
    none => :added
    some(known) if known == row.earnings() and recorded.deadline == row.deadline => :unchanged
    some(_) if may_amend => :amended
    some(_) => fail conflict(line, "{row.employee} already has another pay or rate for {period}")
  }
}

fn refuse_overlaps(books: Books, newly_owed: NewlyOwed) {
  claim succeeds == every (id, period), _ in newly_owed {
    every alias: Text, other: Period, day: Date {
      if are_for_same_day(id, period, alias, other, day) {
        not books.owes(alias, other) and not books.has_disputed_pay(alias, other)
      }
    }
  }

  aliases = books.employees.keys().group_by(id => plain_id(id))
  for (id, period), line in newly_owed {
    (alias, other) = books.find_overlap(id, period, aliases[plain_id(id)]) else continue
    whose = if alias == id { "" } else { "{alias}'s for " }
    dispute = if books.has_dispute(alias, other) { ", which is in dispute" } else { "" }
    problem = "{id}'s pay for {period} overlaps {whose}{other}{dispute}"
    fail BadRow { line, problem: "{problem}; use --overlap if both are owed" }
  }
}

// ## Choices

data ChoiceRow is csv.Csv { employee: Name, date: Date, fund: Text, account: Name }

// A row that added or amended a choice.
data NewChoice { line: Int, employee: Text, fund: Fund }

pub fn load_choices(edit books: Books, text: Str, may_amend: Bool) -> Receipt {
  proved require books.is_sound()
  claim books.is_sound() and books.keeps_history_of(old books)
  claim identical(books.batches, (old books).batches)

  var receipt = Receipt {}, seen = Set<(Text, Date)>(), changed = List<NewChoice>()
  each_row<ChoiceRow>(text, (row, line) => {
    fund = fund_in(row.fund, line)
    if not seen.add((row.employee, row.date)) {
      fail BadRow { line, problem: "{row.employee} has an earlier row for {row.date}" }
    }

    choice = Choice { date: row.date, fund, account: row.account }
    recorded = books.choice_dated(row.employee, row.date)
    match recorded {
      none => receipt.added += 1
      some(known) if known == choice => receipt.unchanged += 1
      some(_) if may_amend => receipt.amended += 1
      some(_) => fail conflict(line, "{row.employee} already has another choice dated {row.date}")
    }

    if recorded != choice {
      changed.push(NewChoice { line, employee: row.employee, fund })
    }

    books.choose(row.employee, choice)
  })

  receipt.warnings = closed_account_warnings(books, changed)
  receipt
}

// One for each choice whose fund, or one that today's mergers lead it to, has closed the account.
fn closed_account_warnings(books: Books, choices: [NewChoice]) -> List<Text> {
  // Only these need today's date. If there are none, a bad time zone hides no warning, and so it
  // isn't mentioned.
  at_risk = choices.filter(row => not books.employees[row.employee].closed_funds.is_empty())
  if at_risk.is_empty() { return [] }

  // Nor is a bad time zone ever a reason to refuse the file.
  today = calendar.today() catch BadZone(bad) {
    return ["couldn't check these choices for closed accounts: {bad.message}"]
  }

  var warnings = List<Text>()
  for NewChoice { line, employee, fund } in at_risk {
    closed = books.employees[employee].first_closed(path(books.mergers, fund, today)) else continue
    problem = "{closed} has closed {employee}'s account"
    warnings.push("line {line}: {problem}, so nothing can be sent under this choice")
  }

  warnings
}

// ## Mergers

data MergerRow is csv.Csv { fund: Text, date: Date?, successor: Text? }

pub fn load_mergers(edit books: Books, text: Str, may_amend: Bool) -> Receipt {
  proved require books.is_sound()
  claim books.is_sound() and books.keeps_history_of(old books)

  // Nothing that's owed, delivered or in transit changes.
  claim identical(books.employees, (old books).employees)
  claim identical(books.deadlines, (old books).deadlines)
  claim identical(books.batches, (old books).batches)

  // Unless the clerk amends it, no file changes or cancels a merger that's already recorded.
  claim every fund, merger in (old books).mergers { may_amend or books.mergers.get(fund) == merger }

  var receipt = Receipt {}, seen = Set<Fund>(), merged = copy books.mergers
  var changed = Map<Fund, Int>()  // with each row's line
  each_row<MergerRow>(text, (row, line) => {
    fund = fund_in(row.fund, line)
    wanted = merger_in(row, line)
    if not seen.add(fund) { fail BadRow { line, problem: "{fund} has an earlier row" } }

    if merged.get(fund) == wanted {
      receipt.unchanged += 1
      return
    }

    match merged.get(fund) {
      none => receipt.added += 1
      some(_) if may_amend => receipt.amended += 1
      some(known) =>
        fail conflict(line, "{fund} already has a merger into {known.successor} dated {known.date}")
    }

    changed[fund] = line
    match wanted {
      some(merger) => merged[fund] = merger
      none => _ = merged.swap_remove(fund)
    }
  })

  // This waits for the whole file, since a later row may amend or cancel part of a circle.
  books.set_mergers(merged) catch Circle(circle) {
    (line, fund) = circle.funds.filter_map(each => (try changed.get(each), each)).min()
      else panic("the books had no circle before this file")
    fail BadRow { line, problem: "{fund}'s mergers would go in a circle" }
  }

  receipt
}

// Returns none for a row that cancels its fund's merger.
fn merger_in(row: MergerRow, line: Int) -> Merger? {
  match (row.date, row.successor) {
    (some(date), some(successor)) => Merger { date, successor: fund_in(successor, line) }
    (none, none) => none
    else => fail BadRow { line, problem: "give both a date and a successor, or neither to cancel" }
  }
}
