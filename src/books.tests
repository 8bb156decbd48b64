import ./funds { Bounce }

const today = Date { year: 2027, month: 3, day: 1 }
const period = Period { start: Date { year: 2027, month: 2, day: 1 }, end: today }
const returned = Outcome.bounced(Bounce { reason: :account_closed, returned_cents: 12_000 })

// The batch of each payment that's in transit, without repeats.
fn Books.batches_in_transit(self) -> List<BatchNumber> {
  contributions = @employees.values().flat_map(payee => payee.contributions.values())
  payments = contributions.flat_map(each => each.payments)
  Set.of(payments.filter(each => each.state.is_in_transit()).map(each => each.batch)).keys()
}

// Ann and Bob are each owed $120, and Cy is too but hasn't chosen a fund.
fn first_batch() -> (Books, List<Line>) {
  var books = Books()
  for id in ["ann", "bob", "cy"] {
    expect books.earn(id, period, today, Earnings { pay: 1000, rate: 12 })
    if id != "cy" {
      books.choose(id, Choice { date: today, fund: "A", account: id })
    }
  }

  batch = books.start_batch(today) else panic("there's money to send")
  (books, batch.lines)
}

test "a batch has each amount that can be sent, once" {
  (started, lines) = first_batch()
  var books = started
  expect lines.map(line => "{line.employee} {line.cents}") == ["ann 12000", "bob 12000"]
  expect books.start_batch(today) is none and books.batches_in_transit() == [1]
}

test "a batch has money in transit until all of it is delivered or back" {
  (started, lines) = first_batch()
  var books = started
  expect books.record(1, :accepted([(lines[1], :pending), (lines[0], returned)])).is_empty()
  expect books.batches_in_transit() == [1] and books.batch(1).status is :accepted
  expect books.record(1, :accepted([(lines[0], returned), (lines[1], :delivered)])).is_empty()
  expect books.batches_in_transit().is_empty()
}

test "a withdrawn batch's money goes in the next one" {
  (started, lines) = first_batch()
  var books = started
  expect books.record(1, :withdrawn).is_empty()
  expect books.start_batch(today) == NewBatch { number: 2, lines }
}

test "a batch that was accepted can't be withdrawn" {
  (started, lines) = first_batch()
  var books = started
  _ = books.record(1, :accepted(lines.map(line => (line, Outcome.pending))))
  expect books.record(1, :withdrawn) fails Mismatch {}
}

test "a statement has to list exactly the lines that were sent" {
  (started, lines) = first_batch()
  var books = started
  ann = lines[0]
  bob = lines[1]
  listed: List<Line> = each<List<Line>>(
    [ann],
    [ann, ann],
    [ann, bob, bob],
    [ann, Line { ..bob, cents: 1 }],
    [ann, Line { ..bob, fund: "B" }],
  )
  expect books.record(1, :accepted(listed.map(line => (line, returned)))) fails Mismatch {}
}

test "a line that contradicts an earlier statement doesn't hold up the others" {
  (started, lines) = first_batch()
  var books = started
  _ = books.record(1, :accepted([(lines[0], returned), (lines[1], :pending)]))
  expect books.record(1, :accepted(lines.map(line => (line, Outcome.delivered)))) == [lines[0]]
  expect books.batches_in_transit().is_empty()
}
