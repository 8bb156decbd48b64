// The order in which the books are saved and the clearing service is called.
import time { Date }
import ./books { Books, Mismatch, NewBatch, has_line_for }
import ./calendar
import ./clearing { Clearing, News }
import ./contribution { BatchNumber }
import ./funds { Fund }
import ./lines { Line }
import ./mergers { has_merged }
import ./money
import ./periods { Period }
import ./report { warn }
import ./storage { Storage }
import ./totals

// How long a poll may spend on batches that it can't bring up to date. A call that hangs takes
// three minutes, so one such batch doesn't hide the rest.
const usual_patience = 5m

// Brings the books up to date, and prints the report. Returns false if there was trouble, which it
// has reported.
pub fn poll(store: Storage, service: Clearing) -> Bool {
  var books = store.load()
  is_current = catch_up(store, service, edit books, usual_patience)
  store.save(books)
  Console.print(report.by_deadline(books, calendar.today()).trim_end())
  is_current and not books.has_any_dispute()
}

// Asks about every batch, however old, since a fund may bounce a line long after it took it.
// Returns false if any batch couldn't be polled, or had a reply that differs from the books.
fn catch_up(store: Storage, service: Clearing, edit books: Books, patience: Duration) -> Bool {
  proved require books.is_sound() and patience >= 0s
  claim books.is_sound() and books.keeps_history_of(old books)
  claim books.batches.size == (old books).batches.size
  claim identical(books.mergers, (old books).mergers)
  claim if succeeds and result {
    every number in 1..=books.batches.size {
      any Books.record(_, recorded, _) returned _ { recorded == number }
    }
  }

  claim has_heard_disputes(books) and keeps_disputes(books, old books)
  claim has_heard_closed_accounts(books, old books)
  claim if succeeds and is_every_reply_taken() { result and books.is_all_confirmed() }

  // What it saves on the way never goes back on the books that it was given, or on another save.
  claim before Storage.save(_, now) { follows(now, old books) }
  claim if succeeds { follows_last_save(books) }

  var is_current = true, wasted = 0s
  for number in 1..books.batches.size + 1 {
    invariant books.batches.size == (old books).batches.size
    invariant identical(books.mergers, (old books).mergers)
    invariant if is_current {
      every done in 1..number {
        any Books.record(_, recorded, _) returned _ { recorded == done }
      }
    }

    invariant if is_every_reply_taken() {
      is_current
        and wasted == 0s
        and every done in 1..number { books.batch(done).status is not :unconfirmed }
    }

    invariant books.is_sound() and books.keeps_history_of(old books) and follows_last_save(books)
    invariant has_heard_disputes(books) and keeps_disputes(books, old books)
    invariant has_heard_closed_accounts(books, old books)
    invariant every Books.record(_, recorded, _) returned _ { recorded < number }
    invariant every Books.record(_, refused, _) failed _ { refused < number }

    if wasted > patience {
      warn("gave up at batch {number}, because the service isn't answering")
      return false
    }

    // The books lose no line, so the reply is matched with all that this batch had at the start.
    prove every line: Line {
      if (old books).has_line(number, line) { books.has_line(number, line) }
    }

    began = Clock.monotonic()
    is_unconfirmed = books.batch(number).status is :unconfirmed
    news = if is_unconfirmed { service.withdraw(number) } else { service.statement(number) }
    if not hear_reply(store, edit books, number, news) {
      is_current = false
      wasted += Clock.monotonic() - began
    }
  }

  is_current
}

// Polls, and then sends all that can be sent today. A batch that can't be polled may hold news of a
// closed account, so that stops the sending unless `anyway` is set. Returns false if there was
// trouble, which it has reported.
pub fn send(store: Storage, service: Clearing, anyway: Bool) -> Bool {
  claim before send_batch(_, _, _, _) { anyway or last catch_up returned true }

  // Unless the clerk insists, no money leaves while any earlier batch may hold news.
  claim before Clearing.submit(_, batch) {
    anyway or every number in 1..batch.number {
      any Books.record(_, recorded, _) returned _ { recorded == number }
    }
  }

  // Even if they do, no money is sent for a day that the service disputes.
  claim before Clearing.submit(_, batch) {
    every Books.record(_, _, _) returned contradicted {
      every line in contradicted { not batch.pays_any_of(line.employee, line.period) }
    }
  }

  claim before Clearing.submit(_, batch) {
    every Books.record(known, number, _) failed _ {
      every line: Line {
        if known.has_line(number, line) { not batch.pays_any_of(line.employee, line.period) }
      }
    }
  }

  // Nor for one that it disputed in an earlier run, until that same batch agrees.
  claim before Clearing.submit(_, batch) {
    last Storage.load returned was and every number: Int, id: Text, period: Period {
      if was.is_disputed_in(number, id, period) and batch.pays_any_of(id, period) {
        is_settled(number, id, period)
      }
    }
  }

  // No money goes to a fund that a reply has said closed the account, whatever else that reply
  // said.
  claim before Clearing.submit(_, batch) {
    last Storage.load returned was
      and every Clearing.ask(_, _, _, number, _) returned news {
        every line in batch.lines {
          not was.has_line_among(number, news.closed, line.employee, line.fund)
        }
      }
  }

  // Nothing stops a send but a batch that can't be polled, or whose reply differs from the books.
  claim if succeeds and is_every_reply_taken() { send_batch called }

  // A line that the service went back on puts no other in dispute.
  claim before Books.start_batch(known, _) {
    every Books.record(_, number, _) returned lines { disputes_just(known, number, lines) }
  }

  // Polling can take long, so the choices are those of a date that's read once it's over.
  claim before catch_up(_, _, _, _) { calendar.today never called }
  claim before send_batch(_, _, _, date) { last calendar.today returned latest and date == latest }

  // No money goes to a fund that has merged by that date.
  claim before Clearing.submit(_, batch) {
    last Storage.load returned was
      and last calendar.today returned date
      and every line in batch.lines { not has_merged(was.mergers, line.fund, date) }
  }

  // A run submits at most one batch, and never one that an earlier run started.
  claim Clearing.submit.calls.size <= 1
  claim before Clearing.submit(_, batch) {
    last Storage.load returned was and batch.number > was.batches.size
  }

  claim before Storage.save(_, now) { last Storage.load returned was and follows(now, was) }

  var books = store.load()
  is_current = catch_up(store, service, edit books, if anyway { forever } else { usual_patience })
  store.save(books)

  if books.unconfirmed_batch() is some(number) {
    warn("nothing was sent, because batch {number} has to be confirmed first")
    return false
  }

  if not is_current and not anyway {
    warn("nothing was sent, because the books may be out of date; use --anyway to send regardless")
    return false
  }

  has_dispute = books.has_any_dispute()
  if has_dispute {
    warn("no more is sent for the lines in dispute, until the service agrees with the books")
  }

  prove every Books.record(_, number, _) returned lines {
    every line in lines {
      books.is_disputed_in(number, line.employee, line.period)
        and books.is_disputed(line.employee, line.period)
    }
  }

  prove every Books.record(known, number, _) failed _ {
    every line: Line {
      if known.has_line(number, line) { books.is_disputed(line.employee, line.period) }
    }
  }

  today = calendar.today()
  is_sent = send_batch(store, service, edit books, today)
  stuck = totals.cents_stuck(books, today)
  if stuck > 0 {
    Console.print("${money.show(stuck)} is stuck. The report says why.")
  }

  is_sent and is_current and not has_dispute
}

fn send_batch(store: Storage, service: Clearing, edit books: Books, today: Date) -> Bool {
  proved require books.is_sound() and books.is_all_confirmed()

  // A batch is on disk before it's sent, so a crash can't make its money look unsent.
  claim before Clearing.submit(_, batch) {
    last Storage.save(_, saved) returned _
      and saved.holds_as_unconfirmed(batch)
      and every line in batch.lines { not saved.is_closed(line.employee, line.fund) }
  }

  // It's sent once, under a new number, and each line goes where the books allow today.
  claim Clearing.submit.calls.size <= 1
  claim before Clearing.submit(_, batch) {
    batch.number == (old books).batches.size + 1 and every line in batch.lines {
      (old books).employees.get(line.employee) is some(payee)
        and payee.may_send(line, (old books).mergers, today)
    }
  }

  // Nothing that a dispute holds up is in it.
  claim before Clearing.submit(_, batch) {
    Books.record never called and every id: Text, period: Period {
      not (old books).is_disputed(id, period) or not batch.pays_any_of(id, period)
    }
  }

  claim before Storage.save(_, now) { follows(now, old books) }

  batch = books.start_batch(today) else {
    Console.print("Nothing to send.")
    return true
  }

  store.save(books)
  spec started = books

  // Not even a refusal frees the money, since an earlier attempt may have got through.
  has_taken_statement = hear_reply(store, edit books, batch.number, service.submit(batch))
    or hear_reply(store, edit books, batch.number, service.withdraw(batch.number))
  prove books.keeps_history_of(started)
  prove follows_last_save(books)
  if has_taken_statement { store.save(books) }

  match books.batch(batch.number).status {
    :accepted => Console.print("Sent {describe(batch)}.")
    :withdrawn => warn("withdrew {describe(batch)}; the next send will try that money again")
    :unconfirmed =>
      warn("couldn't confirm {describe(batch)}; the next run will find out if it went")
  }

  books.batch(batch.number).status is :accepted
}

fn describe(batch: NewBatch) -> Text {
  total = batch.lines.sum(line => i128(line.cents))
  "batch {batch.number} ({batch.lines.size.with_noun("line", "lines")}, ${money.show(total)})"
}

// ## Hearing a reply

// What the books made of a call's answer. With `taken` are the lines that the service went back on.
type Verdict = taken(contradicted: List<Line>) | refused | no_statement(why: Text)

// News is urgent if it has closed another account, or changed which lines are in dispute.
data Heard { verdict: Verdict, is_urgent: Bool }

// Records what a call found out about a batch, saves it if it's urgent, and then warns of any
// trouble. Returns true if the books took a statement.
fn hear_reply(store: Storage, edit books: Books, number: BatchNumber, take news: News) -> Bool {
  proved require books.is_sound()
  claim books.is_sound() and books.keeps_history_of(old books)
  claim books.batches.size == (old books).batches.size
  claim identical(books.mergers, (old books).mergers)
  claim if succeeds and result {
    any Books.record(_, recorded, _) returned _ { recorded == number }
  }

  claim has_heard_disputes(books) and keeps_disputes(books, old books)
  claim every Books.record(_, recorded, _) returned _ { recorded == number }
  claim every Books.record(_, refused, _) failed _ { refused == number }

  claim before Storage.save(_, now) { follows(now, old books) }
  claim Storage.save.calls.size <= 1
  claim every Storage.save(_, saved) returned _ { identical(saved, books) }

  // Whatever the verdict, each closed line that was sent in this batch closes its account.
  claim every line in (old news).closed {
    if (old books).has_line(number, line) { books.is_closed(line.employee, line.fund) }
  }

  // A newly closed account is on disk before anything else is asked or sent.
  claim if succeeds {
    every id: Text, fund: Fund {
      if books.is_closed(id, fund) and not (old books).is_closed(id, fund) {
        last Storage.save(_, saved) returned _ and saved.is_closed(id, fund)
      }
    }
  }

  // So is a new dispute.
  claim if succeeds {
    every id: Text, period: Period {
      if books.is_disputed_in(number, id, period)
          and not (old books).is_disputed_in(number, id, period) {
        last Storage.save(_, saved) returned _ and saved.is_disputed_in(number, id, period)
      }
    }
  }

  heard = record_news(edit books, number, news)

  // The run may not last until its next save, and the next run may not hear this batch.
  if heard.is_urgent { store.save(books) }
  warn_of_trouble(number, heard.verdict)
  heard.verdict is :taken(_)
}

fn record_news(edit books: Books, number: BatchNumber, take news: News) -> Heard {
  proved require books.is_sound()
  claim result.is_urgent
    or every id: Text, fund: Fund { books.is_closed(id, fund) == (old books).is_closed(id, fund) }

  claim result.is_urgent or every id: Text, period: Period {
    books.is_disputed_in(number, id, period) == (old books).is_disputed_in(number, id, period)
  }

  // This comes first, since a closed account counts even if the books take no statement.
  has_closed_more = books.close_accounts(number, news.closed)
  statement = match news.into_answer() {
    :statement(statement) => statement
    :no_statement(why) => return Heard { verdict: :no_statement(why), is_urgent: has_closed_more }
  }

  was_disputed = copy books.batch(number).disputed
  verdict = Verdict.taken(books.record(number, statement)) catch Mismatch(_) { Verdict.refused }
  Heard { verdict, is_urgent: has_closed_more or books.batch(number).disputed != was_disputed }
}

fn warn_of_trouble(number: BatchNumber, verdict: Verdict) {
  match verdict {
    :taken(contradicted) => for Line { employee, period, .. } in contradicted {
      warn("batch {number}: the service went back on what it said of {employee}, {period}")
    }
    :refused => warn("batch {number}: the service's copy differs from the books")
    :no_statement(why) => warn("batch {number}: {why}")
  }
}

// ## Terms for the claims

// The books are sound, and have lost nothing that `earlier` or the last save has.
spec fn follows(books: Books, earlier: Books) -> Bool {
  books.is_sound() and books.keeps_history_of(earlier) and follows_last_save(books)
}

spec fn follows_last_save(books: Books) -> Bool {
  if last Storage.save(_, saved) returned _ { books.keeps_history_of(saved) }
}

spec fn is_every_reply_taken() -> Bool {
  every Clearing.ask(_, _, _, _, _) returned news { news.answer is :statement(_) }
    and Books.record never failed
}

spec fn disputes_just(books: Books, number: Int, lines: [Line]) -> Bool {
  every id: Text, period: Period {
    books.is_disputed_in(number, id, period) == has_line_for(lines, id, period)
  }
}

// The books have each dispute that a reply has raised. If they took the reply, its batch has no
// other.
spec fn has_heard_disputes(books: Books) -> Bool {
  every Books.record(_, number, _) returned lines { disputes_just(books, number, lines) }
    and every Books.record(known, number, _) failed _ {
      every line: Line {
        if known.has_line(number, line) { books.is_disputed_in(number, line.employee, line.period) }
      }
    }
}

// The books have each account that a reply has closed, on a line that `earlier` has in that batch.
spec fn has_heard_closed_accounts(books: Books, earlier: Books) -> Bool {
  every Clearing.ask(_, _, _, number, _) returned news {
    every line in news.closed {
      if earlier.has_line(number, line) { books.is_closed(line.employee, line.fund) }
    }
  }
}

// Each dispute in `earlier` still stands, unless a reply for its own batch has agreed on its line.
pub spec fn keeps_disputes(books: Books, earlier: Books) -> Bool {
  every number: Int, id: Text, period: Period {
    not earlier.is_disputed_in(number, id, period)
      or books.is_disputed_in(number, id, period)
      or is_settled(number, id, period)
  }
}

spec fn is_settled(number: Int, id: Text, period: Period) -> Bool {
  any Books.record(_, recorded, _) returned contradicted {
    recorded == number and not has_line_for(contradicted, id, period)
  }
}
