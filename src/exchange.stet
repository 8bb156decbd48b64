// The order in which the books are saved and the clearing service is called.
import system
import time { Date }
import ./books { Books, Mismatch, NewBatch, Statement }
import ./clearing { Clearing, NoStatement }
import ./contribution { BatchNumber }
import ./money
import ./storage { Storage }

// Sends all that can be sent today. Returns false if there was trouble, which it has reported.
pub fn send(store: Storage, service: Clearing, today: Date) -> Bool {
  // A batch is on disk before it's sent, so a crash can't make its money look unsent.
  claim before Clearing.submit(_, batch) {
    any Storage.save(_, saved) returned _ { saved.batches.size == batch.number }
  }

  var books = store.load()
  if books.unconfirmed_batch() is some(number) {
    if not update(edit books, number, () => service.withdraw(number)) {
      warn("nothing was sent, because batch {number} has to be confirmed first")
      return false
    }

    store.save(books)
  }

  batch = books.start_batch(today) else {
    Console.print("Nothing to send.")
    return true
  }

  store.save(books)

  // Not even a refusal frees the money, since an earlier attempt may have got through.
  is_answered = update(edit books, batch.number, () => service.submit(batch))
    or update(edit books, batch.number, () => service.withdraw(batch.number))
  if is_answered { store.save(books) }

  match books.batch(batch.number).status {
    :accepted => Console.print("Sent {describe(batch)}.")
    :withdrawn => warn("withdrew {describe(batch)}; the next send will try that money again")
    :unconfirmed =>
      warn("couldn't confirm {describe(batch)}; the next run will find out if it went")
  }

  books.batch(batch.number).status is :accepted
}

// Records the statement that `ask` gets. Returns false if there was trouble, which it has reported.
fn update(
  edit books: Books,
  number: BatchNumber,
  ask: fn() -> Statement fails NoStatement,
) -> Bool {
  contradicted = books.record(number, ask()) catch e {
    warn(match e {
      NoStatement(failure) => "batch {number}: {failure.why}"
      Mismatch(_) => "batch {number}: the service's copy differs from the books"
    })

    return false
  }

  for line in contradicted {
    warn("batch {number}: the service went back on what it said of {line.employee}, {line.period}")
  }

  contradicted.is_empty()
}

fn describe(batch: NewBatch) -> Text {
  total = batch.lines.sum(line => i128(line.cents))
  "batch {batch.number} ({batch.lines.size.with_noun("line", "lines")}, ${money.show(total)})"
}

fn warn(message: Str) { Log.line("resender: {system.unquoted_line(message)}") }
