// resender [--books FOLDER] COMMAND
//
// Sends retirement contributions through a clearing service, and follows each amount that bounces.
import cli
import client
import csv
import io
import system
import ./books { Books, NeverBounced }
import ./calendar { BadZone }
import ./clearing { Clearing }
import ./contribution { Contribution }
import ./exchange
import ./funds
import ./money
import ./report { warn }
import ./sheets { BadRow, Receipt }
import ./storage { Damaged, NoBooks, Storage }
import ./totals

// Whatever a command saves is sound, and keeps the history in the books that it loaded, apart from
// what a retry lifts. It starts afresh only if there were none.
claim before Storage.save(_, now) {
  now.is_sound()
    and ((last Storage.load returned was and now.keeps_history_of(was))
      or (last Storage.load returned was
        and last Books.retry(_, fund) returned _
        and now.is_after_retry(was, fund))
      or Storage.load failed NoBooks)
}

// No save goes back to books from before an earlier one, which would forget a batch that has left.
claim before Storage.save(_, now) {
  if last Storage.save(_, earlier) returned _ { now.keeps_history_of(earlier) }
}

// Only the service can end a dispute.
claim before Storage.save(_, now) {
  if last Storage.load returned was { exchange.keeps_disputes(now, was) }
}

claim never uses files except [files.read, storage.open, storage.open_or_create, Storage.save]

// The books take no statement but the one that the service has just given for that batch.
claim before Books.record(_, number, statement) {
  last Clearing.ask(_, _, _, asked, _) returned news
    and asked == number
    and news.answer == :statement(statement)
}

// Nor do they close an account on anything but that reply's word.
claim before Books.close_accounts(_, number, lines) {
  last Clearing.ask(_, _, _, asked, _) returned news and asked == number and news.closed == lines
}

// Nothing but a statement may settle a payment, and so free its money.
claim never uses Contribution.record except [Books.record]

// Mergers change only by the clerk's own file.
claim never uses Books.set_mergers except [sheets.load_mergers]

// send_batch is proved to save a batch first, so nothing else may submit one.
claim never uses Clearing.submit except [exchange.send_batch]

// send is proved to poll first, so nothing else may start a batch.
claim never uses exchange.send_batch except [exchange.send]

// Sends retirement contributions, and resends the ones that bounce.
data Options {
  books: cli.File?,  // the folder that holds the books (default: books)
  command: Command,
}

type Command =
  | pay(file: cli.File, Pay)  // record pay, rates and deadlines from a CSV file
  | choices(file: cli.File, Choices)  // record employees' dated fund choices from a CSV file
  | mergers(file: cli.File?, Mergers)  // record funds' mergers from a CSV file, or list them
  | send(Send)  // poll, and then send all the money that has a fund to go to
  | poll  // ask the clearing service what became of the batches, and report
  | retry(fund: Text)  // lift the bounces heard so far from a fund, apart from closed accounts
  | report  // show where each pay period's money is, by deadline
  | history(employee: Text)  // show one employee's choices and payments

data Pay is cli.Cli {
  amend: Bool,    // let rows replace what's already recorded
  overlap: Bool,  // let an employee be owed for periods that share a day, as in a bonus run
}

data Choices is cli.Cli {
  amend: Bool,  // let rows replace what's already recorded
}

data Mergers is cli.Cli {
  amend: Bool,  // let rows replace or cancel what's already recorded
}

data Send is cli.Cli {
  anyway: Bool,  // send what isn't in dispute, even if an earlier batch gives trouble
}

Options is cli.Cli { books as "--books FOLDER", command as "COMMAND" }

// Input that the command refuses, with the message for the user.
data Refused { message: Text }

// Records a file whole or not at all.
fn load_sheet(
  folder: Path,
  file: Path,
  load: fn(edit Books, Str) -> Receipt fails BadRow | csv.ParseError | csv.RecordError,
) {
  text = io.read_text(file) catch e { fail Refused { message: e.unquoted() } }
  store = storage.open_or_create(folder)
  var books = store.load() catch NoBooks(_) { Books() }
  receipt = load(edit books, text) catch e {
    problem = match e {
      BadRow(row) => "line {row.line}: {row.problem}"
      csv.ParseError(error) => "{error}"
      csv.RecordError(error) => "{error}"
    }

    fail Refused { message: "nothing was recorded: {problem}" }
  }

  store.save(books)
  Console.print("{receipt.added} added, {receipt.amended} amended, {receipt.unchanged} unchanged.")

  // There may be thousands of warnings, and other runs needn't wait while they're read.
  drop(store)
  for warning in receipt.warnings { warn(warning) }
}

// A setting in the environment that's missing or wrong.
data BadSetting { message: Text }

// `work` returns false if it had trouble with the service.
fn with_service<E>(work: fn(Clearing) -> Bool fails E) -> u8 {
  service = clearing.from_env() catch e { fail BadSetting { message: "{e}" } }
  if work(service) { 0 } else { 3 }
}

fn print_history(books: Books, id: Str) {
  if not books.employees.has(id) { fail Refused { message: "the books have no employee {id}" } }
  Console.print(report.history(books, id, calendar.today()).trim_end())
}

fn retry(folder: Path, name: Str) {
  // If it goes well, the retry is saved.
  claim if succeeds {
    last Storage.load returned was
      and last Storage.save(_, now) returned _
      and funds.read_fund(name) is some(fund)
      and now.is_after_retry(was, fund)
  }

  fund = funds.read_fund(name) else fail Refused { message: funds.spelling_rule }
  store = storage.open(folder)
  var books = store.load()
  today = calendar.today()
  was_stuck = totals.cents_stuck(books, today)
  books.retry(fund) catch NeverBounced(_) {
    fail Refused { message: "{fund} has never bounced a line, as far as the books have heard" }
  }

  freed = was_stuck - totals.cents_stuck(books, today)
  store.save(books)
  Console.print("${money.show(freed)} is no longer stuck.")
}

fn run(options: Options) -> u8 {
  // Bounces are lifted only for a fund that the clerk names in a retry.
  claim before Books.retry(_, fund) {
    options.command is :retry(name) and funds.read_fund(name) == fund
  }

  folder: Path = options.books?.path() else "books"
  match options.command {
    :pay(file, pay) => load_sheet(folder, file.path(), (edit books, text) => {
      sheets.load_pay(edit books, text, pay.amend, pay.overlap)
    })
    :choices(file, choices) => load_sheet(folder, file.path(), (edit books, text) => {
      sheets.load_choices(edit books, text, choices.amend)
    })
    :mergers(some(file), mergers) => load_sheet(folder, file.path(), (edit books, text) => {
      sheets.load_mergers(edit books, text, mergers.amend)
    })
    :mergers(none, _) =>
      Console.print(report.list_mergers(storage.read(folder), calendar.today()).trim_end())
    :send(send) =>
      return with_service(service => { exchange.send(storage.open(folder), service, send.anyway) })
    :poll => return with_service(service => { exchange.poll(storage.open(folder), service) })
    :retry(name) => retry(folder, name)
    :report => Console.print(report.by_deadline(storage.read(folder), calendar.today()).trim_end())
    :history(id) => print_history(storage.read(folder), id)
  }

  0
}

fn complain(exit_code: u8, message: Str) -> u8 {
  io.report(exit_code, "resender: {system.unquoted_line(message)}")
}

fn main() -> u8 {
  options = cli.read<Options>("resender") catch e { return cli.report(e) }

  // The pool is quiet because each failed call is reported with its batch.
  with Http = client.new_pool(quiet: true) { run(options) } catch failure {
    match failure {
      Refused(refused) => complain(1, refused.message)
      BadSetting(bad) => complain(2, bad.message)
      BadZone(bad) => complain(2, bad.message)
      NoBooks(_) =>
        complain(2, "there are no books in that folder; load pay first, or check --books")
      Damaged(damaged) => complain(2, "the books are damaged: {damaged.problem}")
      io.Error(error) => complain(2, "can't read or save the books: {error.unquoted()}")
    }
  }
}
