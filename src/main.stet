// resender [--books FOLDER] COMMAND
//
// Sends retirement contributions through a clearing service, and follows each amount that bounces.
import cli
import csv
import io
import json
import system
import ./books { Books }
import ./sheets { BadRow, Tally }
import ./storage { NoBooks }

// Sends retirement contributions, and resends the ones that bounce.
data Options {
  books: cli.File?,  // the folder that holds the books (default: books)
  command: Command,
}

type Command =
  | pay(file: cli.File, Load)      // record pay, rates and deadlines from a CSV file
  | choices(file: cli.File, Load)  // record employees' dated fund choices from a CSV file

data Load is cli.Cli {
  amend: Bool,  // let rows replace what's already recorded
}

Options is cli.Cli { books as "--books FOLDER", command as "COMMAND" }

// Input that the command refuses, with the message for the user.
data Refused { message: Text }

fn load_sheet(
  folder: Path,
  file: Path,
  load: fn(edit Books, Str) -> Tally fails BadRow | csv.ParseError | csv.RecordError,
) {
  text = io.read_text(file) catch e { fail Refused { message: e.unquoted() } }
  store = storage.open_or_create(folder)
  var books = store.load() catch NoBooks(_) { Books() }
  tally = load(edit books, text) catch e {
    problem = match e {
      BadRow(row) => "line {row.line}: {row.problem}"
      csv.ParseError(error) => "{error}"
      csv.RecordError(error) => "{error}"
    }

    fail Refused { message: "nothing was recorded: {problem}" }
  }

  store.save(books)
  Console.print("{tally.added} added, {tally.amended} amended, {tally.unchanged} unchanged.")
}

fn run(options: Options) {
  folder: Path = options.books?.path() else "books"
  match options.command {
    :pay(file, load) => load_sheet(folder, file.path(), (edit books, text) => {
      sheets.load_pay(edit books, text, load.amend)
    })
    :choices(file, load) => load_sheet(folder, file.path(), (edit books, text) => {
      sheets.load_choices(edit books, text, load.amend)
    })
  }
}

fn complain(exit_code: u8, message: Str) -> u8 {
  io.report(exit_code, "resender: {system.unquoted_line(message)}")
}

fn main() -> u8 {
  options = cli.read<Options>("resender") catch e { return cli.report(e) }
  run(options) catch failure {
    return match failure {
      Refused(refused) => complain(1, refused.message)
      NoBooks(_) =>
        complain(2, "there are no books in that folder; load pay first, or check --books")
      json.Error(error) => complain(2, "the books are damaged: {error}")
      io.Error(error) => complain(2, "can't read or save the books: {error.unquoted()}")
    }
  }

  0
}
