// The folder that holds the books. They're one file, which is replaced whole or not at all.
import io
import json { Json }
import ./books { Books }

pub data NoBooks {}
pub data Damaged { problem: Text }

// Holds the folder's lock, so that only one run at a time changes the books or calls the service.
pub unique type Storage { folder: Path, lock: io.Lock }

pub fn open(folder: Path) -> Storage {
  if not io.exists(folder) { fail NoBooks {} }
  Storage { folder, lock: io.lock("{folder}/") }
}

pub fn open_or_create(folder: Path) -> Storage {
  io.make_private_folders(folder)
  open(folder)
}

// The lists that the program has always written. Books would read a missing one as empty, and a
// saved field's default can't be taken away, so the file also has to read as an Outline.
data Outline is Json {
  employees: Map<Text, EmployeeOutline>,
  deadlines: List<(Unread, Text)>,
  batches: List<Unread>,
}

data EmployeeOutline {
  stet_version: Int?,  // Unlike other members, this one is refused unless it's declared.
  contributions: List<(Unread, ContributionOutline)>,
  choices: List<Unread>,
  closed_funds: List<Text>,
  bounced_choices: List<(Unread, Unread)>,
}

data ContributionOutline { payments: List<Unread> }

// Any object, whose members are skipped.
data Unread {}

// Needs no lock, since a save never leaves part of a file.
pub fn read(folder: Path) -> Books {
  claim if succeeds { result.is_sound() }

  saved = io.read("{folder}/books.json") catch io.Error { reason: :missing, .. } { fail NoBooks {} }
  books = json.decode_saved<Books>(saved) catch e { fail Damaged { problem: "{e}" } }
  _ = json.decode<Outline>(saved) catch e { fail Damaged { problem: "{e}" } }
  if books.find_damage() is some(problem) { fail Damaged { problem } }
  books
}

pub fn Storage.load(self) -> Books {
  claim if succeeds { result.is_sound() }

  read(@folder)
}

pub fn Storage.save(self, books: Books) {
  claim if succeeds {
    any io.save(_, contents, durable) returned _ {
      durable and contents == json.encode(books).bytes
    }
  }

  io.save("{@folder}/books.json", json.encode(books))
}
