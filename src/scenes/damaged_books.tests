// Books that are damaged are reported, and left alone.
import json
import server/scenarios { Peers, read_file, run_command, write_file }
import ../fake_clearing { FakeClearing }
import ../main { load_mergers, with_first_batch, with_payroll, with_tool }
import ./old_books { books_before_disputes }

with scenarios
with Peers = FakeClearing()

test "damaged books are reported, and not replaced" {
  with_tool(() => {
    _ = run_command("pay pay.csv")
    saved = read_file("books/books.json") else panic("the books were saved")
    damaged = each("{saved.first_bytes(50)}", saved.replace(`"unsent":12000`, `"unsent":12001`))
    write_file("books/books.json", damaged)
    result = run_command("pay pay.csv")
    expect result.exit_code == 2 and result.stderr.contains("the books are damaged")
    expect read_file("books/books.json") == damaged
  })
}

test "books that hold only an empty object are damaged, and not empty" {
  with_tool(() => {
    write_file("books/books.json", "\{}")
    result = run_command(each("report", "history ann", "pay pay.csv", "poll", "send", "retry A"))
    expect result.exit_code == 2 and result.stdout == "" and result.stderr.contains("damaged")
    expect read_file("books/books.json") == "\{}"
  })
}

// Each way to leave one member out of an object in the tree.
fn without_a_member(tree: json.Tree) -> List<json.Tree> {
  var trees = List<json.Tree>()
  match tree {
    :object(fields) => for at, name in fields.names {
      // An employee's id and a fund's aren't fields, a bounce's details are only ever shown, and
      // older books have no disputes or mergers.
      if not ["ann", "A", "note", "returned_cents", "disputed", "mergers"].has(name) {
        var shorter = copy tree
        _ = shorter.remove(name)
        trees.push(shorter)
      }

      for inner in without_a_member(fields.values[at]) {
        var changed = copy tree
        _ = changed.put(name, inner)
        trees.push(changed)
      }
    }
    :list(items) => for at, item in items {
      for inner in without_a_member(item) {
        var changed = copy items
        changed[at] = inner
        trees.push(:list(changed))
      }
    }
    else => {}
  }

  trees
}

test "books that lack any field that the program has always written are damaged" {
  with_tool(() => {
    write_file("books/books.json", books_before_disputes)
    if each(false, true) { expect load_mergers("A,2027-01-01,B").exit_code == 0 }
    saved = read_file("books/books.json") else panic("the books were written")
    opened = without_a_member(json.parse(saved).tree()).filter(tree => {
      write_file("books/books.json", tree.json())
      not run_command("report").stderr.contains("the books are damaged")
    })

    expect opened.size == 0
  })
}

test "books that name a missing deadline or batch, or repeat a batch, are reported as damaged" {
  with_first_batch(() => {
    Peers.bounce(1, "ann", "account_closed")
    expect run_command("send").exit_code == 0
    saved = read_file("books/books.json") else panic("the books were saved")
    (whole, broken) = each(
      (`"deadlines":[[{"start":"2027-02-01"`, `"deadlines":[[{"start":"2027-02-02"`),
      (`"batch":1`, `"batch":10`),
      (`"batch":2`, `"batch":3`),
      (`"batch":2`, `"batch":1`),
    )
    write_file("books/books.json", saved.replace(whole, broken))
    result = run_command(each("send", "report", "history ann"))
    expect result.exit_code == 2 and result.stderr.contains("the books are damaged")
  })
}

test "books whose mergers go in a circle are reported as damaged" {
  with_payroll(() => {
    _ = load_mergers("A,2027-01-01,B")
    saved = read_file("books/books.json") else panic("the books were saved")
    write_file("books/books.json", saved.replace(`"successor":"B"`, `"successor":"A"`))
    result = run_command(each("send", "report", "history ann"))
    expect result.exit_code == 2 and result.stderr.contains("the books are damaged")
  })
}
