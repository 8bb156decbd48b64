// Books that earlier versions wrote still open, and keep their meaning.
import server/scenarios { CommandResult, Peers, run_command, write_file }
import ../fake_clearing { FakeClearing }
import ../main {
  closed_at_a, closed_warning, expect_never_bounced, expect_retry, load_choices, load_mergers,
  load_pay, merge, with_tool,
}
import ./old_books {
  books_before_disputes, books_before_mergers, books_before_retries, books_with_retries,
}

with scenarios
with Peers = FakeClearing()

test "books that were saved before disputes were kept still open" {
  with_tool(() => {
    write_file("books/books.json", books_before_disputes)
    expect run_command("history ann").stdout.lines().last_items(2) == [
      "2026-12-01 to 2026-12-14  480.00  2027-01-07  batch 1 to CLOSED01, returned (account closed)",
      "2026-12-01 to 2026-12-14  480.00              stuck: CLOSED01 closed the account; needs a choice of another fund",
    ]
  })
}

test "money that bounced as merged in older books follows a merger" {
  with_tool(() => {
    write_file("books/books.json", books_before_mergers("fund_merged"))
    expect run_command("history ann").stdout.ends_with(
      "stuck: A bounced a payment (fund merged: now B); needs a merger dated today or earlier, "
        + "or a choice dated after 2026-01-01\n"
    )

    _ = load_mergers("A,2026-12-20,B")
    history = run_command("history ann").stdout
    expect history.count("batch 1 to A, returned") == 2
    expect history.count("ready for B (merged from A)") == 2
  })
}

test "a refusal in older books counts, though a bounce for a merger came after it" {
  with_tool(() => {
    write_file("books/books.json", books_before_mergers("other"))
    if each(false, true) { expect load_mergers("A,2026-12-20,B").exit_code == 0 }
    expect run_command("report").stdout
        .count("stuck: A bounced a payment (refused); needs a choice dated after 2026-01-01\n")
      == 2
  })
}

test "a retry works on books from before retries, and the history keeps each bounce" {
  with_tool(() => {
    write_file("books/books.json", books_before_retries())
    expect_never_bounced("Z")
    expect_retry("a", "300.00")
    after_retry = """
      Deadline    Pay period                  Owed  Delivered  Traveling   Ready  Stuck  Status
      2026-12-23  2026-12-01 to 2026-12-14  468.00      12.00     120.00  300.00  36.00  OVERDUE

      Pay period                Employee  Amount  Held up
      2026-12-01 to 2026-12-14  bob       120.00  traveling: batch 1 to A, bounced (refused), with 0.00 back
      2026-12-01 to 2026-12-14  dan        36.00  stuck: B bounced a payment (refused); needs a choice dated after 2026-01-01
      """
    expect run_command("report") == CommandResult { stdout: "{after_retry}\n" }

    cat = """
      Owed 60.00 = delivered 0.00 + in transit 0.00 + unsent 60.00

      Chosen from  Fund  Account
      2026-01-01   A     3

      Pay period                Amount  Sent        Where it is
      2026-12-01 to 2026-12-14   60.00  2026-12-15  batch 1 to A, returned (fund merged)
      2026-12-01 to 2026-12-14   60.00              ready for A
      """
    expect run_command("history cat") == CommandResult { stdout: "{cat}\n" }

    expect_retry("A", "0.00")
    merge("B", "C")
    expect_retry("B", "36.00")
    dan = """
      Owed 36.00 = delivered 0.00 + in transit 0.00 + unsent 36.00

      Chosen from  Fund  Account
      2026-01-01   B     4

      Pay period                Amount  Sent        Where it is
      2026-12-01 to 2026-12-14   36.00  2026-12-15  batch 1 to B, returned (refused)
      2026-12-01 to 2026-12-14   36.00              ready for C (merged from B)
      """
    expect run_command("history dan") == CommandResult { stdout: "{dan}\n" }
  })
}

test "a retry works on books from before mergers" {
  with_tool(() => {
    write_file("books/books.json", books_before_mergers(each("other", "fund_merged")))
    expect_retry("A", "480.00")
    expect run_command("history ann").stdout.count("ready for A") == 2
  })
}

test "money that may have been paid twice shows as disputed, and not as done" {
  with_tool(() => {
    write_file("books/books.json", books_with_retries())
    expected = """
      Deadline    Pay period                  Owed  Delivered  Traveling  Ready  Stuck  Status
      2026-12-23  2026-12-01 to 2026-12-14  360.00     360.00       0.00   0.00   0.00  DISPUTED
      2026-12-24  2026-12-01 to 2062-12-14   12.00       0.00       0.00   0.00  12.00  OVERDUE
      2027-01-06  2026-12-15 to 2026-12-28   60.00       0.00       0.00   0.00  60.00  OVERDUE

      Pay period                Employee  Amount  Held up
      2026-12-01 to 2026-12-14  ann       240.00  in dispute: batch 1 to A, returned (refused)
      2026-12-01 to 2062-12-14  dan        12.00  stuck: needs a fund choice dated today or earlier
      2026-12-15 to 2026-12-28  007        60.00  stuck: {closed_at_a}
      """
    expect run_command("report") == CommandResult { stdout: "{expected}\n" }

    history = """
      Owed 240.00 = delivered 240.00 + in transit 0.00 + unsent 0.00

      Chosen from  Fund  Account
      2026-01-01   A     1

      Pay period                Amount  Sent        Where it is
      2026-12-01 to 2026-12-14  240.00  2026-12-31  in dispute: batch 1 to A, returned (refused)
      2026-12-01 to 2026-12-14  240.00  2027-01-04  batch 2 to A, delivered
      """
    expect run_command("history ann") == CommandResult { stdout: "{history}\n" }
  })
}

test "a choice of a fund that older books have as closed gives a warning" {
  with_tool(() => {
    write_file("books/books.json", books_with_retries())
    expect load_choices("007,2027-01-01,a,9\n7,2027-01-01,a,9") == CommandResult {
      stdout: "2 added, 0 amended, 0 unchanged.\n",
      stderr: closed_warning(2, "007", "A"),
    }
  })
}

test "a choice is warned of if a merger that has begun leads it to a fund that older books closed" {
  with_tool(() => {
    write_file("books/books.json", books_with_retries())
    expect load_mergers("X,2026-06-01,A\nY,2099-01-01,A")
      == CommandResult { stdout: "2 added, 0 amended, 0 unchanged.\n" }
    expect load_choices("bob,2027-01-01,X,2\n007,2027-01-01,Y,3\n007,2027-01-02,x,3")
      == CommandResult {
        stdout: "3 added, 0 amended, 0 unchanged.\n",
        stderr: closed_warning(4, "007", "A"),
      }
  })
}

test "older books refuse new faults in pay, and one file can mend the ones that they have" {
  with_tool(() => {
    write_file("books/books.json", books_with_retries())
    for (row, options, problem) in [
      ("Bob,2026-12-01,2026-12-14,2026-12-23,1000,12", "", "overlaps"),
      ("7,2026-12-28,2027-01-03,2027-01-06,500,12", "--amend", "overlaps"),
      ("cy,2025-12-01,2026-12-02,2026-12-11,100,12", "--amend --overlap", "366 days"),
      ("cy,2026-11-01,2026-11-14,2026-10-31,100,12", "", "deadline is before"),
    ] {
      result = load_pay(row, options)
      expect result.exit_code == 1 and result.stdout == "" and result.stderr.contains(problem)
    }

    mended = """
      dan,2026-12-01,2062-12-14,2026-12-24,0,12
      dan,2026-12-01,2026-12-14,2026-12-23,100,12
      cy,2025-12-01,2026-12-01,2025-12-01,100,12
      Bob,2026-12-15,2026-12-28,2027-01-06,1000,12
      7,2026-12-15,2026-12-28,2027-01-06,500,12
      007,2026-12-15,2026-12-28,2027-01-06,0,12
      """
    expect load_pay(mended, "--amend")
      == CommandResult { stdout: "4 added, 2 amended, 0 unchanged.\n" }
  })
}
