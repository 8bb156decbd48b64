// Loading pay files.
import server/scenarios {
  CommandResult, Peers, check_all_or_nothing, check_concurrent, read_file, run_command, write_file,
}
import ../fake_clearing { FakeClearing }
import ../main { february, load_choices, load_pay, pay_header, refusal, with_payroll, with_tool }

with scenarios
with Peers = FakeClearing()

test "a pay file that's loaded twice is owed once" {
  with_tool(() => {
    expect run_command("pay pay.csv").stdout == "2 added, 0 amended, 0 unchanged.\n"
    saved = read_file("books/books.json")
    expect run_command("pay pay.csv").stdout == "0 added, 0 amended, 2 unchanged.\n"
    expect read_file("books/books.json") == saved
  })
}

test "a change to recorded pay or a deadline needs --amend" {
  with_tool(() => {
    _ = run_command("pay pay.csv")
    row = each("ann,{february},1100,12", "ann,2027-02-01,2027-02-28,2027-03-10,1000,12")
    expect load_pay(row).stderr.contains("use --amend")
    expect load_pay(row, "--amend").stdout == "0 added, 1 amended, 0 unchanged.\n"
    expect load_pay(row).stdout == "0 added, 0 amended, 1 unchanged.\n"
  })
}

test "one bad row keeps the whole file out" {
  (row, problem) = each(
    ("cy,{february},1,12", "cy has an earlier row for 2027-02-01 to 2027-02-28"),
    ("di,2027-02-28,2027-02-01,2027-03-09,1,12", "the period ends before it starts"),
    ("di,2027-02-01,2027-02-28,2027-03-10,1,12", "another deadline"),
    ("di,2027-02-01,2027-02-29,2027-03-09,1,12", "period_end"),
    (" ,{february},1,12", "can't be blank"),
    ("di,{february},-1,12", "pay"),
    ("di,{february},1.005,12", "pay"),
    ("di,{february},1,100.01", "rate_percent"),
    ("di,{february},1,000,12", "cell"),
  )
  with_tool(() => {
    result = load_pay("cy,{february},1,12\n{row}")
    expect result.exit_code == 1 and result.stderr.contains("line 3")
    expect result.stderr.contains(problem)
    expect read_file("books/books.json") is none
  })
}

test "a spreadsheet's spaces and empty rows are ignored, but a file needs a row" {
  with_tool(() => {
    expect load_pay(" ann , {february} , 1000 , 12\r\n,,,,,\r").exit_code == 0
    expect run_command("pay pay.csv").stdout == "1 added, 0 amended, 1 unchanged.\n"
    expect load_pay(",,,,,") == refusal("line 2: the file has no rows")
  })
}

test "a row that's reloaded with a corrected date isn't paid again" {
  with_payroll(() => {
    _ = run_command("send")
    saved = read_file("books/books.json")
    corrected = "2027-02-02,2027-02-28,2027-03-09"
    expect load_pay("cy,{corrected},1000,12\nann,{corrected},1000,12", each("", "--amend"))
      == refusal(
        "line 3: ann's pay for 2027-02-02 to 2027-02-28 overlaps 2027-02-01 to 2027-02-28; "
          + "use --overlap if both are owed"
      )
    expect read_file("books/books.json") == saved
    expect run_command("send").stdout == "Nothing to send.\n"
  })
}

test "two periods in one file can't share even a day" {
  with_tool(() => {
    result = load_pay(
      "ann,2026-12-01,2026-12-14,2026-12-23,2000,12\nann,2026-12-14,2026-12-28,2027-01-06,2000,12"
    )
    expect result.exit_code == 1 and result.stdout == "" and result.stderr.contains("overlaps")
    expect read_file("books/books.json") is none
  })
}

test "one file can move a wrong row, and a bonus run that overlaps can be amended later" {
  with_tool(() => {
    first = "ann,2026-12-01,2026-12-14,2026-12-23"
    corrected = "2026-12-02,2026-12-14,2026-12-23"
    bonus = "ann,2026-12-10,2026-12-10,2026-12-21"
    expect load_pay(
      "{first},2000,12\nann,2026-12-15,2026-12-28,2027-01-06,2000,12\nbob,{corrected},1000,12"
    ) == CommandResult { stdout: "3 added, 0 amended, 0 unchanged.\n" }

    moved = each("ann,{corrected},2000,12\n{first},0,12", "{first},0,12\nann,{corrected},2000,12")
    expect load_pay(moved, "--overlap").stderr.contains("use --amend")
    expect load_pay(moved, "--amend").stdout == "1 added, 1 amended, 0 unchanged.\n"
    expect load_pay("{first},2000,12", "--amend").stderr.contains("overlaps")
    expect load_pay("{bonus},400,12", "--overlap").stdout == "1 added, 0 amended, 0 unchanged.\n"
    expect load_pay("{bonus},500,12\nann,{corrected},2000,12", "--amend").stdout
      == "0 added, 1 amended, 1 unchanged.\n"

    expected = """
      Deadline    Pay period                  Owed  Delivered  Traveling  Ready   Stuck  Status
      2026-12-21  2026-12-10 to 2026-12-10   60.00       0.00       0.00   0.00   60.00  OVERDUE
      2026-12-23  2026-12-01 to 2026-12-14    0.00       0.00       0.00   0.00    0.00  done
      2026-12-23  2026-12-02 to 2026-12-14  360.00       0.00       0.00   0.00  360.00  OVERDUE
      2027-01-06  2026-12-15 to 2026-12-28  240.00       0.00       0.00   0.00  240.00  OVERDUE

      Pay period                Employee  Amount  Held up
      2026-12-10 to 2026-12-10  ann        60.00  stuck: needs a fund choice dated today or earlier
      2026-12-02 to 2026-12-14  ann       240.00  stuck: needs a fund choice dated today or earlier
      2026-12-02 to 2026-12-14  bob       120.00  stuck: needs a fund choice dated today or earlier
      2026-12-15 to 2026-12-28  ann       240.00  stuck: needs a fund choice dated today or earlier
      """
    expect run_command("report") == CommandResult { stdout: "{expected}\n" }
  })
}

test "pay that's loaded again under another spelling of an id isn't paid again" {
  with_payroll(() => {
    _ = run_command("send")
    _ = load_choices("Ann,2027-01-01,A,1")
    expect load_pay("Ann,{february},1000,12", each("", "--amend")) == refusal(
      "line 2: Ann's pay for 2027-02-01 to 2027-02-28 overlaps ann's for 2027-02-01 to 2027-02-28; "
        + "use --overlap if both are owed"
    )
    expect run_command("send").stdout == "Nothing to send.\n"
  })
}

test "one file can't have a period under two ids that count as one, without --overlap" {
  with_tool(() => {
    rows = "007,{february},1000,12\n7,{february},500,12"
    expect load_pay(rows) == refusal(
      "line 2: 007's pay for 2027-02-01 to 2027-02-28 overlaps 7's for 2027-02-01 to 2027-02-28; "
        + "use --overlap if both are owed"
    )
    expect load_pay(rows, "--overlap").stdout == "2 added, 0 amended, 0 unchanged.\n"
    expect load_pay(rows).stdout == "0 added, 0 amended, 2 unchanged.\n"
    expect run_command("history 7").stdout.starts_with("Owed 60.00 ")
    expect run_command("history 07").exit_code == 1
  })
}

test "a period of over 366 days, or a deadline before its period, keeps the whole file out" {
  (dates, problem) = each(
    ("2026-12-01,2062-12-14,2026-12-23", "2026-12-01 to 2062-12-14 has more than 366 days"),
    ("2025-12-01,2026-12-02,2026-12-11", "2025-12-01 to 2026-12-02 has more than 366 days"),
    ("2025-12-01,2026-12-02,2024-12-11", "2025-12-01 to 2026-12-02 has more than 366 days"),
    ("2026-11-01,2026-11-14,2026-10-31", "the deadline is before the period's first day"),
    ("2027-02-01,2027-02-28,2026-03-09", "the deadline is before the period's first day"),
  )
  with_payroll(() => {
    saved = read_file("books/books.json")
    rows = "cy,2025-12-01,2026-12-01,2025-12-01,100,12\nann,{dates},1000,12"
    expect load_pay(rows, each("", "--amend --overlap")) == refusal("line 3: {problem}")
    expect read_file("books/books.json") == saved
  })
}

test "whatever fails, a pay file is loaded whole or not at all" {
  with_tool(() => check_all_or_nothing("pay pay.csv"))
}

test "two files that are loaded at once are both kept" {
  with_tool(() => {
    write_file("more.csv", "{pay_header}cy,{february},1,12\n")
    check_concurrent("pay pay.csv", "pay more.csv")
  })
}
