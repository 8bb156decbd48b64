// These tests run the real main on a simulated machine, where it's 2027-03-01 at 09:00 UTC.
import server/scenarios {
  CommandResult, check_all_or_nothing, check_concurrent, read_file, run_command, write_file,
}

with scenarios

const pay_header = "employee,period_start,period_end,deadline,pay,rate_percent\n"
const february = "2027-02-01,2027-02-28,2027-03-09"

fn with_tool(story: fn()) {
  pay = "{pay_header}ann,{february},1000,12\nbob,{february},2000.50,11.5\n"
  scenarios.run(main, autostart: false, files: [("pay.csv", pay)], story)
}

fn load_pay(rows: Str, options: Str = "") -> CommandResult {
  write_file("rows.csv", "{pay_header}{rows}\n")
  run_command("pay rows.csv {options}")
}

fn load_choices(rows: Str, options: Str = "") -> CommandResult {
  write_file("rows.csv", "employee,date,fund,account\n{rows}\n")
  run_command("choices rows.csv {options}")
}

fn refusal(problem: Str) -> CommandResult {
  CommandResult { exit_code: 1, stderr: "resender: nothing was recorded: {problem}\n" }
}

// ## Pay

test "a pay file that's loaded twice is owed once" {
  with_tool(() => {
    expect run_command("pay pay.csv").stdout == "2 added, 0 amended, 0 unchanged.\n"
    saved = read_file("books/books.json")
    expect run_command("pay pay.csv").stdout == "0 added, 0 amended, 2 unchanged.\n"
    expect read_file("books/books.json") == saved
  })
}

test "a change to recorded pay or a deadline needs --amend" {
  with_tool(() => {
    _ = run_command("pay pay.csv")
    row = each("ann,{february},1100,12", "ann,2027-02-01,2027-02-28,2027-03-10,1000,12")
    expect load_pay(row).stderr.contains("use --amend")
    expect load_pay(row, "--amend").stdout == "0 added, 1 amended, 0 unchanged.\n"
    expect load_pay(row).stdout == "0 added, 0 amended, 1 unchanged.\n"
  })
}

test "one bad row keeps the whole file out" {
  (row, problem) = each(
    ("cy,{february},1,12", "cy has an earlier row for 2027-02-01 to 2027-02-28"),
    ("di,2027-02-28,2027-02-01,2027-03-09,1,12", "the period ends before it starts"),
    ("di,2027-02-01,2027-02-28,2027-03-10,1,12", "another deadline"),
    ("di,2027-02-01,2027-02-29,2027-03-09,1,12", "period_end"),
    (" ,{february},1,12", "can't be blank"),
    ("di,{february},-1,12", "pay"),
    ("di,{february},1.005,12", "pay"),
    ("di,{february},1,100.01", "rate_percent"),
    ("di,{february},1,000,12", "cell"),
  )
  with_tool(() => {
    result = load_pay("cy,{february},1,12\n{row}")
    expect result.exit_code == 1 and result.stderr.contains("line 3")
    expect result.stderr.contains(problem)
    expect read_file("books/books.json") is none
  })
}

test "a spreadsheet's spaces and empty rows are ignored, but a file needs a row" {
  with_tool(() => {
    expect load_pay(" ann , {february} , 1000 , 12\r\n,,,,,\r").exit_code == 0
    expect run_command("pay pay.csv").stdout == "1 added, 0 amended, 1 unchanged.\n"
    expect load_pay(",,,,,") == refusal("line 2: the file has no rows")
  })
}

// ## Choices

test "an employee has one choice for each date" {
  with_tool(() => {
    expect load_choices("ann,2027-01-01,A,1\nann,2027-02-01,B,2").stdout
      == "2 added, 0 amended, 0 unchanged.\n"
    expect load_choices("ann,2027-01-01,a,1").stdout == "0 added, 0 amended, 1 unchanged.\n"
    expect load_choices("ann,2027-01-01,C,1") == refusal(
      "line 2: ann already has another choice dated 2027-01-01; use --amend to replace it"
    )
    expect load_choices("ann,2027-01-01,C,1\nann,2027-01-01,D,1", "--amend")
      == refusal("line 3: ann has an earlier row for 2027-01-01")
    expect load_choices("ann,2027-01-01,C,1", "--amend").stdout
      == "0 added, 1 amended, 0 unchanged.\n"
    expect load_choices("ann,2027-01-01,C,1").stdout == "0 added, 0 amended, 1 unchanged.\n"
  })
}

test "a choice needs a fund's identifier and an account" {
  with_tool(() => {
    row = each("ann,2027-01-01,,1", "ann,2027-01-01,A & B,1", "ann,2027-01-01,A,")
    expect load_choices(row).exit_code == 1
  })
}

// ## The books

test "damaged books are reported, and not replaced" {
  with_tool(() => {
    _ = run_command("pay pay.csv")
    saved = read_file("books/books.json") else panic("the books were saved")
    damaged = each("{saved.first_bytes(50)}", saved.replace(`"unsent":12000`, `"unsent":12001`))
    write_file("books/books.json", damaged)
    result = run_command("pay pay.csv")
    expect result.exit_code == 2 and result.stderr.contains("the books are damaged")
    expect read_file("books/books.json") == damaged
  })
}

test "whatever fails, a pay file is loaded whole or not at all" {
  with_tool(() => check_all_or_nothing("pay pay.csv"))
}

test "two files that are loaded at once are both kept" {
  with_tool(() => {
    write_file("more.csv", "{pay_header}cy,{february},1,12\n")
    check_concurrent("pay pay.csv", "pay more.csv")
  })
}
