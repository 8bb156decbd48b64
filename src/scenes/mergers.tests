// Recording funds' mergers, and sending money where they lead.
import tasks
import server/scenarios {
  CommandResult, Peers, check_all_or_nothing, check_concurrent, read_file, run_command, set_peer,
  wait, write_file,
}
import ../fake_clearing { FakeClearing }
import ../main {
  expect_ann_stuck, fortnight, fortnight_lines, load_choices, load_mergers, load_pay, merge,
  needs_merger, next_fortnight, refusal, send_lines, with_payroll, with_pending_lines, with_tool,
}

with scenarios
with Peers = FakeClearing()

// ## Recording mergers

test "a fund has one merger, and changing or cancelling it needs --amend" {
  with_tool(() => {
    expect load_mergers("A,2027-01-01,C\nB,2027-01-01,C")
      == CommandResult { stdout: "2 added, 0 amended, 0 unchanged.\n" }
    expect load_mergers(" a , 2027-01-01 , c\nD, , ").stdout == "0 added, 0 amended, 2 unchanged.\n"

    row = each("A,2027-01-02,C", "A,2027-01-01,B", "A,,")
    expect load_mergers(row) == refusal(
      "line 2: A already has a merger into C dated 2027-01-01; use --amend to replace it"
    )
    expect load_mergers(row, "--amend").stdout == "0 added, 1 amended, 0 unchanged.\n"
    expect load_mergers(row).stdout == "0 added, 0 amended, 1 unchanged.\n"
  })
}

test "one bad row keeps a whole file of mergers out" {
  (row, problem) = each(
    ("a,2027-01-01,B", "A has an earlier row"),
    ("A,,", "A has an earlier row"),
    ("C,2027-01-01,", "both a date and a successor"),
    ("C,,D", "both a date and a successor"),
    (",2027-01-01,D", "letters and digits"),
    ("C,2027-01-01,D & E", "letters and digits"),
    ("C,2027-02-29,D", "date"),
    ("C", "cell"),
    ("C,2099-01-01,c", "circle"),
  )
  with_tool(() => {
    result = load_mergers("A,2027-01-01,B\n{row}", "--amend")
    expect result.exit_code == 1 and result.stdout == "" and result.stderr.contains("line 3")
    expect result.stderr.contains(problem)
    expect read_file("books/books.json") is none
  })
}

test "a file whose columns are misnamed cancels no merger" {
  with_tool(() => {
    _ = load_mergers("A,2027-01-01,B")
    write_file("misnamed.csv", "fund,merged_on,into\nA,2027-01-01,C\n")
    expect run_command("mergers misnamed.csv --amend").exit_code == 1
  })
}

test "a circle is judged after the whole file, and the line that's named is a change on it" {
  with_tool(() => {
    _ = load_mergers("A,2027-01-01,B\nB,2099-01-01,C")
    saved = read_file("books/books.json")
    expect load_mergers("X,2027-01-01,A\nA,2027-01-01,B\nD,2020-01-01,A\nC,2020-01-01,D")
      == refusal("line 4: D's mergers would go in a circle")
    expect read_file("books/books.json") == saved

    way_out = each("B,,", "B,2099-01-01,E")
    expect load_mergers("C,2020-01-01,A\n{way_out}", "--amend").stdout
      == "1 added, 1 amended, 0 unchanged.\n"
  })
}

const mergers_heading = "Fund  Merger date  Successor  Paid to today\n"

test "listing mergers needs books, and prints only the headings if there are none" {
  with_tool(() => {
    expect run_command("mergers").exit_code == 2
    _ = run_command("pay pay.csv")
    expect run_command("mergers") == CommandResult { stdout: mergers_heading }
  })
}

test "a chain of mergers can be recorded, turned around and listed" {
  with_tool(() => {
    _ = load_pay("ann,{fortnight},2000,12")
    _ = load_choices("ann,2026-11-01,A,7")
    expect load_mergers("C,2099-01-01,D\nb,2026-06-01,c\nA,2026-09-01,B\nE,,")
      == CommandResult { stdout: "3 added, 0 amended, 1 unchanged.\n" }
    history = """
      Owed 240.00 = delivered 0.00 + in transit 0.00 + unsent 240.00

      Chosen from  Fund  Account
      2026-11-01   A     7

      Pay period                Amount  Sent  Where it is
      2026-12-01 to 2026-12-14  240.00        ready for C (merged from A)
      """
    expect run_command("history ann") == CommandResult { stdout: "{history}\n" }

    expect load_mergers("E,2026-01-01,F\nD,2026-01-01,A", "--amend")
      == refusal("line 3: D's mergers would go in a circle")
    expect load_mergers("G,2026-01-01,F\nB,,") == refusal(
      "line 3: B already has a merger into C dated 2026-06-01; use --amend to replace it"
    )
    expect load_mergers("C,2026-10-01,A\nA,2026-09-01,B\nB,,\nD,2099-01-01,C", "--amend")
      == CommandResult { stdout: "1 added, 2 amended, 1 unchanged.\n" }

    expected = """
      A     2026-09-01   B          B
      C     2026-10-01   A          B
      D     2099-01-01   C          D
      """
    expect run_command("mergers") == CommandResult { stdout: "{mergers_heading}{expected}\n" }
  })
}

test "whatever fails, a file of mergers is loaded whole or not at all" {
  with_payroll(() => {
    write_file("merged.csv", "fund,date,successor\nA,2027-01-01,B\nB,2027-01-01,C\n")
    check_all_or_nothing("mergers merged.csv")
  })
}

test "two files of mergers that are loaded at once can't make a circle between them" {
  with_tool(() => {
    write_file("there.csv", "fund,date,successor\nA,2027-01-01,B\n")
    write_file("back.csv", "fund,date,successor\nB,2027-01-01,A\n")
    check_concurrent("mergers there.csv", "mergers back.csv")
  })
}

// ## Following mergers

// Ann's $240 and Bob's $120 have bounced from fund A as merged, and only Ann's is back.
fn with_merged_bounces(story: fn()) {
  with_pending_lines(() => {
    Peers.bounce(1, "ann", "fund_merged")
    Peers.bounce(1, "bob", "fund_merged", is_back: false)
    expect run_command("poll").exit_code == 0 and Peers.taken() == fortnight_lines
    story()
  })
}

// The same, once A has merged into B and both amounts have gone there, in batches 2 and 3.
fn with_returns_sent_to_b(story: fn()) {
  with_merged_bounces(() => {
    expect_ann_stuck(needs_merger)
    merge("A", "B")
    expect send_lines() == ["ann 2026-12-14 B 1 24000"]
    Peers.bounce(1, "bob", "fund_merged")
    expect send_lines() == ["bob 2026-12-14 B 2 12000"]
    story()
  })
}

test "one merger sends each member's return to the successor, once it's back" {
  with_returns_sent_to_b(() => {
    // Each payment still shows where it really went once the merger has changed.
    if each(false, true) { merge("A", "C", "--amend") }
    expect run_command("history ann").stdout.lines().last_items(2) == [
      "2026-12-01 to 2026-12-14  240.00  2027-03-01  batch 1 to A, returned (fund merged)",
      "2026-12-01 to 2026-12-14  240.00  2027-03-01  batch 2 to B, pending",
    ]
    expect send_lines().is_empty()
  })
}

test "no merger takes money through a fund that closed the account" {
  with_returns_sent_to_b(() => {
    Peers.bounce(2, "ann", "account_closed")
    _ = run_command("poll")
    merge("B", "C")
    expect_ann_stuck("B closed the account; needs a choice of another fund")
    _ = load_choices("ann,2027-01-01,A,1")
    expect_ann_stuck("B closed the account; needs a choice of another fund")
    expect send_lines().is_empty()

    _ = load_choices("ann,2027-01-02,C,1")
    expect send_lines() == ["ann 2026-12-14 C 1 24000"]
    _ = load_pay("bob,{next_fortnight},1000,12")
    expect send_lines() == ["bob 2026-12-28 C 2 12000"]
  })
}

test "amending a mistyped successor frees the money that it refused" {
  with_merged_bounces(() => {
    merge("A", "X")
    expect send_lines() == ["ann 2026-12-14 X 1 24000"]
    Peers.bounce(2, "ann", "unknown_member")
    _ = run_command("poll")
    expect_ann_stuck("X bounced a payment (refused); needs a choice dated after 2026-01-01")
    merge("X", "Y")
    expect_ann_stuck("X bounced a payment (refused); needs a choice dated after 2026-01-01")

    merge("A", "B", "--amend")
    expect send_lines() == ["ann 2026-12-14 B 1 24000"]
  })
}

test "a merger frees no money that a dispute holds up" {
  with_merged_bounces(() => {
    moved = "ann,{fortnight},0,12\nann,2026-12-02,2026-12-14,2026-12-23,2000,12"
    expect load_pay(moved, "--amend").exit_code == 0
    _ = load_pay("ann,{next_fortnight},500,12")
    merge("A", "B")
    Peers.deliver(1, "ann")
    expect run_command("send").exit_code == 3
    expect Peers.taken() == fortnight_lines + ["ann 2026-12-28 B 6000"]
    expect run_command("report").stdout
      .lines()
      .has(
        "2026-12-02 to 2026-12-14  ann       240.00  stuck: in dispute with the service (batch 1)"
      )
  })
}

test "a merger that's recorded in advance counts from its date, unless it's cancelled" {
  with_merged_bounces(() => {
    _ = load_mergers("A,2027-03-02,B")
    expect send_lines().is_empty()
    expect_ann_stuck(needs_merger)

    wait(24h)
    if each(false, true) {
      _ = load_mergers("A,,", "--amend")
      expect_ann_stuck(needs_merger)
    } else {
      expect send_lines() == ["ann 2026-12-14 B 1 24000"]
    }
  })
}

test "a closed account comes first, then a refusal, and each names the earliest fund on the path" {
  with_merged_bounces(() => {
    for at, (fund, reason) in [
      ("B", "other"),
      ("C", "other"),
      ("D", "account_closed"),
      ("E", "account_closed"),
      ("F", "fund_merged"),
    ] {
      merge("A", fund, "--amend")
      expect send_lines() == ["ann 2026-12-14 {fund} 1 24000"]
      Peers.bounce(at + 2, "ann", reason)
    }

    _ = run_command("poll")
    (way, reason) = each(
      ("ABEDF", "E closed the account; needs a choice of another fund"),
      ("ADE", "D closed the account; needs a choice of another fund"),
      ("ACBF", "C bounced a payment (refused); needs a choice dated after 2026-01-01"),
      ("AFB", "B bounced a payment (refused); needs a choice dated after 2026-01-01"),
      ("AF", needs_merger.replace("A b", "F b")),
    )
    for at in 1..way.size { merge("{Char(way[at - 1])}", "{Char(way[at])}", "--amend") }
    expect_ann_stuck(reason)
  })
}

test "whatever fails, a return is sent to the successor once" {
  with_merged_bounces(() => {
    merge("A", "B")
    _ = simulate(() => run_command("send"))
    expect run_command("send").exit_code == 0
    wait(1m)
    expect Peers.taken() == fortnight_lines + ["ann 2026-12-14 B 24000"]
  })
}

test "a merger that's recorded during a send is kept, and so is its batch" {
  with_merged_bounces(() => {
    _ = load_pay("cy,{fortnight},100,12")
    _ = load_choices("cy,2026-01-01,C,3")
    write_file("merged.csv", "fund,date,successor\nA,2026-12-20,B\n")
    set_peer("clearing", :slow(1s))
    commands: List<Text> = ["send", "mergers merged.csv"]
    results = simulate(only: [], () => tasks.map_index(2, at => run_command(commands[at])))
    expect results.all(result => result.exit_code == 0)

    expect run_command("send").exit_code == 0
    expect Peers.taken()[2..].sorted() == ["ann 2026-12-14 B 24000", "cy 2026-12-14 C 1200"]
  })
}
