// What `report` and `history` show.
import server/scenarios {
  Behavior, CommandResult, Peers, run_command, set_peer, set_peer_behavior, wait, write_file,
}
import ../fake_clearing { FakeClearing }
import ../main {
  february, load_choices, load_pay, pay_header, refusal, with_first_batch, with_payroll, with_tool,
}

with scenarios
with Peers = FakeClearing()

test "the report is ordered by deadline, and says what holds each amount up" {
  with_payroll(() => {
    january = "2027-01-01,2027-01-31,2027-03-20"
    _ = load_pay(
      "bob,{january},100,12\ncy,{january},50,12\ndi,2026-12-01,2026-12-31,2027-02-28,10,12"
    )
    _ = load_choices("cy,2027-01-01,C,3")
    expect run_command("send").stdout
      == "Sent batch 1 (4 lines, $368.06).\n$1.20 is stuck. The report says why.\n"

    Peers.bounce(1, "ann", "account_closed", is_back: false)
    Peers.bounce(1, "cy", "fund_merged")
    Peers.deliver(1, "bob")
    _ = load_pay("ann,{january},200,12\nbob,{february},2100.50,11.5", "--amend")
    expected = """
      Deadline    Pay period                  Owed  Delivered  Traveling  Ready  Stuck  Status
      2027-02-28  2026-12-01 to 2026-12-31    1.20       0.00       0.00   0.00   1.20  OVERDUE
      2027-03-09  2027-02-01 to 2027-02-28  361.56     230.06     120.00  11.50   0.00  open
      2027-03-20  2027-01-01 to 2027-01-31   42.00      12.00       0.00   0.00  30.00  open

      Pay period                Employee  Amount  Held up
      2026-12-01 to 2026-12-31  di          1.20  stuck: needs a fund choice dated today or earlier
      2027-02-01 to 2027-02-28  ann       120.00  traveling: batch 1 to A, bounced (account closed), with 0.00 back
      2027-01-01 to 2027-01-31  ann        24.00  stuck: A closed the account; needs a choice of another fund
      2027-01-01 to 2027-01-31  cy          6.00  stuck: C bounced a payment (fund merged); needs a merger dated today or earlier, or a choice dated after 2027-01-01
      """
    expect run_command("poll") == CommandResult { stdout: "{expected}\n" }
    expect run_command("CLEARING_URL= report") == CommandResult { stdout: "{expected}\n" }
  })
}

test "a period is overdue from the day after its deadline, until it's all delivered" {
  with_payroll(() => {
    _ = run_command("send")
    wait(24h * 8)
    expect run_command("report").stdout.ends_with("open\n")
    wait(24h)
    Peers.deliver(1, "ann")
    expect run_command("poll").stdout.ends_with("OVERDUE\n")
    Peers.deliver(1, "bob")
    expect run_command("poll").stdout.ends_with("done\n")
  })
}

test "the report shows a batch that the service hasn't confirmed" {
  with_payroll(() => {
    set_peer("clearing", :down)
    _ = run_command("send")
    expect run_command("report").stdout.count("traveling: batch 1 to A, not confirmed") == 2
  })
}

test "the report shows a fund's note and a short return, and a bounce needs no reason" {
  with_payroll(() => {
    _ = run_command("send")
    line = `"period_start":"2027-02-01","period_end":"2027-02-28","fund":"A","status":"bounced"`
    ann = `"employee":"ann","account":"1","cents":12000,"reason":"fund_merged","note":"now B"`
    bob = `"employee":"bob","account":"2","cents":23006,"returned_cents":23005`
    body = `{"batch":1,"status":"accepted","lines":[{LINE,ANN},{LINE,BOB}]}`
      .replace("LINE", line)
      .replace("ANN", ann)
      .replace("BOB", bob)
    set_peer_behavior("clearing", Behavior { body })
    expect run_command("poll").stdout.lines().last_items(2) == [
      "2027-02-01 to 2027-02-28  ann       120.00  traveling: batch 1 to A, bounced (fund merged: now B), with 0.00 back",
      "2027-02-01 to 2027-02-28  bob       230.06  traveling: batch 1 to A, bounced (refused), with 230.05 back",
    ]
  })
}

test "an employee's history shows a withdrawn payment, and its money as ready again" {
  with_payroll(() => {
    set_peer("clearing", :down)
    _ = run_command("send")
    set_peer("clearing", :ok)
    expect run_command("poll").exit_code == 0
    expect run_command("history ann").stdout.lines().last_items(2) == [
      "2027-02-01 to 2027-02-28  120.00  2027-03-01  batch 1 to A, withdrawn",
      "2027-02-01 to 2027-02-28  120.00              ready for A",
    ]
  })
}

test "totals that don't fit in 64 bits are exact" {
  with_tool(() => {
    _ = load_pay(["a", "b", "c"].map(id => "{id},{february},90000000000000000,100").join("\n"))
    expect run_command("report").stdout.count("270000000000000000.00") == 2
  })
}

test "an employee's history follows an amount through each bounce" {
  with_first_batch(() => {
    Peers.bounce(1, "ann", "account_closed")
    _ = run_command("send")
    Peers.bounce(2, "ann", "fund_merged")
    wait(48h)
    _ = load_choices("ann,2027-03-03,C,7")
    _ = run_command("send")
    Peers.deliver(3, "ann")
    _ = run_command("poll")
    _ = load_pay("ann,2027-03-01,2027-03-07,2027-03-16,100,12")
    expected = """
      Owed 132.00 = delivered 120.00 + in transit 0.00 + unsent 12.00

      Chosen from  Fund  Account
      2027-01-01   A     1
      2027-03-01   B     1
      2027-03-03   C     7

      Pay period                Amount  Sent        Where it is
      2027-02-01 to 2027-02-28  120.00  2027-03-01  batch 1 to A, returned (account closed)
      2027-02-01 to 2027-02-28  120.00  2027-03-01  batch 2 to B, returned (fund merged)
      2027-02-01 to 2027-02-28  120.00  2027-03-03  batch 3 to C, delivered
      2027-03-01 to 2027-03-07   12.00              ready for C
      """
    expect run_command("history ann") == CommandResult { stdout: "{expected}\n" }
    expect run_command("history zed")
      == CommandResult { exit_code: 1, stderr: "resender: the books have no employee zed\n" }
  })
}

test "a spreadsheet's rows, choices and a moved deadline show in the books that --books names" {
  with_tool(() => {
    rows = [
      pay_header.trim_end(),
      " ann , 2026-12-01 , 2026-12-14 , 2026-12-23 , 2500.50 , 11.5",
      "bob,2026-12-01,2026-12-14,2026-12-23,0.05,10",
      ",,,,,",
      "ann,2026-12-15,2026-12-28,2027-01-06,1000,12.3456",
      "cy,2026-12-15,2026-12-28,2027-01-06,0.04,12",
    ]
    write_file("pay.csv", "{rows.join("\r\n")}\r\n")
    expect run_command("--books acme pay pay.csv")
      == CommandResult { stdout: "4 added, 0 amended, 0 unchanged.\n" }

    acme = "--books acme"
    expect load_choices("ann,2026-01-01,sta 0100au,1\nbob,2099-01-01,B,2", acme)
      == CommandResult { stdout: "2 added, 0 amended, 0 unchanged.\n" }
    expect load_choices("bob,2026-01-01,B,2\nann,2026-01-01,STA0100AU,01", acme) == refusal(
      "line 3: ann already has another choice dated 2026-01-01; use --amend to replace it"
    )
    expect load_pay("ann,2026-12-01,2026-12-14,2099-12-23,2500.50,11.5", "{acme} --amend")
      == CommandResult { stdout: "0 added, 1 amended, 0 unchanged.\n" }

    expected = """
      Deadline    Pay period                  Owed  Delivered  Traveling   Ready  Stuck  Status
      2027-01-06  2026-12-15 to 2026-12-28  123.46       0.00       0.00  123.46   0.00  OVERDUE
      2099-12-23  2026-12-01 to 2026-12-14  287.57       0.00       0.00  287.56   0.01  open

      Pay period                Employee  Amount  Held up
      2026-12-01 to 2026-12-14  bob         0.01  stuck: needs a fund choice dated today or earlier
      """
    expect run_command("{acme} report") == CommandResult { stdout: "{expected}\n" }

    elsewhere = run_command("report")
    expect elsewhere.exit_code == 2 and elsewhere.stdout == ""
    expect elsewhere.stderr.contains("no books")
  })
}
