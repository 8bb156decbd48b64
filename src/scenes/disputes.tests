// A service that goes back on its word, or whose replies differ from the books.
import server/scenarios {
  Behavior, CommandResult, Peers, run_command, set_peer, set_peer_behavior, start_command, wait,
}
import ../fake_clearing { FakeClearing }
import ../main {
  february, february_lines, fortnight, fortnight_lines, load_choices, load_pay, next_fortnight,
  refusal, with_first_batch, with_nine_batches, with_payroll, with_pending_lines,
  withdraw_at_wrong_account,
}

with scenarios
with Peers = FakeClearing()

const ann_went_back =
  "batch 1: the service went back on what it said of ann, 2026-12-01 to 2026-12-14"

// Ann's $240 and Bob's $120 have come back from batch 1, and both have since chosen fund C. Now the
// service says that Ann's line was delivered, which the books haven't heard yet.
fn with_return_taken_back(story: fn()) {
  with_pending_lines(() => {
    for employee in ["ann", "bob"] { Peers.bounce(1, employee, "fund_merged") }
    expect run_command("poll").exit_code == 0 and Peers.taken() == fortnight_lines
    _ = load_choices("ann,2027-01-01,C,1\nbob,2027-01-01,C,2")
    Peers.deliver(1, "ann")
    story()
  })
}

fn expect_reason(reason: Str) {
  for command in ["poll", "history ann"] {
    expect run_command(command).stdout.ends_with(" stuck: {reason}\n")
  }
}

// ## What starts a dispute, and what it holds up

test "money isn't resent if the service says that it was delivered after all" {
  with_first_batch(() => {
    Peers.bounce(1, "ann", "fund_merged")
    _ = run_command("poll")
    Peers.deliver(1, "ann")
    expect run_command("send").stderr.contains("went back on what it said of ann")
    expect Peers.taken() == february_lines
  })
}

test "a return that the service has taken back isn't resent a month later" {
  with_first_batch(() => {
    Peers.deliver(1, "bob")
    Peers.bounce(1, "ann", "fund_merged")
    _ = run_command("poll")
    Peers.deliver(1, "ann")
    expect run_command("send").exit_code == 3

    wait(24h * 31)
    expect run_command("send").exit_code == 3 and Peers.taken() == february_lines
  })
}

test "a batch that was withdrawn at the wrong account isn't paid again" {
  with_payroll(() => {
    withdraw_at_wrong_account()
    expect run_command("send").stderr.contains("batch 1: the service's copy differs from the books")
    expect Peers.taken() == february_lines
  })
}

test "--anyway pays the rest, but not a return that the service has taken back" {
  with_first_batch(() => {
    Peers.bounce(1, "ann", "fund_merged")
    _ = run_command("poll")
    Peers.deliver(1, "ann")
    _ = load_pay("ann,2027-03-01,2027-03-07,2027-03-16,100,12")
    expect run_command("send --anyway").exit_code == 3
    expect Peers.taken() == february_lines + ["ann 2027-03-07 B 1200"]

    Peers.bounce(1, "ann", "fund_merged")
    expect run_command("send") == CommandResult { stdout: "Sent batch 3 (1 line, $120.00).\n" }
  })
}

test "--anyway pays the rest, but not a withdrawn batch that the service turns out to have" {
  with_payroll(() => {
    withdraw_at_wrong_account()
    _ = load_pay("ann,2027-03-01,2027-03-07,2027-03-16,100,12")
    expect run_command("send --anyway").exit_code == 3
    expect Peers.taken() == february_lines + ["ann 2027-03-07 A 1200"]
  })
}

test "a disputed line holds up neither the rest of its batch nor the employee's other pay" {
  with_return_taken_back(() => {
    _ = load_pay("ann,{next_fortnight},500,12")
    result = run_command(each("send", "send --anyway"))
    expect result.exit_code == 3 and result.stderr.contains(ann_went_back)
    expect result.stdout
      == "Sent batch 2 (2 lines, $180.00).\n$240.00 is stuck. The report says why.\n"
    expect Peers.taken() == fortnight_lines + ["ann 2026-12-28 C 6000", "bob 2026-12-14 C 12000"]
  })
}

test "a slow service isn't given up on for going back on a line in every batch" {
  with_nine_batches(() => {
    Peers.answer_all("bob", :delivers)
    _ = run_command("poll")
    Peers.misreport(:all_pending("bob"))
    set_peer("clearing", :slow(50s))
    result = run_command("send")
    expect result.exit_code == 3 and result.stdout == "Sent batch 10 (1 line, $12.00).\n"
  })
}

// ## Outages and crashes

test "a dispute lasts through an outage, until the service agrees with the books" {
  with_return_taken_back(() => {
    expect run_command("poll").exit_code == 3
    Peers.hide(1)
    expect run_command("send").exit_code == 3 and Peers.taken() == fortnight_lines
    for _ in 0..2 { expect run_command("send --anyway").exit_code == 3 }
    expect Peers.taken() == fortnight_lines + ["bob 2026-12-14 C 12000"]

    Peers.hide(none)
    Peers.bounce(1, "ann", "fund_merged")
    expect run_command("send") == CommandResult { stdout: "Sent batch 3 (1 line, $240.00).\n" }
    expect Peers.taken().last() == "ann 2026-12-14 C 24000"
  })
}

test "a batch whose reply differed from the books stays in dispute through an outage" {
  with_payroll(() => {
    withdraw_at_wrong_account()
    expect run_command("poll").exit_code == 3
    Peers.hide(1)
    expect run_command("send --anyway").exit_code == 3 and Peers.taken() == february_lines
  })
}

// Ann's $120 has come back from batch 1, and is ready for fund B. Now the service says that it was
// delivered, which the books haven't heard yet. A poll asks about batch 2 after that.
fn with_dispute_before_second_batch(story: fn()) {
  with_first_batch(() => {
    _ = load_pay("bob,2027-03-01,2027-03-07,2027-03-16,100,12")
    _ = run_command("send")
    Peers.bounce(1, "ann", "fund_merged")
    expect run_command("poll").exit_code == 0
    Peers.deliver(1, "ann")
    story()
  })
}

fn expect_anyway_to_send_nothing() {
  Peers.hide(1)
  expect run_command("send --anyway").stdout
    == "Nothing to send.\n$120.00 is stuck. The report says why.\n"
}

test "a dispute is kept if its run is killed while it waits for a later batch" {
  with_dispute_before_second_batch(() => {
    set_peer_behavior("clearing", Behavior { path: "/batches/2", response: :slow(2m) })
    process = start_command(each("poll", "send"))
    wait(30s)
    process.signal(:kill)
    expect process.wait_for_exit(1s) == 137 and process.stderr().contains("went back")

    set_peer("clearing", :ok)
    expect_anyway_to_send_nothing()
  })
}

test "whatever fails, a dispute that the clerk has been warned of is kept" {
  set_time_limit(120s)
  with_dispute_before_second_batch(() => {
    if each(false, true) { Peers.misreport(:without_last_line(1)) }
    command = each("poll", "send")
    warnings = simulate(() => run_command(command)).stderr
    if warnings.contains("went back") or warnings.contains("differs") {
      expect_anyway_to_send_nothing()
    }
  })
}

test "a dispute is kept if it's the reply to a new batch that differs from the books" {
  with_payroll(() => {
    set_peer_behavior("clearing", Behavior { body: `{"batch":1,"status":"accepted"}` })
    expect run_command("send").stderr.contains("differs from the books")
    _ = load_pay("ann,{february},1100,12", "--amend")
    expect run_command("history ann").stdout.ends_with("in dispute with the service (batch 1)\n")
  })
}

// ## What's shown

test "the report and the history show disputed money as stuck" {
  with_return_taken_back(() => {
    expect run_command("poll").exit_code == 3
    expected = """
      Deadline    Pay period                  Owed  Delivered  Traveling   Ready   Stuck  Status
      2026-12-23  2026-12-01 to 2026-12-14  360.00       0.00       0.00  120.00  240.00  OVERDUE

      Pay period                Employee  Amount  Held up
      2026-12-01 to 2026-12-14  ann       240.00  in dispute: batch 1 to A, returned (fund merged)
      2026-12-01 to 2026-12-14  ann       240.00  stuck: in dispute with the service (batch 1)
      """
    expect run_command("report") == CommandResult { stdout: "{expected}\n" }
    expect run_command("history ann").stdout.lines()[0]
      == "Owed 240.00 = delivered 0.00 + in transit 0.00 + unsent 240.00"

    _ = load_pay("ann,{next_fortnight},500,12")
    expect run_command("history ann").stdout.lines().last_items(2) == [
      "2026-12-01 to 2026-12-14  240.00              stuck: in dispute with the service (batch 1)",
      "2026-12-15 to 2026-12-28   60.00              ready for C",
    ]
  })
}

test "a disputed line's row takes the place of its traveling row" {
  with_pending_lines(() => {
    for employee in ["ann", "bob"] { Peers.bounce(1, employee, "unavailable", is_back: false) }
    _ = run_command("poll")
    Peers.misreport(:all_pending("ann"))
    expect run_command("poll").stdout.lines().last_items(3) == [
      "Pay period                Employee  Amount  Held up",
      "2026-12-01 to 2026-12-14  ann       240.00  in dispute: batch 1 to A, bounced (refused), with 0.00 back",
      "2026-12-01 to 2026-12-14  bob       120.00  traveling: batch 1 to A, bounced (refused), with 0.00 back",
    ]
  })
}

test "a dispute is given ahead of any other reason, with the lowest batch that's still in it" {
  with_return_taken_back(() => {
    Peers.bounce(1, "ann", "fund_merged")
    _ = run_command("send")
    Peers.bounce(2, "ann", "account_closed")
    _ = run_command("poll")

    Peers.deliver(2, "ann")
    expect_reason("in dispute with the service (batch 2)")
    Peers.deliver(1, "ann")
    expect_reason("in dispute with the service (batch 1)")
    Peers.bounce(1, "ann", "fund_merged")
    expect_reason("in dispute with the service (batch 2)")
    Peers.bounce(2, "ann", "account_closed")
    expect_reason("C closed the account; needs a choice of another fund")
  })
}

// ## Corrected and overlapping periods

test "disputed money can't be moved to a corrected period until the service agrees" {
  with_return_taken_back(() => {
    _ = run_command("poll")
    moved = "ann,{fortnight},0,12\nann,2026-12-02,2026-12-14,2026-12-23,2000,12"
    expect load_pay(moved, "--amend") == refusal(
      "line 3: ann's pay for 2026-12-02 to 2026-12-14 overlaps 2026-12-01 to 2026-12-14, "
        + "which is in dispute; use --overlap if both are owed"
    )

    Peers.bounce(1, "ann", "fund_merged")
    _ = run_command("poll")
    expect load_pay(moved, "--amend").exit_code == 0
    expect run_command("send") == CommandResult { stdout: "Sent batch 2 (2 lines, $360.00).\n" }
  })
}

test "disputed money can't be moved to another spelling of its id until the service agrees" {
  with_return_taken_back(() => {
    _ = run_command("poll")
    moved = "ann,{fortnight},0,12\nAnn,{fortnight},2000,12"
    expect load_pay(moved, "--amend") == refusal(
      "line 3: Ann's pay for 2026-12-01 to 2026-12-14 overlaps ann's for 2026-12-01 to 2026-12-14, "
        + "which is in dispute; use --overlap if both are owed"
    )

    Peers.bounce(1, "ann", "fund_merged")
    _ = run_command("poll")
    expect load_pay(moved, "--amend").stdout == "1 added, 1 amended, 0 unchanged.\n"
  })
}

test "a dispute holds up a return that was moved to corrected dates before it was heard" {
  with_return_taken_back(() => {
    moved = "ann,{fortnight},0,12\nann,2026-12-02,2026-12-14,2026-12-23,2000,12"
    expect load_pay(moved, "--amend").exit_code == 0
    expect run_command(each("send", "send --anyway")).exit_code == 3
    expect Peers.taken() == fortnight_lines + ["bob 2026-12-14 C 12000"]
    expect_reason("in dispute with the service (batch 1)")

    Peers.bounce(1, "ann", "fund_merged")
    expect run_command("send") == CommandResult { stdout: "Sent batch 3 (1 line, $240.00).\n" }
  })
}

test "a dispute holds up a period that shares one day with it, but not that period's neighbors" {
  with_return_taken_back(() => {
    bonus = "2026-12-14,2026-12-15,2026-12-23"
    _ = load_pay("ann,{bonus},100,12\nann,{next_fortnight},500,12\nbob,{bonus},100,12", "--overlap")
    expect run_command("send").stdout
      == "Sent batch 2 (3 lines, $192.00).\n$252.00 is stuck. The report says why.\n"
    expect Peers.taken()
      == fortnight_lines
        + ["ann 2026-12-28 C 6000", "bob 2026-12-14 C 12000", "bob 2026-12-15 C 1200"]

    // A row of 0 that's only held up, and isn't in dispute itself, overlaps nothing.
    _ = load_pay("ann,2026-11-30,2026-12-01,2026-12-23,0,12")
    expect load_pay("ann,2026-11-30,2026-11-30,2026-12-23,100,12").exit_code == 0
  })
}

test "a period that's in dispute itself shows a lower batch whose dispute overlaps it" {
  with_return_taken_back(() => {
    Peers.bounce(1, "ann", "fund_merged")
    _ = load_pay("ann,{fortnight},0,12\nann,2026-12-02,2026-12-14,2026-12-23,2000,12", "--amend")
    _ = run_command("send")
    Peers.bounce(2, "ann", "fund_merged")
    _ = run_command("poll")

    Peers.deliver(2, "ann")
    expect_reason("in dispute with the service (batch 2)")
    Peers.deliver(1, "ann")
    expect_reason("in dispute with the service (batch 1)")
  })
}

test "a dispute outlasts amending its pay to 0 and back" {
  with_return_taken_back(() => {
    _ = run_command("poll")
    for pay in [0, 2000] {
      expect load_pay("ann,{fortnight},{pay},12", "--amend").exit_code == 0
    }

    Peers.hide(1)
    _ = run_command("send --anyway")
    expect Peers.taken() == fortnight_lines + ["bob 2026-12-14 C 12000"]
  })
}
