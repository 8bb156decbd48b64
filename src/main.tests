// What the tests in scenes/ share. They run the real main on a simulated machine, where it's
// 2027-03-01 at 09:00 UTC, against the service in fake_clearing.tests.
import server/scenarios {
  Behavior, CommandResult, Peers, peer_address, read_file, run_command, set_peer, set_peer_behavior,
  wait, write_file,
}
import ./fake_clearing { FakeClearing }

with scenarios
with Peers = FakeClearing()

pub type Worker = ann | bob

pub const pay_header = "employee,period_start,period_end,deadline,pay,rate_percent\n"

// Pay periods, as a row's first day, last day and deadline.
pub const february = "2027-02-01,2027-02-28,2027-03-09"
pub const fortnight = "2026-12-01,2026-12-14,2026-12-23"
pub const next_fortnight = "2026-12-15,2026-12-28,2027-01-06"

// There are no books yet, and pay.csv has Ann's and Bob's pay for February.
pub fn with_tool(story: fn()) {
  pay = "{pay_header}ann,{february},1000,12\nbob,{february},2000.50,11.5\n"
  settings: [Str] = ["CLEARING_URL={peer_address("clearing")}", "CLEARING_TOKEN=placeholder-token"]
  scenarios.run(main, autostart: false, settings: settings, files: [("pay.csv", pay)], story)
}

// ## Running commands

pub fn load_pay(rows: Str, options: Str = "") -> CommandResult {
  write_file("rows.csv", "{pay_header}{rows}\n")
  run_command("pay rows.csv {options}")
}

pub fn load_choices(rows: Str, options: Str = "") -> CommandResult {
  write_file("rows.csv", "employee,date,fund,account\n{rows}\n")
  run_command("choices rows.csv {options}")
}

pub fn load_mergers(rows: Str, options: Str = "") -> CommandResult {
  write_file("rows.csv", "fund,date,successor\n{rows}\n")
  run_command("mergers rows.csv {options}")
}

pub fn merge(fund: Str, successor: Str, options: Str = "") {
  expect load_mergers("{fund},2026-12-20,{successor}", options).exit_code == 0
}

// Runs a send that goes well, and returns its lines, as in "ann 2026-12-14 B 1 24000".
pub fn send_lines() -> List<Text> {
  earlier = Peers.lines().size
  expect run_command("send").exit_code == 0
  Peers.lines()[earlier..]
    .map(line => "{line.employee} {line.period_end} {line.fund} {line.account} {line.cents}")
}

// Ann's line in that batch bounces with all of it back, and a poll hears that.
pub fn hear_ann_bounce(batch: Int, reason: Str = "unavailable") {
  Peers.bounce(batch, "ann", reason)
  expect run_command("poll").exit_code == 0
}

// It has no address for the service, so it can't have called it.
pub fn expect_retry(fund: Str, freed: Str) {
  expect run_command("CLEARING_URL= retry {fund}")
    == CommandResult { stdout: "${freed} is no longer stuck.\n" }
}

pub fn expect_never_bounced(fund: Str) {
  saved = read_file("books/books.json")
  expect run_command("retry {fund}") == CommandResult {
    exit_code: 1,
    stderr: "resender: {fund} has never bounced a line, as far as the books have heard\n",
  }

  expect read_file("books/books.json") == saved
}

// Batch 1 arrives but its replies are lost. Then it's polled with another employer's token, and
// that account has no batch 1, so it says "withdrawn".
pub fn withdraw_at_wrong_account() {
  set_peer("clearing", :slow(2m))
  _ = run_command("send")
  wait(5m)
  set_peer_behavior("clearing", Behavior { body: `{"batch":1,"status":"withdrawn"}` })
  expect run_command("poll").exit_code == 0
  set_peer("clearing", :ok)
}

// ## What the commands say

pub fn refusal(problem: Str) -> CommandResult {
  CommandResult { exit_code: 1, stderr: "resender: nothing was recorded: {problem}\n" }
}

// What `choices` says of a row that leads to a closed account.
pub fn closed_warning(line: Int, id: Str, fund: Str) -> Text {
  "resender: line {line}: {fund} has closed {id}'s account, so nothing can be sent under this choice\n"
}

pub const closed_at_a = "A closed the account; needs a choice of another fund"

pub const needs_merger =
  "A bounced a payment (fund merged); needs a merger dated today or earlier, "
    + "or a choice dated after 2026-01-01"

// ## Fixtures for February's pay

// Ann is owed $120.00 and Bob $230.06, and both have chosen fund A.
pub fn with_payroll(story: fn()) {
  with_tool(() => {
    expect run_command("pay pay.csv").exit_code == 0
    expect load_choices("ann,2027-01-01,A,1\nbob,2027-01-01,A,2").exit_code == 0
    story()
  })
}

pub const february_lines: List<Text> = ["ann 2027-02-28 A 12000", "bob 2027-02-28 A 23006"]

// Ann's first line has gone to fund A, and she has since chosen fund B.
pub fn with_first_batch(story: fn()) {
  with_payroll(() => {
    expect run_command("send").exit_code == 0
    expect load_choices("ann,2027-03-01,B,1").exit_code == 0
    story()
  })
}

// Batches 1 to 9 have been sent, and Bob has $12.00 that's ready.
pub fn with_nine_batches(story: fn()) {
  with_payroll(() => {
    for day in 1..=9 {
      expect run_command("send").exit_code == 0
      _ = load_pay("bob,2027-03-0{day},2027-03-0{day},2027-03-16,100,12")
    }

    story()
  })
}

// ## Fixtures for a fortnight's pay

// Ann is owed $240 and Bob $120, and both have chosen fund A.
pub fn with_fortnight_owed(story: fn()) {
  with_tool(() => {
    _ = load_pay("ann,{fortnight},2000,12\nbob,{fortnight},1000,12")
    _ = load_choices("ann,2026-01-01,A,1\nbob,2026-01-01,A,2")
    story()
  })
}

pub const fortnight_lines: List<Text> = ["ann 2026-12-14 A 24000", "bob 2026-12-14 A 12000"]

// Ann's $240 and Bob's $120 are pending in batch 1, and both have chosen fund A.
pub fn with_pending_lines(story: fn(), merger: Str? = none) {
  with_fortnight_owed(() => {
    if merger is some(row) { expect load_mergers(row).exit_code == 0 }
    expect run_command("send").stdout == "Sent batch 1 (2 lines, $360.00).\n"
    story()
  })
}

// Ann's $240 and Bob's $120 are pending in batch 1, and Ann is owed another $60.
pub fn with_more_for_ann(story: fn()) {
  with_pending_lines(() => {
    expect load_pay("ann,{next_fortnight},500,12").exit_code == 0
    story()
  })
}

pub fn expect_ann_stuck(reason: Str) {
  row = "2026-12-01 to 2026-12-14  ann       240.00  stuck: {reason}"
  expect run_command("report").stdout.lines().has(row)
}
