// These tests run the real main on a simulated machine, where it's 2027-03-01 at 09:00 UTC.
import tasks
import time { Date }
import server/scenarios {
  Behavior, CommandResult, PeerResponse, Peers, check_all_or_nothing, check_concurrent,
  peer_address, read_file, run_command, set_peer, set_peer_behavior, start_command, wait,
  write_file,
}
import ./fake_clearing { Answer, FakeClearing, FakeLine }
import ./model { Model, ModelBatch, account_for, cents_out, dollars, start_of }

with scenarios
with Peers = FakeClearing()

pub type Worker = ann | bob

pub const pay_header = "employee,period_start,period_end,deadline,pay,rate_percent\n"

// Pay periods, as a row's first day, last day and deadline.
pub const february = "2027-02-01,2027-02-28,2027-03-09"
pub const fortnight = "2026-12-01,2026-12-14,2026-12-23"
pub const next_fortnight = "2026-12-15,2026-12-28,2027-01-06"

// There are no books yet, and pay.csv has Ann's and Bob's pay for February.
pub fn with_tool(story: fn()) {
  pay = "{pay_header}ann,{february},1000,12\nbob,{february},2000.50,11.5\n"
  settings: [Str] = ["CLEARING_URL={peer_address("clearing")}", "CLEARING_TOKEN=placeholder-token"]
  scenarios.run(main, autostart: false, settings: settings, files: [("pay.csv", pay)], story)
}

// ## Running commands

pub fn load_pay(rows: Str, options: Str = "") -> CommandResult {
  write_file("rows.csv", "{pay_header}{rows}\n")
  run_command("pay rows.csv {options}")
}

pub fn load_choices(rows: Str, options: Str = "") -> CommandResult {
  write_file("rows.csv", "employee,date,fund,account\n{rows}\n")
  run_command("choices rows.csv {options}")
}

pub fn load_mergers(rows: Str, options: Str = "") -> CommandResult {
  write_file("rows.csv", "fund,date,successor\n{rows}\n")
  run_command("mergers rows.csv {options}")
}

pub fn merge(fund: Str, successor: Str, options: Str = "") {
  expect load_mergers("{fund},2026-12-20,{successor}", options).exit_code == 0
}

// Runs a send that goes well, and returns its lines, as in "ann 2026-12-14 B 1 24000".
pub fn send_lines() -> List<Text> {
  earlier = Peers.lines().size
  expect run_command("send").exit_code == 0
  Peers.lines()[earlier..]
    .map(line => "{line.employee} {line.period_end} {line.fund} {line.account} {line.cents}")
}

// Ann's line in that batch bounces with all of it back, and a poll hears that.
pub fn hear_ann_bounce(batch: Int, reason: Str = "unavailable") {
  Peers.bounce(batch, "ann", reason)
  expect run_command("poll").exit_code == 0
}

// It has no address for the service, so it can't have called it.
pub fn expect_retry(fund: Str, freed: Str) {
  expect run_command("CLEARING_URL= retry {fund}")
    == CommandResult { stdout: "${freed} is no longer stuck.\n" }
}

pub fn expect_never_bounced(fund: Str) {
  saved = read_file("books/books.json")
  expect run_command("retry {fund}") == CommandResult {
    exit_code: 1,
    stderr: "resender: {fund} has never bounced a line, as far as the books have heard\n",
  }

  expect read_file("books/books.json") == saved
}

// Batch 1 arrives but its replies are lost. Then it's polled with another employer's token, and
// that account has no batch 1, so it says "withdrawn".
pub fn withdraw_at_wrong_account() {
  set_peer("clearing", :slow(2m))
  _ = run_command("send")
  wait(5m)
  set_peer_behavior("clearing", Behavior { body: `{"batch":1,"status":"withdrawn"}` })
  expect run_command("poll").exit_code == 0
  set_peer("clearing", :ok)
}

// ## What the commands say

pub fn refusal(problem: Str) -> CommandResult {
  CommandResult { exit_code: 1, stderr: "resender: nothing was recorded: {problem}\n" }
}

// What `choices` says of a row that leads to a closed account.
pub fn closed_warning(line: Int, id: Str, fund: Str) -> Text {
  "resender: line {line}: {fund} has closed {id}'s account, so nothing can be sent under this choice\n"
}

pub const closed_at_a = "A closed the account; needs a choice of another fund"

pub const needs_merger =
  "A bounced a payment (fund merged); needs a merger dated today or earlier, "
    + "or a choice dated after 2026-01-01"

// ## Fixtures for February's pay

// Ann is owed $120.00 and Bob $230.06, and both have chosen fund A.
pub fn with_payroll(story: fn()) {
  with_tool(() => {
    expect run_command("pay pay.csv").exit_code == 0
    expect load_choices("ann,2027-01-01,A,1\nbob,2027-01-01,A,2").exit_code == 0
    story()
  })
}

pub const february_lines: List<Text> = ["ann 2027-02-28 A 12000", "bob 2027-02-28 A 23006"]

// Ann's first line has gone to fund A, and she has since chosen fund B.
pub fn with_first_batch(story: fn()) {
  with_payroll(() => {
    expect run_command("send").exit_code == 0
    expect load_choices("ann,2027-03-01,B,1").exit_code == 0
    story()
  })
}

// Batches 1 to 9 have been sent, and Bob has $12.00 that's ready.
pub fn with_nine_batches(story: fn()) {
  with_payroll(() => {
    for day in 1..=9 {
      expect run_command("send").exit_code == 0
      _ = load_pay("bob,2027-03-0{day},2027-03-0{day},2027-03-16,100,12")
    }

    story()
  })
}

// ## Fixtures for a fortnight's pay

// Ann is owed $240 and Bob $120, and both have chosen fund A.
pub fn with_fortnight_owed(story: fn()) {
  with_tool(() => {
    _ = load_pay("ann,{fortnight},2000,12\nbob,{fortnight},1000,12")
    _ = load_choices("ann,2026-01-01,A,1\nbob,2026-01-01,A,2")
    story()
  })
}

pub const fortnight_lines: List<Text> = ["ann 2026-12-14 A 24000", "bob 2026-12-14 A 12000"]

// Ann's $240 and Bob's $120 are pending in batch 1, and both have chosen fund A.
pub fn with_pending_lines(story: fn(), merger: Str? = none) {
  with_fortnight_owed(() => {
    if merger is some(row) { expect load_mergers(row).exit_code == 0 }
    expect run_command("send").stdout == "Sent batch 1 (2 lines, $360.00).\n"
    story()
  })
}

// Ann's $240 and Bob's $120 are pending in batch 1, and Ann is owed another $60.
pub fn with_more_for_ann(story: fn()) {
  with_pending_lines(() => {
    expect load_pay("ann,{next_fortnight},500,12").exit_code == 0
    story()
  })
}

pub fn expect_ann_stuck(reason: Str) {
  row = "2026-12-01 to 2026-12-14  ann       240.00  stuck: {reason}"
  expect run_command("report").stdout.lines().has(row)
}

// ## Stories

type Week = Int where 1 <= it <= 3
type FundName = a | b | c

table Start  | days_ahead: Int {
  last_week  | -7
  today      | 0
  tomorrow   | 1
  next_month | 30
}

table Span        | days: Int {
  one_day         | 1
  thirty_days     | 30
  thirty_one_days | 31
}

type Link =
  | up
  | unheard  // The service acts on each call, but its replies are lost.
  | down
  | without_first_batch  // Batch 1 can't be polled, and all else works.
  | going_back           // The service says that all of Ann's lines are pending.
  | differing            // The reply for batch 1 lacks a line.

type Step =
  | earn(Worker, Week, dollars: u8)
  | choose(Worker, FundName, Start)
  | merge(FundName, successor: FundName, Start)
  | cancel_merger(FundName)
  | retry(FundName)
  | answer(Worker, Answer)
  | deliver_all  // and poll, so that no money is in transit unless it has bounced
  | pass(Span)
  | poll
  | send
  | send_over(Link, anyway: Bool)

type Story = List<Step> where it.size <= 24

fn days_from_now(days: Int) -> Date {
  time.date(Clock.now()).plus_days(days) else panic("a story stays in the calendar")
}

fn take_step(edit model: Model, step: Step) {
  match step {
    :earn(worker, week, pay) => {
      end = "2027-02-0{week}"
      row = "{worker},{start_of(end)},{end},2027-03-09,{pay},10"
      loaded = load_pay(row, "--amend --overlap")
      if Int(pay) * 10 >= cents_out(model.lines(), worker.name, end) {
        expect loaded.exit_code == 0
        model.owed[("{worker}", end)] = Int(pay) * 10
      } else {
        expect loaded.stderr.contains("already been sent more")
      }
    }
    :choose(worker, fund, start) => choose(edit model, worker, fund.name, start.days_ahead)
    :merge(fund, successor, start) => record_merger(
      edit model,
      fund.name.upper_ascii(),
      successor.name.upper_ascii(),
      start.days_ahead,
    )
    :cancel_merger(fund) => {
      expect load_mergers("{fund},,", "--amend").exit_code == 0
      _ = model.mergers.swap_remove(fund.name.upper_ascii())
    }
    :retry(fund) => retry_fund(edit model, fund.name.upper_ascii())
    :answer(worker, answer) => Peers.answer_all(worker.name, answer)
    :deliver_all => {
      for worker in Worker.all { Peers.answer_all(worker.name, :delivers) }
      take_step(edit model, :poll)
    }
    :pass(span) => wait(24h * span.days)
    :poll => {
      _ = hear(edit model, :up)
      expect run_command("poll").exit_code == 0
    }
    :send => send(edit model, :up, false)
    :send_over(link, anyway) => send(edit model, link, anyway)
  }
}

fn choose(edit model: Model, worker: Worker, fund: Str, days_ahead: Int) {
  date = days_from_now(days_ahead)
  account = account_for(date, fund.upper_ascii())
  is_new = model.funds.get(("{worker}", date)) != fund.upper_ascii()
  loaded = load_choices("{worker},{date},{fund},{account}", "--amend")
  expect loaded.exit_code == 0
  expect loaded.stderr
    == match model.first_closed(worker.name, fund.upper_ascii(), days_from_now(0)) {
      some(closed) if is_new => closed_warning(2, worker.name, closed)
      else => ""
    }

  model.funds[("{worker}", date)] = fund.upper_ascii()
}

fn record_merger(edit model: Model, fund: Str, successor: Str, days_ahead: Int) {
  date = days_from_now(days_ahead)
  loaded = load_mergers("{fund},{date},{successor}", "--amend")
  if model.leads_to(successor, fund) {
    expect loaded.exit_code == 1 and loaded.stderr.contains("circle")
  } else {
    expect loaded.exit_code == 0
    model.mergers[fund] = (date, successor)
  }
}

fn retry_fund(edit model: Model, fund: Str) {
  today = days_from_now(0)
  was_ready = model.lines_due(today)
  if not model.retry(fund) { return expect_never_bounced(fund) }

  freed = model.lines_due(today).filter(line => not was_ready.has(line))
  expect_retry(fund, dollars(freed.sum(line => line.cents)))
}

// Tells the model what a poll over this link will find out. Returns false if that isn't everything.
fn hear(edit model: Model, link: Link) -> Bool {
  wanted = List.filled_by(model.batches.size, index => index + 1)
  heard = wanted.filter(number => match link {
    :up | :going_back => true
    :without_first_batch | :differing => number != 1
    :unheard | :down => false
  })

  for number in heard { model.batches[number - 1].hear(Peers.lines_in(number)) }
  if link is :differing { model.batches[0].hear_part(Peers.lines_in(1)) }

  Peers.expect_polls(if link is :differing { wanted } else { heard })
  heard == wanted
}

fn send(edit model: Model, link: Link, anyway: Bool) {
  if link is :going_back { Peers.misreport(:all_pending("ann")) }
  if link is :differing { Peers.misreport(:without_last_line(1)) }

  today = days_from_now(0)
  is_current = hear(edit model, link)
  may_send = model.batches.all(batch => batch.is_confirmed) and (is_current or anyway)
  due = if may_send { model.lines_due(today) } else { [] }
  is_confirmed = link is not (:unheard | :down)
  if not due.is_empty() { model.batches.push(ModelBatch { is_confirmed, lines: due }) }

  earlier = Peers.lines().size
  result = run_over(link, if anyway { "send --anyway" } else { "send" })
  is_well = is_current and model.disputed().is_empty() and (is_confirmed or due.is_empty())
  expect result.exit_code == if is_well { 0 } else { 3 }
  expect in_order(Peers.lines()[earlier..]) == if link is :down { [] } else { in_order(due) }

  // All that a send leaves behind is stuck.
  stuck = model.cents_stuck(today)
  expect result.stdout.lines().filter(line => line.contains("stuck"))
    == if may_send and stuck > 0 {
      ["${dollars(stuck)} is stuck. The report says why."]
    } else {
      []
    }

  // Whatever the model has heard, the service never holds more than is owed.
  for (id, end), cents in model.owed { expect cents_out(Peers.lines(), id, end) <= cents }

  if link is :going_back | :differing or not model.disputed().is_empty() { expect_disputes(model) }
}

// The cells of each row that a command prints.
fn rows_of(command: Str) -> List<List<Text>> {
  run_command(command).stdout
    .lines()
    .map(
      line => line.split_text("  ")
        .map(cell => copy cell.trim())
        .filter(cell => not cell.is_empty())
    )
}

// A row for a payment in dispute, as far as its fund.
fn dispute_in(row: [Text]) -> List<Text>? {
  words = try (try row.last()).strip_prefix("in dispute: ")
  row[..3] + [copy words.cut(',').0]
}

// The report and the histories show each line that's in dispute, and no other.
fn expect_disputes(model: Model) {
  var expected = List<List<Text>>()
  for at, batch in model.batches {
    for line in batch.disputed {
      period = "{line.period_start} to {line.period_end}"
      expected.push([period, line.employee, dollars(line.cents), "batch {at + 1} to {line.fund}"])
    }
  }

  expected.sort_by(row => (row[0][..], row[1][..]))
  report = rows_of("report")
  expect report.filter_map(dispute_in) == expected
  for worker in Worker.all {
    expect rows_of("history {worker}").filter_map(dispute_in).map(row => (row[0], row[1], row[3]))
      == expected.filter(row => row[1] == worker.name).map(row => (row[0], row[2], row[3]))
  }

  for row in report {
    [_, period, owed, delivered, _, _, _, status] = row else continue
    is_disputed = expected.any(dispute => dispute[0] == period)
    expect (status == "done") == (delivered == owed and not is_disputed)
    expect (status == "DISPUTED") == (delivered == owed and is_disputed)
  }
}

fn in_order(lines: [FakeLine]) -> List<FakeLine> {
  lines.sorted_by(line => (line.employee[..], line.period_end[..]))
}

fn run_over(link: Link, command: Str) -> CommandResult {
  match link {
    :up | :going_back | :differing => {}
    :unheard => set_peer("clearing", :slow(2m), optional: true)
    :down => set_peer("clearing", :down, optional: true)
    :without_first_batch => Peers.hide(1)
  }

  result = run_command(command)
  wait(5m)
  set_peer("clearing", :ok, optional: true)
  Peers.hide(none)
  Peers.misreport(none)
  result
}

fn expect_summaries(model: Model, sent: [FakeLine]) {
  for worker in Worker.all {
    expect run_command("history {worker}").stdout.lines()[0] == model.summary(worker.name, sent)
  }
}

// Each story begins with $10 on its way to fund A for each of Ann and Bob.
fn play(story: [Step]) {
  with_tool(() => {
    var model = Model {}
    for worker in Worker.all {
      take_step(edit model, :earn(worker, 1, 100))
      choose(edit model, worker, "A", -60)
    }

    take_step(edit model, :send)
    for step in story { take_step(edit model, step) }
    take_step(edit model, :send)
    expect_summaries(model, model.lines())
    expect_summaries(model, Peers.lines())

    // Once the bounced money is back and there's a fund that takes it, nothing is left over.
    take_step(edit model, :pass(:thirty_one_days))
    for worker in Worker.all {
      choose(edit model, worker, "Z", 0)
      take_step(edit model, :answer(worker, :gives_back))
    }

    take_step(edit model, :send)
    for (id, end), cents in model.owed { expect cents_out(Peers.lines(), id, end) == cents }
  })
}

test "in any story, the books agree with the service, and every cent arrives once" (story: Story) {
  set_time_limit(120s)
  play(story)
}

// Random stories seldom line up this many steps.
test "a late bounce is heard, however late it is" {
  play([
    :deliver_all,
    :pass(each(Span.thirty_days, Span.thirty_one_days)),
    :answer(:ann, :closes_late),
    :answer(:ann, each(Answer.gives_back_part, Answer.gives_back)),
    :earn(:ann, 2, 50),
    :send_over(each(Link.all), each(false, true)),
  ])
}

test "returned money waits for the day that a future choice begins" {
  play([
    :answer(:ann, each(Answer.closes, Answer.merges)),
    :answer(:ann, :gives_back),
    :choose(:ann, each(FundName.a, FundName.b), each(Start.tomorrow, Start.next_month)),
    :send,
    :pass(each(Span.one_day, Span.thirty_days)),
  ])
}

test "whatever two funds on a path say, money goes only where the model sends it" {
  play([
    :answer(:ann, each(Answer.merges, Answer.refuses, Answer.closes)),
    :answer(:ann, :gives_back),
    :merge(:a, :b, each(Start.today, Start.tomorrow)),
    :earn(:bob, 2, 50),
    :send,
    :answer(:bob, each(Answer.merges, Answer.refuses, Answer.closes)),
    :answer(:bob, :gives_back),
    each(Step.merge(:b, :c, :last_week), Step.cancel_merger(:a), Step.choose(:bob, :b, :today)),
    :pass(:one_day),
  ])
}

test "whatever is heard before and after a retry, money goes only where the model sends it" {
  set_time_limit(120s)
  play([
    :answer(:ann, each(Answer.merges, Answer.refuses, Answer.closes)),
    :answer(:ann, each(Answer.gives_back_part, Answer.gives_back)),
    :earn(:ann, 3, 50),
    :poll,
    :answer(:bob, :refuses),
    each(Step.poll, Step.merge(:a, :b, :today), Step.send_over(:going_back, true)),
    :retry(:a),
    :answer(:ann, :gives_back),
    :answer(:bob, :gives_back),
    :send,
    :answer(:ann, :refuses),
    :answer(:ann, :gives_back),
    :poll,
    :retry(each(FundName.a, FundName.b)),
  ])
}

test "no batch follows an unconfirmed one, even with --anyway" {
  play([
    :earn(:ann, 2, 50),
    :send_over(each(Link.unheard, Link.down), true),
    :earn(:bob, 2, 70),
    :pass(each(Span.one_day, Span.thirty_one_days)),
    :send_over(each(Link.all), true),
  ])
}

test "whatever follows a dispute, its money waits until that batch agrees with the books" {
  play([
    :answer(:ann, :merges),
    :answer(:bob, :merges),
    :answer(:ann, :gives_back),
    :answer(:bob, :gives_back),
    :poll,
    :send_over(each(Link.going_back, Link.differing), true),
    :choose(:ann, :b, :today),
    :choose(:bob, :b, :today),
    :earn(:ann, 2, 50),
    :earn(:ann, 3, 70),
    :send_over(each(Link.all), each(false, true)),
  ])
}

test "a line in dispute is shown, whatever had become of it" {
  play([
    :earn(:ann, 2, 50),
    :send,
    :answer(:ann, each(Answer.delivers, Answer.merges)),
    :answer(:ann, each(Answer.gives_back_part, Answer.gives_back)),
    :choose(:ann, :b, :today),
    :send,
    :deliver_all,
    :send_over(each(Link.going_back, Link.differing), false),
  ])
}

test "whatever follows a closed account in a differing reply, no money goes there" {
  play([
    :answer(:ann, :closes),
    :earn(:ann, 3, 70),
    :send_over(:differing, each(false, true)),
    :retry(:a),
    :send_over(each(Link.all), true),
  ])
}

test "a choice is warned of just when today's mergers lead it to a closed account" {
  play([
    :answer(:ann, :closes),
    :answer(:ann, :gives_back),
    :choose(:ann, :b, :today),
    :send,
    :answer(:ann, each(Answer.closes, Answer.refuses)),
    :poll,
    :merge(:c, :b, each(Start.today, Start.tomorrow)),
    :merge(:b, :a, :last_week),
    :choose(:ann, each(FundName.b, FundName.c), each(Start.today, Start.next_month)),
    :choose(:bob, :c, :today),
  ])
}
