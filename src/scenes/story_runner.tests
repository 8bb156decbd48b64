// Plays a story, which is a list of steps, on both the program and the model, and compares them.
import time { Date }
import server/scenarios { CommandResult, Peers, run_command, set_peer, wait }
import ../fake_clearing { Answer, FakeClearing, FakeLine }
import ../main {
  Worker, closed_warning, expect_never_bounced, expect_retry, load_choices, load_mergers, load_pay,
  with_tool,
}
import ../model { Model, ModelBatch, account_for, cents_out, dollars, start_of }

with scenarios
with Peers = FakeClearing()

type Week = Int where 1 <= it <= 3
pub type FundName = a | b | c

pub table Start | days_ahead: Int {
  last_week     | -7
  today         | 0
  tomorrow      | 1
  next_month    | 30
}

pub table Span    | days: Int {
  one_day         | 1
  thirty_days     | 30
  thirty_one_days | 31
}

pub type Link =
  | up
  | unheard  // The service acts on each call, but its replies are lost.
  | down
  | without_first_batch  // Batch 1 can't be polled, and all else works.
  | going_back           // The service says that all of Ann's lines are pending.
  | differing            // The reply for batch 1 lacks a line.

pub type Step =
  | earn(Worker, Week, dollars: u8)
  | choose(Worker, FundName, Start)
  | merge(FundName, successor: FundName, Start)
  | cancel_merger(FundName)
  | retry(FundName)
  | answer(Worker, Answer)
  | deliver_all  // and poll, so that no money is in transit unless it has bounced
  | pass(Span)
  | poll
  | send
  | send_over(Link, anyway: Bool)

pub type Story = List<Step> where it.size <= 24

fn days_from_now(days: Int) -> Date {
  time.date(Clock.now()).plus_days(days) else panic("a story stays in the calendar")
}

fn take_step(edit model: Model, step: Step) {
  match step {
    :earn(worker, week, pay) => {
      end = "2027-02-0{week}"
      row = "{worker},{start_of(end)},{end},2027-03-09,{pay},10"
      loaded = load_pay(row, "--amend --overlap")
      if Int(pay) * 10 >= cents_out(model.lines(), worker.name, end) {
        expect loaded.exit_code == 0
        model.owed[("{worker}", end)] = Int(pay) * 10
      } else {
        expect loaded.stderr.contains("already been sent more")
      }
    }
    :choose(worker, fund, start) => choose(edit model, worker, fund.name, start.days_ahead)
    :merge(fund, successor, start) => record_merger(
      edit model,
      fund.name.upper_ascii(),
      successor.name.upper_ascii(),
      start.days_ahead,
    )
    :cancel_merger(fund) => {
      expect load_mergers("{fund},,", "--amend").exit_code == 0
      _ = model.mergers.swap_remove(fund.name.upper_ascii())
    }
    :retry(fund) => retry_fund(edit model, fund.name.upper_ascii())
    :answer(worker, answer) => Peers.answer_all(worker.name, answer)
    :deliver_all => {
      for worker in Worker.all { Peers.answer_all(worker.name, :delivers) }
      take_step(edit model, :poll)
    }
    :pass(span) => wait(24h * span.days)
    :poll => {
      _ = hear(edit model, :up)
      expect run_command("poll").exit_code == 0
    }
    :send => send(edit model, :up, false)
    :send_over(link, anyway) => send(edit model, link, anyway)
  }
}

fn choose(edit model: Model, worker: Worker, fund: Str, days_ahead: Int) {
  date = days_from_now(days_ahead)
  account = account_for(date, fund.upper_ascii())
  is_new = model.funds.get(("{worker}", date)) != fund.upper_ascii()
  loaded = load_choices("{worker},{date},{fund},{account}", "--amend")
  expect loaded.exit_code == 0
  expect loaded.stderr
    == match model.first_closed(worker.name, fund.upper_ascii(), days_from_now(0)) {
      some(closed) if is_new => closed_warning(2, worker.name, closed)
      else => ""
    }

  model.funds[("{worker}", date)] = fund.upper_ascii()
}

fn record_merger(edit model: Model, fund: Str, successor: Str, days_ahead: Int) {
  date = days_from_now(days_ahead)
  loaded = load_mergers("{fund},{date},{successor}", "--amend")
  if model.leads_to(successor, fund) {
    expect loaded.exit_code == 1 and loaded.stderr.contains("circle")
  } else {
    expect loaded.exit_code == 0
    model.mergers[fund] = (date, successor)
  }
}

fn retry_fund(edit model: Model, fund: Str) {
  today = days_from_now(0)
  was_ready = model.lines_due(today)
  if not model.retry(fund) { return expect_never_bounced(fund) }

  freed = model.lines_due(today).filter(line => not was_ready.has(line))
  expect_retry(fund, dollars(freed.sum(line => line.cents)))
}

// Tells the model what a poll over this link will find out. Returns false if that isn't everything.
fn hear(edit model: Model, link: Link) -> Bool {
  wanted = List.filled_by(model.batches.size, index => index + 1)
  heard = wanted.filter(number => match link {
    :up | :going_back => true
    :without_first_batch | :differing => number != 1
    :unheard | :down => false
  })

  for number in heard { model.batches[number - 1].hear(Peers.lines_in(number)) }
  if link is :differing { model.batches[0].hear_part(Peers.lines_in(1)) }

  Peers.expect_polls(if link is :differing { wanted } else { heard })
  heard == wanted
}

fn send(edit model: Model, link: Link, anyway: Bool) {
  if link is :going_back { Peers.misreport(:all_pending("ann")) }
  if link is :differing { Peers.misreport(:without_last_line(1)) }

  today = days_from_now(0)
  is_current = hear(edit model, link)
  may_send = model.batches.all(batch => batch.is_confirmed) and (is_current or anyway)
  due = if may_send { model.lines_due(today) } else { [] }
  is_confirmed = link is not (:unheard | :down)
  if not due.is_empty() { model.batches.push(ModelBatch { is_confirmed, lines: due }) }

  earlier = Peers.lines().size
  result = run_over(link, if anyway { "send --anyway" } else { "send" })
  is_well = is_current and model.disputed().is_empty() and (is_confirmed or due.is_empty())
  expect result.exit_code == if is_well { 0 } else { 3 }
  expect in_order(Peers.lines()[earlier..]) == if link is :down { [] } else { in_order(due) }

  // All that a send leaves behind is stuck.
  stuck = model.cents_stuck(today)
  expect result.stdout.lines().filter(line => line.contains("stuck"))
    == if may_send and stuck > 0 {
      ["${dollars(stuck)} is stuck. The report says why."]
    } else {
      []
    }

  // Whatever the model has heard, the service never holds more than is owed.
  for (id, end), cents in model.owed { expect cents_out(Peers.lines(), id, end) <= cents }

  if link is :going_back | :differing or not model.disputed().is_empty() { expect_disputes(model) }
}

// The cells of each row that a command prints.
fn rows_of(command: Str) -> List<List<Text>> {
  run_command(command).stdout
    .lines()
    .map(
      line => line.split_text("  ")
        .map(cell => copy cell.trim())
        .filter(cell => not cell.is_empty())
    )
}

// A row for a payment in dispute, as far as its fund.
fn dispute_in(row: [Text]) -> List<Text>? {
  words = try (try row.last()).strip_prefix("in dispute: ")
  row[..3] + [copy words.cut(',').0]
}

// The report and the histories show each line that's in dispute, and no other.
fn expect_disputes(model: Model) {
  var expected = List<List<Text>>()
  for at, batch in model.batches {
    for line in batch.disputed {
      period = "{line.period_start} to {line.period_end}"
      expected.push([period, line.employee, dollars(line.cents), "batch {at + 1} to {line.fund}"])
    }
  }

  expected.sort_by(row => (row[0][..], row[1][..]))
  report = rows_of("report")
  expect report.filter_map(dispute_in) == expected
  for worker in Worker.all {
    expect rows_of("history {worker}").filter_map(dispute_in).map(row => (row[0], row[1], row[3]))
      == expected.filter(row => row[1] == worker.name).map(row => (row[0], row[2], row[3]))
  }

  for row in report {
    [_, period, owed, delivered, _, _, _, status] = row else continue
    is_disputed = expected.any(dispute => dispute[0] == period)
    expect (status == "done") == (delivered == owed and not is_disputed)
    expect (status == "DISPUTED") == (delivered == owed and is_disputed)
  }
}

fn in_order(lines: [FakeLine]) -> List<FakeLine> {
  lines.sorted_by(line => (line.employee[..], line.period_end[..]))
}

fn run_over(link: Link, command: Str) -> CommandResult {
  match link {
    :up | :going_back | :differing => {}
    :unheard => set_peer("clearing", :slow(2m), optional: true)
    :down => set_peer("clearing", :down, optional: true)
    :without_first_batch => Peers.hide(1)
  }

  result = run_command(command)
  wait(5m)
  set_peer("clearing", :ok, optional: true)
  Peers.hide(none)
  Peers.misreport(none)
  result
}

fn expect_summaries(model: Model, sent: [FakeLine]) {
  for worker in Worker.all {
    expect run_command("history {worker}").stdout.lines()[0] == model.summary(worker.name, sent)
  }
}

// Each story begins with $10 on its way to fund A for each of Ann and Bob.
pub fn play(story: [Step]) {
  with_tool(() => {
    var model = Model {}
    for worker in Worker.all {
      take_step(edit model, :earn(worker, 1, 100))
      choose(edit model, worker, "A", -60)
    }

    take_step(edit model, :send)
    for step in story { take_step(edit model, step) }
    take_step(edit model, :send)
    expect_summaries(model, model.lines())
    expect_summaries(model, Peers.lines())

    // Once the bounced money is back and there's a fund that takes it, nothing is left over.
    take_step(edit model, :pass(:thirty_one_days))
    for worker in Worker.all {
      choose(edit model, worker, "Z", 0)
      take_step(edit model, :answer(worker, :gives_back))
    }

    take_step(edit model, :send)
    for (id, end), cents in model.owed { expect cents_out(Peers.lines(), id, end) == cents }
  })
}
