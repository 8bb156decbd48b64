// What the clerk reads.
import system
import time { Date }
import unicode
import ./books { Books, Holds }
import ./contribution { Payment }
import ./employee { Obstacle, Route }
import ./funds { Bounce, Destination }
import ./mergers { path }
import ./money
import ./periods { Period }
import ./totals { PeriodTotals }

pub fn warn(message: Str) { Log.line("resender: {system.unquoted_line(message)}") }

// Each pay period's totals, and then each amount that's held up or in dispute.
pub fn by_deadline(books: Books, today: Date) -> Text {
  periods = totals.by_period(books, today)
  disputed = books.disputed_periods()
  var rows: List<List<Text>> = [
    ["Deadline", "Pay period", "Owed", "Delivered", "Traveling", "Ready", "Stuck", "Status"],
  ]
  for row in periods {
    sums = row.totals
    amounts = [sums.owed, sums.delivered, sums.traveling, sums.ready, sums.stuck].map(money.show)
    rows.push(
      ["{row.deadline}", "{row.period}"] + amounts + [status(row, disputed.has(row.period), today)]
    )
  }

  summary = unicode.format_table(rows, [:left, :left, :right, :right, :right, :right, :right])
  holds = books.holds()
  routes = Map.of_pairs(books.employees.map((id, payee) => (id, payee.route(books.mergers, today))))
  held_up = periods.flat_map(row => held_up_in(books, holds, routes, row.period))
  if held_up.is_empty() { return summary }

  heading: List<List<Text>> = [["Pay period", "Employee", "Amount", "Held up"]]
  "{summary}\n{unicode.format_table(heading + held_up, [:left, :left, :right])}"
}

fn status(row: PeriodTotals, is_disputed: Bool, today: Date) -> Text {
  if row.totals.delivered == row.totals.owed {
    return if is_disputed { "DISPUTED" } else { "done" }
  }

  if today > row.deadline { "OVERDUE" } else { "open" }
}

fn held_up_in(
  books: Books,
  holds: Holds,
  routes: Map<Text, Route>,
  period: Period,
) -> List<List<Text>> {
  var rows = List<List<Text>>()
  for id, payee in books.employees {
    contribution = payee.contributions.get(period) else continue
    for payment in contribution.payments {
      if trouble_with(books, id, period, payment) is some(trouble) {
        rows.push(["{period}", id, money.show(payment.cents), trouble])
      }
    }

    if contribution.unsent > 0 and next_step(holds, routes[id], id, period) is :stuck(reason) {
      rows.push(["{period}", id, money.show(contribution.unsent), "stuck: {reason}"])
    }
  }

  rows.sorted_by(row => row[1][..])
}

fn trouble_with(books: Books, id: Text, period: Period, payment: Payment) -> Text? {
  if describe_dispute(books, id, period, payment) is some(dispute) { return dispute }

  is_unconfirmed = books.batch(payment.batch).status is :unconfirmed
  if payment.state is :bounced(_) or is_unconfirmed {
    "traveling: {describe(books, payment)}"
  } else {
    none
  }
}

// One employee's totals and choices, and every payment that's been made for them.
pub fn history(books: Books, id: Str, today: Date) -> Text {
  require books.employees.has(id)

  payee = books.employees[id]
  sums = totals.of_employee(books, id, today)
  var text = "Owed {money.show(sums.owed)} = delivered {money.show(sums.delivered)}"
  text.add(" + in transit {money.show(sums.traveling)}")
  text.add(" + unsent {money.show(sums.ready + sums.stuck)}\n\n")

  var choices: List<List<Text>> = [["Chosen from", "Fund", "Account"]]
  for choice in payee.choices.sorted_by(each => each.date) {
    choices.push(["{choice.date}", choice.fund, choice.account])
  }

  var amounts: List<List<Text>> = [["Pay period", "Amount", "Sent", "Where it is"]]
  holds = books.holds()
  route = payee.route(books.mergers, today)
  periods = payee.contributions.keys()
  for period in periods.sorted_by(each => (books.deadlines[each], each.start, each.end)) {
    contribution = payee.contributions[period]
    for payment in contribution.payments {
      sent = books.batch(payment.batch).date
      place = describe_dispute(books, id, period, payment) else describe(books, payment)
      amounts.push(["{period}", money.show(payment.cents), "{sent}", place])
    }

    if contribution.unsent > 0 {
      place = match next_step(holds, route, id, period) {
        :ready(Destination { choice, fund }) if fund != choice.fund =>
          "ready for {fund} (merged from {choice.fund})"
        :ready(destination) => "ready for {destination.fund}"
        :stuck(reason) => "stuck: {reason}"
      }

      amounts.push(["{period}", money.show(contribution.unsent), "", place])
    }
  }

  "{text}{unicode.format_table(choices, [])}\n{unicode.format_table(amounts, [:left, :right])}"
}

// Each merger by fund, and where that fund's money goes today.
pub fn list_mergers(books: Books, today: Date) -> Text {
  var rows: List<List<Text>> = [["Fund", "Merger date", "Successor", "Paid to today"]]
  for fund in books.mergers.keys().sorted() {
    merger = books.mergers[fund]
    way = path(books.mergers, fund, today)
    rows.push([fund, "{merger.date}", merger.successor, way[way.size - 1]])
  }

  unicode.format_table(rows, [])
}

fn describe(books: Books, payment: Payment) -> Text {
  fate: Text = match payment.state {
    :pending if books.batch(payment.batch).status is :unconfirmed => "not confirmed by the service"
    :pending => "pending"
    :delivered => "delivered"
    :bounced(bounce) => "bounced ({why(bounce)}), with {money.show(bounce.returned_cents)} back"
    :returned(bounce) => "returned ({why(bounce)})"
    :withdrawn => "withdrawn"
  }

  "batch {payment.batch} to {payment.destination().fund}, {fate}"
}

// Returns none unless that payment's own line is in dispute.
fn describe_dispute(books: Books, id: Text, period: Period, payment: Payment) -> Text? {
  is_disputed = books.has_dispute_in(payment.batch, id, period)
  if is_disputed { "in dispute: {describe(books, payment)}" } else { none }
}

// What becomes of an employee's unsent money for a period.
type NextStep = ready(Destination) | stuck(reason: Text)

fn next_step(holds: Holds, route: Route, id: Str, period: Period) -> NextStep {
  if holds.get((id, period)) is some(batch) {
    return :stuck("in dispute with the service (batch {batch})")
  }

  match route {
    :to(destination) => :ready(destination)
    :stuck(obstacle) => :stuck(explain(obstacle))
  }
}

fn explain(obstacle: Obstacle) -> Text {
  match obstacle {
    :no_choice => "needs a fund choice dated today or earlier"
    :closed(fund) => "{fund} closed the account; needs a choice of another fund"
    :refused(Destination { choice, fund }, bounce) =>
      "{fund} bounced a payment ({why(bounce)}); needs a choice dated after {choice.date}"
    :merged(Destination { choice, fund }, bounce) =>
      "{fund} bounced a payment ({why(bounce)}); needs a merger dated today or earlier, "
        + "or a choice dated after {choice.date}"
  }
}

fn why(bounce: Bounce) -> Text {
  if bounce.note.is_blank() { bounce.reason.words } else { "{bounce.reason.words}: {bounce.note}" }
}
