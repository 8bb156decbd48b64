import ./funds { Reason }

fn january(day: Int) -> Date { Date.of(2027, 1, day) else panic("January has that day") }

fn choice_of(fund: Fund, day: Int, account: Str = "1") -> Choice {
  Choice { date: january(day), fund, account }
}

fn to_own_fund(fund: Fund, day: Int) -> Route {
  :to(Destination { choice: choice_of(fund, day), fund })
}

const first_week = Period { start: january(1), end: january(7) }
const second_week = Period { start: january(8), end: january(14) }

// $120 for the first week is on its way to fund A.
fn paid_to_a() -> Employee {
  var employee = Employee()
  employee.choose(choice_of("A", 2))
  expect employee.earn(first_week, Earnings { pay: 1000, rate: 12 })
  _ = employee.send("ann", 1, Map(), january(8), Map())
  employee
}

fn bounce_first_payment(edit employee: Employee, reason: Reason, returned_cents: Int = 12_000) {
  expect employee.record(first_week, 0, :bounced(Bounce { reason, returned_cents }))
}

test "the latest choice that has begun applies, in whatever order they were recorded" {
  var employee = Employee()
  for choice in [choice_of("C", 20), choice_of("A", 2), choice_of("B", 10)] {
    employee.choose(choice)
  }

  expect employee.route(Map(), january(1)) == :stuck(:no_choice)
  expect employee.route(Map(), january(9)) == to_own_fund("A", 2)
  expect employee.route(Map(), january(10)) == to_own_fund("B", 10)
}

test "a closed fund stays closed, even under a newer choice with another account" {
  var employee = paid_to_a()
  bounce_first_payment(edit employee, :account_closed, each(0, 12_000))
  employee.choose(choice_of("A", 9, account: "2"))
  expect employee.route(Map(), january(10)) == :stuck(:closed("A"))
}

test "a choice that bounced needs a newer one, which may name the same account" {
  var employee = paid_to_a()
  employee.choose(choice_of("OLDER", 1))
  reason = each(Reason.fund_merged, Reason.other)
  bounce_first_payment(edit employee, reason)
  match reason {
    :fund_merged => expect employee.route(Map(), january(10)) is :stuck(:merged(_, _))
    else => expect employee.route(Map(), january(10)) is :stuck(:refused(_, _))
  }

  employee.choose(choice_of("A", 9))
  expect employee.route(Map(), january(10)) == to_own_fund("A", 9)
}

test "returned money is resent under its own period, apart from newer pay" {
  var employee = paid_to_a()
  bounce_first_payment(edit employee, :account_closed)
  employee.choose(choice_of("B", 12))
  expect employee.earn(second_week, Earnings { pay: 500, rate: 12 })
  _ = employee.send("ann", 2, Map(), january(15), Map())

  sent = [first_week, second_week].map(
    period => employee.contributions[period].payments.map(
      payment => "{payment.batch} {payment.destination().fund} {payment.cents}"
    )
  )
  expect sent == [["1 A 12000", "2 B 12000"], ["2 B 6000"]]
}

test "a lifted bounce stays lifted, whatever reason it's heard with again" {
  var employee = paid_to_a()
  bounce_first_payment(edit employee, each(Reason.fund_merged, Reason.other), each(0, 12_000))
  employee.retry("B")
  expect employee.route(Map(), january(10)) is :stuck(_)

  employee.retry("A")
  expect employee.route(Map(), january(10)) == to_own_fund("A", 2)
  bounce_first_payment(edit employee, each(Reason.fund_merged, Reason.other))
  expect employee.route(Map(), january(10)) == to_own_fund("A", 2)
}

test "a retry doesn't lift a bounce that's first heard after it" {
  var employee = paid_to_a()
  expect employee.record(first_week, 0, each(Outcome.pending, Outcome.delivered))
  employee.retry("A")
  bounce_first_payment(edit employee, :other)
  expect employee.route(Map(), january(10)) is :stuck(:refused(_, _))
}

test "a retry doesn't reopen a closed account, whether that's heard before it or after" {
  var employee = paid_to_a()
  (first, second) =
    each((Reason.account_closed, Reason.other), (Reason.other, Reason.account_closed))
  bounce_first_payment(edit employee, first)
  employee.retry("A")
  bounce_first_payment(edit employee, second)
  expect employee.route(Map(), january(10)) == :stuck(:closed("A"))
}
