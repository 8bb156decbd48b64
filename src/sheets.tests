type Worker = ann | bob
type Day = Int where 1 <= it <= 3

// A row of a pay file, whose rate is 10%. Its period is 2027-02-01 to that day of February.
data Pay { worker: Worker, last_day: Day, dollars: u8 }

// A file has one row for each employee and period, so the last one drawn is kept.
fn dollars_in(rows: [Pay]) -> Map<(Worker, Day), u8> {
  Map.of(rows, row => ((row.worker, row.last_day), row.dollars))
}

fn pay_file(rows: [Pay]) -> Text {
  lines = dollars_in(rows).map(
    ((worker, day), dollars) => "{worker},2027-02-01,2027-02-0{day},2027-03-0{day},{dollars},10\n"
  )
  "employee,period_start,period_end,deadline,pay,rate_percent\n{lines.join("")}"
}

type Rows = List<Pay> where not it.is_empty()

test "any file that's loaded twice is owed once" (first: Rows, second: Rows, may_amend: Bool) {
  var books = Books()
  _ = load_pay(edit books, pay_file(first), false)
  _ = load_pay(edit books, pay_file(second), true)

  once = copy books
  expect load_pay(edit books, pay_file(second), may_amend)
    == Tally { unchanged: dollars_in(second).size }
  expect books == once

  owed = books.employees.values().flat_map(payee => payee.contributions.values())
  expect owed.sum(each => each.earnings.owed())
    == dollars_in(first + second).values().sum(dollars => Int(dollars) * 10)
}
