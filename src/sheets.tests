const pay_header = "employee,period_start,period_end,deadline,pay,rate_percent"

type Worker = ann | bob
type Day = Int where 1 <= it <= 3

// A row of a pay file, whose rate is 10%. Its period is 2027-02-01 to that day of February.
data Pay { worker: Worker, last_day: Day, dollars: u8 }

// A file has one row for each employee and period, so the last one drawn is kept.
fn dollars_in(rows: [Pay]) -> Map<(Worker, Day), u8> {
  Map.of(rows, row => ((row.worker, row.last_day), row.dollars))
}

fn pay_file(rows: [Pay]) -> Text {
  lines = dollars_in(rows).map(
    ((worker, day), dollars) => "{worker},2027-02-01,2027-02-0{day},2027-03-0{day},{dollars},10\n"
  )
  "{pay_header}\n{lines.join("")}"
}

type Rows = List<Pay> where not it.is_empty()

test "any file that's loaded twice is owed once" (first: Rows, second: Rows, may_amend: Bool) {
  var books = Books()
  _ = load_pay(edit books, pay_file(first), false, may_overlap: true)
  _ = load_pay(edit books, pay_file(second), true, may_overlap: true)

  once = copy books
  expect load_pay(edit books, pay_file(second), may_amend, may_overlap: false)
    == Receipt { unchanged: dollars_in(second).size }
  expect books == once

  owed = books.employees.values().flat_map(payee => payee.contributions.values())
  expect owed.sum(each => each.earnings.owed())
    == dollars_in(first + second).values().sum(dollars => Int(dollars) * 10)
}

// The first and last days of periods in February that touch, nest and lie apart.
table Span | first: Int | last: Int {
  early    | 1          | 3
  middle   | 3          | 5
  one_day  | 4          | 4
  late     | 6          | 8
  whole    | 1          | 8
}

table Amount     | cells: Str | is_owed: Bool {
  no_pay         | "0,12"     | false
  no_rate        | "100,0"    | false
  under_a_cent   | "0.04,12"  | false
  a_cent         | "0.05,12"  | true
  twelve_dollars | "100,12"   | true
}

// Ids with the same `person` count as one.
table Id       | cell: Str | person: Int {
  ann          | "ann"     | 1
  capital_ann  | "Ann"     | 1
  padded_ann   | "0ANN"    | 1
  seven        | "7"       | 2
  padded_seven | "007"     | 2
  seventy      | "70"      | 3
}

type Entries = List<((Id, Span), Amount)> where not it.is_empty()

fn load_spans(edit books: Books, rows: Map<(Id, Span), Amount>, may_overlap: Bool) {
  lines = rows.map(
    (
      (worker, span),
      amount,
    ) => "{worker.cell},2027-02-0{span.first},2027-02-0{span.last},2027-03-09,{amount.cells}\n"
  )
  text = "{pay_header}\n{lines.join("")}"
  _ = load_pay(edit books, text, true, may_overlap)
}

test "a file is refused just when it newly owes a day twice" (first: Entries, second: Entries) {
  (was, rows, now) = (Map.of_pairs(first), Map.of_pairs(second), Map.of_pairs(first + second))
  var books = Books()
  load_spans(edit books, was, may_overlap: true)

  var bad_lines = List<Int>()
  for at, (worker, span) in rows.keys() {
    if not rows[(worker, span)].is_owed or was.get((worker, span))?.is_owed == true { continue }
    for day in span.first..=span.last {
      times_owed = now.count(
        ((who, other), amount) => who.person == worker.person
          and amount.is_owed
          and other.first <= day <= other.last
      )
      if times_owed > 1 { bad_lines.push(at + 2) }
    }
  }

  match bad_lines.first() {
    some(line) => expect load_spans(edit books, rows, may_overlap: false) fails BadRow {
      line: line,
      ..,
    }
    none => load_spans(edit books, rows, may_overlap: false)
  }
}

test "ids count as one if they differ only in the case of A to Z, and in leading zeros" {
  people: List<List<Text>> = [
    ["az", "AZ", "00aZ"],
    ["0", "000"],
    ["7", "007"],
    ["70"],
    ["e7"],
    ["e07"],
    ["é"],
    ["É"],
    ["a z"],
  ]
  (id, other) = (each(people.join([])), each(people.join([])))
  var books = Books()
  _ = load_pay(
    edit books,
    "{pay_header}\n{id},2027-02-01,2027-02-03,2027-03-09,100,12",
    false,
    false,
  )

  later = "{pay_header}\n{other},2027-02-03,2027-02-05,2027-03-09,100,12"
  if people.any(ids => ids.has(id) and ids.has(other)) {
    expect load_pay(edit books, later, false, false) fails BadRow { line: 2, .. }
  } else {
    expect load_pay(edit books, later, false, false) == Receipt { added: 1 }
  }
}

// Periods that start on 2027-03-01, and so may take in 2028-02-29.
table End   | date: Str    | days: Int {
  same_day  | "2027-03-01" | 1
  a_year_on | "2028-02-29" | 366
  too_late  | "2028-03-01" | 367
}

table Deadline | date: Str    | is_early: Bool {
  year_before  | "2026-03-09" | true
  day_before   | "2027-02-28" | true
  first_day    | "2027-03-01" | false
}

fn date_in(text: Str) -> Date { Date.parse(text) else panic("it's a date") }

test "absurd dates are refused, unless that employee is recorded with all three" {
  (worker, end, deadline) = (each(Worker.all), each(End.all), each(Deadline.all))
  (known_end, known_deadline) = (each(End.all), each(Deadline.all))
  var books = Books()
  period = Period { start: date_in("2027-03-01"), end: date_in(known_end.date) }
  expect books.earn("ann", period, date_in(known_deadline.date), Earnings { pay: 100, rate: 12 })

  text = "{pay_header}\n{worker},2027-03-01,{end.date},{deadline.date},{each(0, 100)},12"
  var problem = ""
  _ = load_pay(edit books, text, true, true) catch BadRow(row) { problem = row.problem }
  if (worker, end, deadline) == (:ann, known_end, known_deadline) {
    expect problem == ""
  } else if end.days > 366 {
    expect problem.contains("366 days")
  } else if deadline.is_early {
    expect problem.contains("deadline is before")
  } else {
    expect problem == ""
  }
}
