// Adds up where the money is.
import time { Date }
import ./books { Books, Holds }
import ./contribution { Contribution }
import ./periods { Period }

// Money in transit is `traveling`, and unsent money is either `ready` or `stuck`.
pub type Totals {
  pub readonly owed: i128 = 0,
  pub readonly delivered: i128 = 0,
  pub readonly traveling: i128 = 0,
  pub readonly ready: i128 = 0,
  pub readonly stuck: i128 = 0,
}
  claim @owed == @delivered + @traveling + @ready + @stuck

// The columns that what's owed is divided into. Only the claims use this.
pub type Column = delivered | traveling | ready | stuck

pub spec fn Totals.under(self, column: Column) -> Int {
  match column {
    :delivered => @delivered
    :traveling => @traveling
    :ready => @ready
    :stuck => @stuck
  }
}

// How much of a contribution belongs in a column.
pub spec fn share(contribution: Contribution, is_stuck: Bool, column: Column) -> Int {
  match column {
    :delivered => contribution.cents_delivered()
    :traveling => contribution.cents_in_transit()
    :ready => if is_stuck { 0 } else { contribution.unsent }
    :stuck => if is_stuck { contribution.unsent } else { 0 }
  }
}

fn Totals.add(edit self, contribution: Contribution, is_stuck: Bool) {
  claim @owed == old @owed + contribution.earnings.owed()
  claim every column: Column {
    @under(column) == (old self).under(column) + share(contribution, is_stuck, column)
  }

  @owed += contribution.earnings.owed()
  if is_stuck { @stuck += contribution.unsent } else { @ready += contribution.unsent }
  @delivered += contribution.delivered()
  @traveling += contribution.in_transit()
}

// How much of an employee's money for a period belongs in a column. What's unsent is stuck if it
// has no fund to go to, or a dispute holds it up.
pub spec fn share_in(books: Books, id: Text, period: Period, today: Date, column: Column) -> Int {
  payee = books.employees.get(id) else return 0
  contribution = payee.contributions.get(period) else return 0
  share(
    contribution,
    payee.route(books.mergers, today) is :stuck(_) or books.is_held(id, period),
    column,
  )
}

pub fn of_employee(books: Books, id: Text, today: Date) -> Totals {
  require books.employees.has(id)
  spec contributions = books.employees[id].contributions
  claim result.owed == contributions.values().sum(each => each.earnings.owed())
  claim every column: Column {
    result.under(column)
      == contributions.keys().sum(period => share_in(books, id, period, today, column))
  }

  var totals = Totals {}
  payee = books.employees[id]
  has_no_fund = payee.route(books.mergers, today) is :stuck(_)
  holds = books.holds()
  spec var done = 0
  for period, each in payee.contributions {
    invariant every column: Column {
      totals.under(column)
        == contributions.keys()[..done].sum(other => share_in(books, id, other, today, column))
    }

    totals.add(each, has_no_fund or holds.has((id, period)))
    spec done += 1
  }

  totals
}

pub data PeriodTotals { period: Period, deadline: Date, totals: Totals }

// The earliest deadline comes first.
pub fn by_period(books: Books, today: Date) -> List<PeriodTotals> {
  claim every at in 1..result.size { result[at - 1].deadline <= result[at].deadline }

  // Each period has one row, with its own deadline.
  claim every _, payee in books.employees {
    every period, _ in payee.contributions {
      any row in result { row.period == period }
    }
  }

  claim result.all_distinct(row => row.period)
  claim every row in result { books.deadlines.get(row.period) == row.deadline }

  // Each of a row's columns has every employee's share.
  claim every row in result {
    every column: Column {
      row.totals.under(column)
        == books.employees.keys().sum(id => share_in(books, id, row.period, today, column))
    }
  }

  sums = sum_periods(books, today)
  rows =
    sums.map((period, totals) => PeriodTotals { period, deadline: books.deadlines[period], totals })
  prove every period, _ in sums {
    any row in rows { row.period == period }
  }

  prove rows.all_distinct(row => row.period)
  rows.sorted_by(row => (row.deadline, row.period.start, row.period.end))
}

pub fn cents_stuck(books: Books, today: Date) -> i128 {
  by_period(books, today).sum(row => row.totals.stuck)
}

spec fn sum_under(sums: Map<Period, Totals>, period: Period, column: Column) -> Int {
  if sums.get(period) is some(totals) { totals.under(column) } else { 0 }
}

fn sum_periods(books: Books, today: Date) -> Map<Period, Totals> {
  claim every _, payee in books.employees {
    every period, _ in payee.contributions { result.has(period) }
  }

  claim every period: Period, column: Column {
    sum_under(result, period, column)
      == books.employees.keys().sum(id => share_in(books, id, period, today, column))
  }

  var sums = Map<Period, Totals>()
  holds = books.holds()
  spec var done = 0
  for id, _ in books.employees {
    invariant every period: Period, column: Column {
      sum_under(sums, period, column)
        == books.employees.keys()[..done].sum(each => share_in(books, each, period, today, column))
    }

    add_employee(edit sums, books, id, today, holds)
    spec done += 1
  }

  sums
}

fn add_employee(edit sums: Map<Period, Totals>, books: Books, id: Text, today: Date, holds: Holds) {
  proved require books.employees.has(id)
  proved require every period, _ in books.employees[id].contributions {
    holds.has((id, period)) == books.is_held(id, period)
  }

  claim every period: Period {
    sums.has(period) == ((old sums).has(period) or books.employees[id].contributions.has(period))
  }

  claim every period: Period, column: Column {
    sum_under(sums, period, column)
      == sum_under(old sums, period, column) + share_in(books, id, period, today, column)
  }

  payee = books.employees[id]
  has_no_fund = payee.route(books.mergers, today) is :stuck(_)
  for period, each in payee.contributions {
    invariant every other: Period, column: Column {
      sum_under(sums, other, column)
        == sum_under(old sums, other, column)
          + if _rest.has(other) { 0 } else { share_in(books, id, other, today, column) }
    }

    sums.get_or_insert(period, Totals {}).add(each, has_no_fund or holds.has((id, period)))
  }
}
