// Adds up where the money is.
import time { Date }
import ./books { Books }
import ./contribution { Contribution }
import ./employee { Employee, Period }

// Money in transit is `traveling`, and unsent money is either `ready` or `stuck`.
pub type Totals {
  pub readonly owed: i128 = 0,
  pub readonly delivered: i128 = 0,
  pub readonly traveling: i128 = 0,
  pub readonly ready: i128 = 0,
  pub readonly stuck: i128 = 0,
}
  claim @owed == @delivered + @traveling + @ready + @stuck

fn Totals.add(edit self, contribution: Contribution, is_stuck: Bool) {
  claim @owed == old @owed + contribution.earnings.owed()

  @owed += contribution.earnings.owed()
  if is_stuck { @stuck += contribution.unsent } else { @ready += contribution.unsent }
  @delivered += contribution.delivered()
  @traveling += contribution.in_transit()
}

pub fn of_employee(payee: Employee, today: Date) -> Totals {
  claim result.owed == payee.contributions.values().sum(each => each.earnings.owed())

  var totals = Totals {}
  is_stuck = payee.route(today) is :stuck(_)
  for _, each in payee.contributions { totals.add(each, is_stuck) }
  totals
}

pub data PeriodTotals { period: Period, deadline: Date, totals: Totals }

// The earliest deadline comes first.
pub fn by_period(books: Books, today: Date) -> List<PeriodTotals> {
  claim every at in 1..result.size { result[at - 1].deadline <= result[at].deadline }

  var sums = Map<Period, Totals>()
  for _, payee in books.employees {
    is_stuck = payee.route(today) is :stuck(_)
    for period, each in payee.contributions {
      sums.get_or_insert(period, Totals {}).add(each, is_stuck)
    }
  }

  sums
    .map((period, totals) => PeriodTotals { period, deadline: books.deadlines[period], totals })
    .sorted_by(row => (row.deadline, row.period.start, row.period.end))
}
