// Everything that one employer owes and has sent.
import json { Json }
import time { Date }
import ./employee { Employee, Period }
import ./funds { Choice }
import ./money { Earnings }

pub type Books {
  pub readonly employees: Map<Text, Employee> = Map(),
  pub readonly deadlines: Map<Period, Date> = Map(),
}

pub Books is Json { is_saved = true }

pub fn Books.new() -> Books { Books {} }

// Sets an employee's earnings for a period, and that period's deadline. Returns false if more than
// the new amount has already been sent.
pub fn Books.earn(edit self, id: Str, period: Period, deadline: Date, earnings: Earnings) -> Bool {
  if not @employees.get_or_insert(id, Employee()).earn(period, earnings) { return false }
  @deadlines[period] = deadline
  true
}

pub fn Books.earnings_of(self, id: Str, period: Period) -> Earnings? {
  (try @employees.get(id)).contributions.get(period)?.earnings
}

// Replaces any choice that the employee has on the same date.
pub fn Books.choose(edit self, id: Str, choice: Choice) {
  @employees.get_or_insert(id, Employee()).choose(choice)
}

pub fn Books.choice_dated(self, id: Str, date: Date) -> Choice? {
  (try @employees.get(id)).choices.first_where(choice => choice.date == date)
}
