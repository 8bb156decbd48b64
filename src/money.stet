// Amounts of money, and the contribution that's owed on an employee's pay.

pub type Cents = Int where it >= 0

pub type TwoPlaces = Decimal(2)
pub type FourPlaces = Decimal(4)

pub type Dollars = TwoPlaces where it >= 0
pub type Percent = FourPlaces where 0 <= it <= 100

// A rate's units are ten-thousandths of a percent.
const whole_rate = 1_000_000

// An employee's pay for one period, and the share of it that goes to their fund.
pub data Earnings { pay: Dollars, rate: Percent }

// Rounds to the nearest cent. Half a cent goes to the employee.
pub fn Earnings.owed(self) -> Cents {
  claim -500_000 < result * 1_000_000 - @pay.units * @rate.units <= 500_000
  claim result <= @pay.units

  Int((i128(@pay.units) * i128(@rate.units) + whole_rate / 2) / whole_rate)
}

// Takes an i128, because a total of many amounts may not fit in an Int.
pub fn show(cents: i128) -> Text {
  require cents >= 0

  "{cents / 100}.{Int(cents % 100).zero_pad(2)}"
}
