// The lines that make up a batch.
import ./contribution { Payment }
import ./funds { Destination, Fund }
import ./money { Cents }
import ./periods { Period }

// A payment as the clearing service sees it.
pub data Line { employee: Text, period: Period, fund: Fund, account: Text, cents: Cents }

pub fn Line.new(employee: Str, period: Period, destination: Destination, cents: Cents) -> Line {
  Line { employee, period, fund: destination.fund, account: destination.choice.account, cents }
}

// The line that stands for a payment.
pub spec fn line_of(employee: Text, period: Period, payment: Payment) -> Line {
  fund = payment.successor else payment.choice.fund
  Line { employee, period, fund, account: payment.choice.account, cents: payment.cents }
}
