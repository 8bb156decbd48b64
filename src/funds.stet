// Funds, employees' choices of them, and the reasons why a fund sends money back.
import time { Date }
import ./money { Cents }

// A fund's identifier, such as its USI. It has just one spelling, so that a fund that closed an
// account can't be chosen again by writing its name another way.
pub type Fund = Text where not it.is_empty() and it.bytes.all(is_capital_or_digit)

fn is_capital_or_digit(byte: u8) -> Bool { byte is 'A'..='Z' | '0'..='9' }

pub const spelling_rule = "a fund is an identifier made of letters and digits"

// Ignores case and spaces.
pub fn read_fund(text: Str) -> Fund? { Fund.of(text.replace(" ", "").upper_ascii()) }

// From `date` on, the employee wants their money in this account.
pub data Choice { date: Date, fund: Fund, account: Text }

// Where money goes under a choice: to its account number, at its own fund or at a successor.
pub data Destination { choice: Choice, fund: Fund }

pub table Reason | words: Str {
  account_closed | "account closed"
  fund_merged    | "fund merged"
  other          | "refused"
}

// A fund's refusal of a payment. The money comes back later, and `returned_cents` is how much of it
// the clearing service confirms is back. `note` is the fund's own explanation.
pub data Bounce { reason: Reason, note: Text = "", returned_cents: Cents = 0 }

pub fn Bounce.is_for_merger(self) -> Bool { @reason is :fund_merged }

test "a fund has one spelling" {
  expect read_fund("sta 0100au") == "STA0100AU"
  expect read_fund(" ") is none and read_fund("STA-0100") is none
}
