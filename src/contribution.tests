import time { Date }

const choice = Choice { date: Date { year: 2027, month: 1, day: 1 }, fund: "A", account: "1" }
const destination = Destination { choice, fund: "A" }

// $120 is owed, and is on its way.
fn traveling() -> Contribution {
  var contribution = Contribution(Earnings { pay: 1000, rate: 12 })
  contribution.send(1, destination)
  contribution
}

fn bounce_with(returned_cents: Int) -> Outcome {
  :bounced(Bounce { reason: :fund_merged, returned_cents })
}

test "bounced money stays in transit until exactly that much is back" {
  var contribution = traveling()
  expect contribution.record(0, bounce_with(each(0, 11_999, 12_001)))
  expect contribution.unsent == 0 and contribution.payments[0].state.is_in_transit()

  expect contribution.record(0, bounce_with(12_000))
  expect contribution.unsent == 12_000
}

test "a return that's reported again isn't sent again" {
  var contribution = traveling()
  expect contribution.record(0, bounce_with(12_000))
  contribution.send(2, destination)
  expect contribution.record(0, bounce_with(12_000))
  expect contribution.unsent == 0
}

test "a delivered payment can still come back" {
  var contribution = traveling()
  expect contribution.record(0, :delivered) and contribution.record(0, bounce_with(12_000))
  expect contribution.unsent == 12_000
}

test "a payment never moves backward" {
  var contribution = traveling()
  expect contribution.record(0, bounce_with(each(0, 12_000)))
  expect not contribution.record(0, each(Outcome.pending, Outcome.delivered, Outcome.withdrawn))
}

test "an amendment can add to what's owed, but can't take back what was sent" {
  var contribution = traveling()
  expect not contribution.amend(Earnings { pay: 999, rate: 12 })
  expect contribution.amend(Earnings { pay: 1100, rate: 12 })
  expect contribution.unsent == 1200
}
