// What one employee is owed for one pay period, and every payment that has been made toward it.
// Only this module moves money between unsent, in transit and delivered.
import json { Json }
import ./funds { Bounce, Choice, Destination, Fund }
import ./money { Cents, Earnings }

pub type BatchNumber = Int where it >= 1

pub type State =
  | pending  // It's in a batch, and the fund hasn't answered.
  | delivered
  | bounced(Bounce)  // The fund refused it, but the money isn't all back.
  | returned(Bounce)
  | withdrawn  // The clearing service never took its batch, and never will.

// What the clearing service says of a payment.
pub type Outcome = pending | delivered | bounced(Bounce) | withdrawn

pub spec fn Outcome.closes_account(self) -> Bool {
  self is :bounced(bounce) and bounce.reason is :account_closed
}

pub spec fn Outcome.is_refusal(self) -> Bool {
  self is :bounced(bounce) and bounce.reason is not :fund_merged
}

pub data Payment {
  batch: BatchNumber,
  cents: Cents,
  choice: Choice,
  successor: Fund? = none,  // where it went, if that wasn't the chosen fund
  state: State,
  is_lifted: Bool = false,  // It has bounced, and a retry has said that the bounce doesn't count.
}

pub Payment is Json { omits_defaults = true }

pub fn Payment.new(batch: BatchNumber, cents: Cents, destination: Destination) -> Payment {
  claim result.destination() == destination
  claim result.batch == batch and result.cents == cents and result.state is :pending
  claim not result.is_lifted

  Destination { choice, fund } = destination
  successor: Fund? = if fund == choice.fund { none } else { fund }
  Payment { batch, cents, choice, successor, state: :pending }
}

pub fn Payment.destination(self) -> Destination {
  Destination { choice: @choice, fund: @successor else @choice.fund }
}

// The fund that it was sent to is this one, and has been heard to bounce it.
pub fn Payment.is_bounced_by(self, fund: Fund) -> Bool {
  @state is :bounced(_) | :returned(_) and @destination().fund == fund
}

// The payment as the books have to show it once that fund has been retried.
pub spec fn Payment.after_retry(self, fund: Fund) -> Payment {
  if @state is :pending | :delivered | :withdrawn { return self }
  if (@successor else @choice.fund) == fund { Payment { ..self, is_lifted: true } } else { self }
}

pub table State.is_in_transit(self) -> Bool {
  :pending or :bounced(_)                  => true
  :delivered or :returned(_) or :withdrawn => false
}

pub table State.is_back(self) -> Bool {
  :returned(_) or :withdrawn            => true
  :pending or :delivered or :bounced(_) => false
}

// The cents that have left the employer and haven't come back.
fn Payment.cents_out(self) -> Cents {
  if @state.is_back() { 0 } else { @cents }
}

// The service has gone back on its word: a line's status only moves from pending to delivered to
// bounced, a withdrawn line has no status, and a confirmed return stays confirmed.
pub spec fn Payment.is_contradicted_by(self, outcome: Outcome) -> Bool {
  match outcome {
    :pending => @state is not :pending
    :withdrawn => @state is not (:pending | :withdrawn)
    :delivered => @state is not (:pending | :delivered)
    :bounced(bounce) =>
      @state is :withdrawn or (@state is :returned(_) and bounce.returned_cents != @cents)
  }
}

// The payment as the books have to show it once the service has reported this outcome.
pub spec fn Payment.given(self, outcome: Outcome) -> Payment {
  if @is_contradicted_by(outcome) { return self }
  state: State = match outcome {
    :pending => :pending
    :delivered => :delivered
    :withdrawn => :withdrawn
    :bounced(bounce) if bounce.returned_cents == @cents => :returned(bounce)
    :bounced(bounce) => :bounced(bounce)
  }

  Payment { ..self, state }
}

// Returns none if the outcome contradicts what the service said before. A payment only moves
// forward, though a fund may still bounce one that it has accepted.
fn Payment.state_after(self, outcome: Outcome) -> State? {
  match (@state, outcome) {
    (:pending, :pending) => State.pending
    (:pending | :withdrawn, :withdrawn) => State.withdrawn
    (:pending | :delivered, :delivered) => State.delivered
    (:pending | :delivered | :bounced(_) | :returned(_), :bounced(bounce))
      if bounce.returned_cents == @cents => State.returned(bounce)
    (:pending | :delivered | :bounced(_), :bounced(bounce)) => State.bounced(bounce)
    else => none
  }
}

pub type Contribution {
  pub readonly earnings: Earnings,
  pub readonly unsent: Cents,
  pub readonly payments: List<Payment> = [],
}
  // Every cent that's owed is either unsent, or in exactly one payment that hasn't come back.
  claim @earnings.owed() == @unsent + @payments.sum(payment => payment.cents_out())

pub Contribution is Json

pub fn Contribution.new(earnings: Earnings) -> Contribution {
  claim result.earnings == earnings and result.payments.is_empty()

  Contribution { earnings, unsent: earnings.owed() }
}

// The money that a fund has accepted, and hasn't bounced since.
pub spec fn Contribution.cents_delivered(self) -> Int {
  @payments.sum(payment => if payment.state is :delivered { payment.cents } else { 0 })
}

// The money that no fund has answered for, or that has bounced and isn't all back.
pub spec fn Contribution.cents_in_transit(self) -> Int {
  @payments.sum(payment => if payment.state is :pending | :bounced(_) { payment.cents } else { 0 })
}

pub fn Contribution.delivered(self) -> Int {
  claim result == @cents_delivered()

  @payments.sum(payment => if payment.state is :delivered { payment.cents } else { 0 })
}

pub fn Contribution.in_transit(self) -> Int {
  claim result == @cents_in_transit()
  claim @earnings.owed() == @cents_delivered() + result + @unsent

  @payments.sum(payment => if payment.state.is_in_transit() { payment.cents } else { 0 })
}

// Returns false, and changes nothing, if more than the new amount has already been sent.
pub fn Contribution.amend(edit self, earnings: Earnings) -> Bool {
  claim result == (earnings.owed() >= (old @earnings).owed() - old @unsent)
  claim if result { @earnings == earnings } else { self == old self }
  claim @payments == old @payments

  sent = @earnings.owed() - @unsent
  if earnings.owed() < sent { return false }
  (@earnings, @unsent) = (earnings, earnings.owed() - sent)
  true
}

// The payments are in order of batch, with no two in one, and none after batch `last`.
pub spec fn Contribution.fits_batches(self, last: Int) -> Bool {
  every at, payment in @payments {
    payment.batch <= last and every earlier in 0..at { @payments[earlier].batch < payment.batch }
  }
}

// Puts all the unsent money in a new payment.
pub fn Contribution.send(edit self, batch: BatchNumber, destination: Destination) {
  require @unsent > 0
  claim @payments == old @payments + [Payment(batch, old @unsent, destination)]
  claim @unsent == 0 and @earnings == old @earnings

  @payments.push(Payment(batch, @unsent, destination))
  @unsent = 0
}

// Records what became of the payment at `index`. Returns false, and changes nothing, if that
// contradicts what's known.
pub fn Contribution.record(edit self, index: Size, outcome: Outcome) -> Bool {
  require index < @payments.size
  spec was = old @payments[index]

  // Money can be sent again only once the service confirms that all of it is back, or that it
  // never left. The same confirmation frees nothing a second time.
  claim @unsent
    == old @unsent + match (was.state, outcome) {
      (:pending, :withdrawn) => was.cents
      (:pending | :delivered | :bounced(_), :bounced(bounce))
        if bounce.returned_cents == was.cents => was.cents
      else => 0
    }

  claim @earnings == old @earnings
  claim result or self == old self

  // The payment ends in the state that the service reported, and no other payment changes.
  claim result == not was.is_contradicted_by(outcome)
  claim @payments == (old @payments).with_item_at(index, was.given(outcome))

  // No money is counted as delivered unless the service says so.
  claim outcome is :delivered or @cents_delivered() <= (old self).cents_delivered()

  payment = @payments[index]
  state = payment.state_after(outcome) else return false
  if state.is_back() { @unsent += payment.cents_out() }
  @payments[index].state = state
  true
}

// This is `earlier` with the payments that the fund had bounced marked as lifted, and no other
// change.
pub spec fn Contribution.is_after_retry(self, earlier: Contribution, fund: Fund) -> Bool {
  @earnings == earlier.earnings
    and @unsent == earlier.unsent
    and @payments.size == earlier.payments.size
    and every at, was in earlier.payments { @payments[at] == was.after_retry(fund) }
}

pub fn Contribution.retry(edit self, fund: Fund) {
  claim @is_after_retry(old self, fund)

  // No money moves.
  claim @cents_delivered() == (old self).cents_delivered()
  claim @cents_in_transit() == (old self).cents_in_transit()

  for edit payment in @payments {
    if payment.is_bounced_by(fund) { payment.is_lifted = true }
  }
}
