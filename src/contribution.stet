// What one employee is owed for one pay period, and every payment that has been made toward it.
// Only this module moves money between unsent, in transit and delivered.
import json { Json }
import ./funds { Bounce, Choice }
import ./money { Cents, Earnings }

pub type BatchNumber = Int where it >= 1

pub type State =
  | pending  // It's in a batch, and the fund hasn't answered.
  | delivered
  | bounced(Bounce)  // The fund refused it, but the money isn't all back.
  | returned(Bounce)
  | withdrawn  // The clearing service never took its batch, and never will.

// What the clearing service says of a payment.
pub type Outcome = pending | delivered | bounced(Bounce) | withdrawn

pub data Payment { batch: BatchNumber, cents: Cents, choice: Choice, state: State }

pub table State.is_in_transit(self) -> Bool {
  :pending or :bounced(_)                  => true
  :delivered or :returned(_) or :withdrawn => false
}

pub table State.is_back(self) -> Bool {
  :returned(_) or :withdrawn            => true
  :pending or :delivered or :bounced(_) => false
}

// The cents that have left the employer and haven't come back.
fn Payment.cents_out(self) -> Cents {
  if @state.is_back() { 0 } else { @cents }
}

// Returns none if the outcome contradicts what the service said before. A payment only moves
// forward, though a fund may still bounce one that it has accepted.
fn Payment.state_after(self, outcome: Outcome) -> State? {
  match (@state, outcome) {
    (:pending, :pending) => State.pending
    (:pending | :withdrawn, :withdrawn) => State.withdrawn
    (:pending | :delivered, :delivered) => State.delivered
    (:pending | :delivered | :bounced(_) | :returned(_), :bounced(bounce))
      if bounce.returned_cents == @cents => State.returned(bounce)
    (:pending | :delivered | :bounced(_), :bounced(bounce)) => State.bounced(bounce)
    else => none
  }
}

pub type Contribution {
  pub readonly earnings: Earnings,
  pub readonly unsent: Cents,
  pub readonly payments: List<Payment> = [],
}
  // Every cent that's owed is either unsent, or in exactly one payment that hasn't come back.
  claim @earnings.owed() == @unsent + @payments.sum(payment => payment.cents_out())

pub Contribution is Json

pub fn Contribution.new(earnings: Earnings) -> Contribution {
  claim result.earnings == earnings and result.payments.is_empty()

  Contribution { earnings, unsent: earnings.owed() }
}

pub fn Contribution.delivered(self) -> Int {
  @payments.sum(payment => if payment.state is :delivered { payment.cents } else { 0 })
}

pub fn Contribution.in_transit(self) -> Int {
  claim @earnings.owed() == @delivered() + result + @unsent

  @payments.sum(payment => if payment.state.is_in_transit() { payment.cents } else { 0 })
}

// Returns false, and changes nothing, if more than the new amount has already been sent.
pub fn Contribution.amend(edit self, earnings: Earnings) -> Bool {
  claim result == (earnings.owed() >= (old @earnings).owed() - old @unsent)
  claim if result { @earnings == earnings } else { self == old self }
  claim @payments == old @payments

  sent = @earnings.owed() - @unsent
  if earnings.owed() < sent { return false }
  (@earnings, @unsent) = (earnings, earnings.owed() - sent)
  true
}

// Puts all the unsent money in a new payment.
pub fn Contribution.send(edit self, batch: BatchNumber, choice: Choice) {
  require @unsent > 0
  claim @payments
    == old @payments + [Payment { batch, cents: old @unsent, choice, state: :pending }]
  claim @unsent == 0 and @earnings == old @earnings

  @payments.push(Payment { batch, cents: @unsent, choice, state: :pending })
  @unsent = 0
}

// Records what became of the payment at `index`. Returns false, and changes nothing, if that
// contradicts what's known.
pub fn Contribution.record(edit self, index: Size, outcome: Outcome) -> Bool {
  require index < @payments.size
  spec was = old @payments[index]

  // Money can be sent again only once the service confirms that all of it is back, or that it
  // never left. The same confirmation frees nothing a second time.
  claim @unsent
    == old @unsent + match (was.state, outcome) {
      (:pending, :withdrawn) => was.cents
      (:pending | :delivered | :bounced(_), :bounced(bounce))
        if bounce.returned_cents == was.cents => was.cents
      else => 0
    }

  claim @earnings == old @earnings
  claim result or self == old self

  // Nothing about a payment changes but this one's state.
  claim @payments.size == old @payments.size
  claim every at, earlier in old @payments {
    @payments[at]
      == if at == index { Payment { ..earlier, state: @payments[at].state } } else { earlier }
  }

  payment = @payments[index]
  state = payment.state_after(outcome) else return false
  if state.is_back() { @unsent += payment.cents_out() }
  @payments[index].state = state
  true
}
