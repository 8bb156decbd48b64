// Hearing that money has bounced, and sending it again.
import server/scenarios { Peers, run_command, wait }
import ../fake_clearing { FakeClearing }
import ../main { february_lines, load_choices, load_pay, with_first_batch, with_payroll }

with scenarios
with Peers = FakeClearing()

const with_resend: List<Text> = february_lines + ["ann 2027-02-28 B 12000"]

test "a bounced amount is resent once it's back, under its own period" {
  with_first_batch(() => {
    reason = each("account_closed", "fund_merged", "something_new")
    Peers.bounce(1, "ann", reason, is_back: false)
    expect run_command("send").stdout == "Nothing to send.\n"

    Peers.bounce(1, "ann", reason)
    expect run_command("poll").exit_code == 0 and Peers.taken() == february_lines
    for _ in 0..2 { expect run_command("send").exit_code == 0 }
    expect Peers.taken() == with_resend
  })
}

test "a fund's refusal isn't forgotten when it bounces another line as merged" {
  with_payroll(() => {
    _ = run_command("send")
    _ = load_pay("ann,2027-03-01,2027-03-07,2027-03-16,100,12")
    _ = run_command("send")
    (refused, merged) = each((1, 2), (2, 1), (1, 1))
    Peers.bounce(refused, "ann", "unknown_member")
    _ = run_command("poll")
    Peers.bounce(merged, "ann", "fund_merged")
    expect run_command("poll").stdout
      .ends_with("A bounced a payment (refused); needs a choice dated after 2027-01-01\n")
  })
}

test "new pay doesn't follow a bounce into a closed account, and colleagues are still paid there" {
  with_payroll(() => {
    _ = run_command("send")
    Peers.bounce(1, "ann", "account_closed", is_back: false)
    _ = load_choices("ann,2027-03-01,a,99")
    _ = load_pay(
      "ann,2027-03-01,2027-03-07,2027-03-16,100,12\nbob,2027-03-01,2027-03-07,2027-03-16,100,12"
    )
    expect run_command("send").exit_code == 0
    expect Peers.taken() == february_lines + ["bob 2027-03-07 A 1200"]
  })
}

test "a delivered batch is watched however old it is" {
  with_first_batch(() => {
    for employee in ["ann", "bob"] { Peers.deliver(1, employee) }
    _ = run_command("poll")
    wait(24h * each(30, 31, 3000))
    Peers.bounce(1, "ann", "account_closed")
    _ = run_command("send")
    expect Peers.taken() == with_resend
  })
}

test "a monthly payroll hears of an account that closed after the last poll" {
  with_payroll(() => {
    _ = run_command("send")
    for employee in ["ann", "bob"] { Peers.deliver(1, employee) }
    _ = run_command("poll")
    wait(24h * 3)
    Peers.bounce(1, "ann", "account_closed")

    wait(24h * 28)
    _ = load_pay("ann,2027-03-01,2027-03-31,2027-04-09,100,12")
    expect run_command("send").stdout
      == "Nothing to send.\n$132.00 is stuck. The report says why.\n"
    expect Peers.taken() == february_lines
  })
}

test "whatever fails, a return is resent once" {
  with_first_batch(() => {
    Peers.bounce(1, "ann", "account_closed")
    command = each("poll", "send")
    _ = simulate(() => run_command(command))
    expect run_command("send").exit_code == 0
    wait(1m)
    expect Peers.taken() == with_resend
  })
}
