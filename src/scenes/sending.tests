// Sending batches, through outages, crashes and runs that overlap.
import tasks
import server/scenarios {
  Behavior, CommandResult, Peers, read_file, run_command, set_peer, set_peer_behavior, wait,
  write_file,
}
import ../fake_clearing { FakeClearing }
import ../main {
  february, february_lines, load_choices, load_pay, pay_header, refusal, with_first_batch,
  with_nine_batches, with_payroll, with_tool,
}

with scenarios
with Peers = FakeClearing()

test "what's owed is sent once, and an amendment sends only the difference" {
  with_payroll(() => {
    expect run_command("send") == CommandResult { stdout: "Sent batch 1 (2 lines, $350.06).\n" }
    expect run_command("send") == CommandResult { stdout: "Nothing to send.\n" }
    expect Peers.taken() == february_lines

    expect load_pay("ann,{february},900,12", "--amend")
      == refusal("line 2: ann has already been sent more than that")
    _ = load_pay("ann,{february},1100,12", "--amend")
    expect run_command("send").stdout == "Sent batch 2 (1 line, $12.00).\n"
  })
}

test "a choice begins on the clerk's own date" {
  with_payroll(() => {
    _ = load_choices("ann,2027-03-02,B,1")
    wait(5h)  // It's now 01:00 on the 2nd in Sydney, and still the 1st in UTC.
    (time_zone, fund) = each(("AEDT-11", "B"), ("UTC", "A"))
    expect run_command("TZ={time_zone} send").exit_code == 0
    expect Peers.lines()[0].fund == fund
  })
}

test "a send whose polling passes midnight follows the new day's choices" {
  with_first_batch(() => {
    Peers.bounce(1, "ann", "fund_merged")
    _ = load_choices("ann,2027-03-02,C,1")
    wait(15h - 30s)
    set_peer("clearing", :slow(50s))
    expect run_command("send").exit_code == 0
    expect Peers.taken() == february_lines + ["ann 2027-02-28 C 12000"]
  })
}

test "a batch whose replies are lost is found, and isn't sent again" {
  with_payroll(() => {
    set_peer("clearing", :slow(2m))
    lost = run_command("send")
    expect lost.exit_code == 3 and lost.stderr.contains("couldn't confirm batch 1")
    expect run_command("send").stderr.contains("batch 1 has to be confirmed first")

    set_peer("clearing", :ok)
    expect run_command("send") == CommandResult { stdout: "Nothing to send.\n" }
    expect Peers.taken() == february_lines
  })
}

test "a batch that never arrived is withdrawn, and its money follows the newest choices" {
  with_payroll(() => {
    set_peer("clearing", each(:down, :status(401), :status(503)))
    expect run_command("send").exit_code == 3
    _ = load_choices("ann,2027-03-01,B,1")

    set_peer("clearing", :ok)
    expect run_command("send").stdout == "Sent batch 2 (2 lines, $350.06).\n"
    expect Peers.taken() == ["ann 2027-02-28 B 12000", "bob 2027-02-28 A 23006"]
  })
}

test "a reply that's unreadable, or about another batch, frees no money" {
  with_payroll(() => {
    body: Text =
      each("<html>", `{"batch":2,"status":"withdrawn"}`, `{"batch":1,"status":"accepted"}`)
    set_peer_behavior("clearing", Behavior { body })
    expect run_command("send").stderr.contains("couldn't confirm batch 1")
  })
}

test "books from an old backup can't pay the same money again" {
  with_payroll(() => {
    backup = read_file("books/books.json") else panic("the books were saved")
    _ = run_command("send")
    write_file("books/books.json", backup)
    _ = load_choices("ann,2027-03-01,B,1")
    for _ in 0..2 {
      expect run_command("send").stderr.contains("differs from the books")
    }

    expect Peers.taken() == february_lines
  })
}

test "sending needs books, an address and a token" {
  with_tool(() => {
    expect run_command("send").stderr.contains("there are no books")
    _ = run_command("pay pay.csv")
    expect run_command(each("CLEARING_URL= send", "CLEARING_TOKEN= send")).exit_code == 2
  })
}

test "whatever fails, each amount is sent once" {
  with_payroll(() => {
    _ = simulate(() => run_command("send"))
    expect run_command("send").exit_code == 0
    wait(1m)
    expect Peers.taken() == february_lines
  })
}

test "two clerks can send at once" {
  with_payroll(() => {
    set_peer("clearing", :flaky(30))
    _ = simulate(only: [], () => tasks.map_index(2, _ => run_command("send")))

    set_peer("clearing", :ok)
    expect run_command("send").exit_code == 0
    wait(1m)
    expect Peers.taken() == february_lines
  })
}

test "pay and choices that are loaded during a send are kept, and so is its batch" {
  with_payroll(() => {
    write_file("more.csv", "{pay_header}cy,{february},100,12\n")
    write_file("chosen.csv", "employee,date,fund,account\ncy,2027-01-01,C,3\n")
    set_peer("clearing", :slow(1s))
    commands: List<Text> = ["send", "pay more.csv", "choices chosen.csv"]
    results = simulate(only: [], () => tasks.map_index(3, at => run_command(commands[at])))
    expect results.all(result => result.exit_code == 0)

    expect run_command("send").exit_code == 0
    expect Peers.taken() == february_lines + ["cy 2027-02-28 C 1200"]
  })
}

// ## Batches that can't be polled

test "a batch that can't be polled stops the sending, unless the clerk insists" {
  with_first_batch(() => {
    _ = load_pay("bob,2027-03-01,2027-03-07,2027-03-16,100,12")
    set_peer_behavior("clearing", Behavior { path: "/batches/1", response: :status(404) })
    expect run_command("poll").exit_code == 3
    expect run_command("send").stderr.contains("use --anyway") and Peers.taken() == february_lines

    insisted = run_command("send --anyway")
    expect insisted.exit_code == 3 and insisted.stdout == "Sent batch 2 (1 line, $12.00).\n"
  })
}

test "a service that hangs isn't waited for at every batch" {
  with_nine_batches(() => {
    set_peer("clearing", :slow(2m))
    began = Clock.now()
    result = run_command(each("poll", "send"))
    expect Clock.now() - began < 10m
    expect result.exit_code == 3 and result.stderr.contains("gave up at batch 3")
    expect Peers.lines_in(10).is_empty()
  })
}

test "one batch that hangs doesn't hide the later ones" {
  with_nine_batches(() => {
    set_peer_behavior("clearing", Behavior { path: "/batches/1", response: :slow(2m) })
    Peers.bounce(9, "bob", "account_closed")
    expect run_command("poll").stdout.contains("A closed the account")
  })
}

test "--anyway hears every batch that it can, however long that takes" {
  with_nine_batches(() => {
    set_peer_behavior("clearing", Behavior { response: :slow(2m) })
    expect run_command("send --anyway").stderr.contains("batch 9: ")
  })
}
