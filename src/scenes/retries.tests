// Lifting a fund's bounces with `retry`.
import tasks
import server/scenarios {
  CommandResult, Peers, check_all_or_nothing, check_concurrent, read_file, run_command, set_peer,
  wait,
}
import ../fake_clearing { FakeClearing }
import ../main {
  expect_ann_stuck, expect_never_bounced, expect_retry, fortnight_lines, hear_ann_bounce,
  load_choices, load_mergers, load_pay, merge, needs_merger, next_fortnight, send_lines,
  with_pending_lines, with_tool,
}

with scenarios
with Peers = FakeClearing()

const refused_by_a = "A bounced a payment (refused); needs a choice dated after 2026-01-01"

test "a retry frees a fund's returns, and lines that bounce after it need another" {
  with_pending_lines(() => {
    hear_ann_bounce(1)
    expect_retry("A", "240.00")
    expect send_lines() == ["ann 2026-12-14 A 1 24000"]

    Peers.bounce(2, "ann", "unavailable")
    Peers.bounce(1, "bob", "unavailable")
    expect run_command("poll").stdout.lines().last_items(2) == [
      "2026-12-01 to 2026-12-14  ann       240.00  stuck: {refused_by_a}",
      "2026-12-01 to 2026-12-14  bob       120.00  stuck: {refused_by_a}",
    ]
    expect send_lines().is_empty()

    expect_retry("A", "360.00")
    expect send_lines() == ["ann 2026-12-14 A 1 24000", "bob 2026-12-14 A 2 12000"]
  })
}

test "a bounce stays lifted when the rest of its money comes back" {
  with_pending_lines(() => {
    Peers.bounce(1, "ann", "unavailable")
    Peers.give_back(1, "ann", 10_000)
    _ = run_command("poll")
    _ = load_pay("ann,{next_fortnight},500,12")
    expect_retry("A", "60.00")
    expect send_lines() == ["ann 2026-12-28 A 1 6000"]

    Peers.give_back(1, "ann", 24_000)
    expect send_lines() == ["ann 2026-12-14 A 1 24000"]
  })
}

test "a retry names the fund that the line was sent to, and not the chosen one" {
  with_pending_lines(merger: "A,2026-06-01,B", story: () => {
    hear_ann_bounce(1)
    expect_never_bounced("A")
    expect_retry("B", "240.00")
    expect send_lines() == ["ann 2026-12-14 B 1 24000"]
  })
}

test "a retry needs books" {
  with_tool(() => {
    expect run_command("retry A") == run_command("report")
    expect run_command("retry A").exit_code == 2 and read_file("books/books.json") is none
  })
}

test "a retry refuses a fund that's badly spelled, or whose bounce hasn't been heard" {
  with_pending_lines(() => {
    Peers.bounce(1, "ann", "unavailable")
    expect_never_bounced("A")
    _ = run_command("poll")
    expect run_command("retry {each("A-1", "''", "' '", "Ä")}") == CommandResult {
      exit_code: 1,
      stderr: "resender: a fund is an identifier made of letters and digits\n",
    }

    expect_retry("' a '", "240.00")
  })
}

test "a line's first reason counts after it's changed to a merger, until a retry" {
  with_pending_lines(() => {
    hear_ann_bounce(1)
    hear_ann_bounce(1, "fund_merged")
    merge("A", "B")
    expect_ann_stuck(refused_by_a)
    expect_retry("A", "240.00")
    expect send_lines() == ["ann 2026-12-14 B 1 24000"]
  })
}

test "a lifted refusal doesn't come back with a later bounce for a merger" {
  with_pending_lines(() => {
    hear_ann_bounce(1)
    expect_retry("A", "240.00")
    _ = send_lines()
    hear_ann_bounce(2, "fund_merged")
    expect_ann_stuck(needs_merger)
    merge("A", "B")
    expect send_lines() == ["ann 2026-12-14 B 1 24000"]
  })
}

test "a retry lifts a fund's bounces under every choice" {
  with_pending_lines(() => {
    hear_ann_bounce(1)
    _ = load_choices("ann,2026-01-01,A,9", "--amend")
    _ = send_lines()
    hear_ann_bounce(2)
    expect_retry("A", "240.00")
    _ = load_choices("ann,2026-01-01,A,1", "--amend")
    expect send_lines() == ["ann 2026-12-14 A 1 24000"]
  })
}

test "money that two funds on its path have refused needs a retry of each" {
  with_pending_lines(merger: "A,2026-06-01,B", story: () => {
    hear_ann_bounce(1)
    _ = load_mergers("A,,", "--amend")
    _ = send_lines()
    hear_ann_bounce(2)
    merge("A", "B")

    (first, second) = each(("A", "B"), ("B", "A"))
    expect_retry(first, "0.00")
    expect send_lines().is_empty()
    expect_retry(second, "240.00")
    expect send_lines() == ["ann 2026-12-14 B 1 24000"]
  })
}

test "a retry sends nothing to a closed account, even one that's reported after it" {
  with_pending_lines(() => {
    (first, freed) = each(("account_closed", "0.00"), ("unavailable", "240.00"))
    hear_ann_bounce(1, first)
    expect_retry("A", freed)
    Peers.bounce(1, "ann", "account_closed")
    Peers.bounce(1, "bob", "unavailable")
    expect send_lines().is_empty()

    expect_retry("A", "120.00")
    expect send_lines() == ["bob 2026-12-14 A 2 12000"]
    expect_ann_stuck("A closed the account; needs a choice of another fund")
  })
}

test "a retry frees no money that a dispute holds up, until the service agrees" {
  with_pending_lines(() => {
    hear_ann_bounce(1)
    Peers.deliver(1, "ann")
    expect run_command("poll").exit_code == 3
    _ = load_pay("ann,{next_fortnight},500,12")
    expect_retry("A", "60.00")
    expect run_command("send").exit_code == 3
    expect Peers.taken() == fortnight_lines + ["ann 2026-12-28 A 6000"]

    Peers.bounce(1, "ann", "unavailable")
    expect send_lines() == ["ann 2026-12-14 A 1 24000"]
  })
}

test "whatever fails, a retry happens whole or not at all" {
  with_pending_lines(() => {
    Peers.bounce(1, "bob", "unavailable")
    hear_ann_bounce(1)
    check_all_or_nothing("retry A")
  })
}

test "of two retries at once, just one frees the money" {
  with_pending_lines(() => {
    hear_ann_bounce(1)
    check_concurrent("retry A", "retry A")
  })
}

test "whatever fails, retried money is sent once" {
  with_pending_lines(() => {
    hear_ann_bounce(1)
    expect_retry("A", "240.00")
    _ = simulate(() => run_command("send"))
    expect run_command("send").exit_code == 0
    wait(1m)
    expect Peers.taken() == fortnight_lines + ["ann 2026-12-14 A 24000"]
  })
}

test "a retry during a send is kept, and so is its batch" {
  with_pending_lines(() => {
    hear_ann_bounce(1)
    _ = load_pay("bob,{next_fortnight},500,12")
    set_peer("clearing", :slow(1s))
    commands: List<Text> = ["send", "retry A"]
    results = simulate(only: [], () => tasks.map_index(2, at => run_command(commands[at])))
    expect results[0].exit_code == 0
    expect results[1] == CommandResult { stdout: "$240.00 is no longer stuck.\n" }

    expect run_command("send").exit_code == 0
    expect Peers.taken()[2..].sorted() == ["ann 2026-12-14 A 24000", "bob 2026-12-28 A 6000"]
  })
}
