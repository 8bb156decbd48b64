// An account is closed by its own line, whatever else the reply says.
import server/scenarios {
  Behavior, CommandResult, Peers, run_command, set_peer, set_peer_behavior, start_command, wait,
}
import ../fake_clearing { FakeClearing }
import ../main {
  closed_at_a, expect_never_bounced, fortnight_lines, load_choices, load_pay, next_fortnight,
  with_fortnight_owed, with_more_for_ann, with_pending_lines,
}
import ./flawed_replies { Flaw, closing_reply, differing_reply, with_flaws }

with scenarios
with Peers = FakeClearing()

test "a reply that differs from the books still closes an account, and nothing else is taken" {
  with_more_for_ann(() => {
    Peers.answer_with(1, differing_reply)
    expect run_command("send --anyway").exit_code == 3 and Peers.taken() == fortnight_lines
    expected = """
      Deadline    Pay period                  Owed  Delivered  Traveling  Ready  Stuck  Status
      2026-12-23  2026-12-01 to 2026-12-14  360.00       0.00     360.00   0.00   0.00  OVERDUE
      2027-01-06  2026-12-15 to 2026-12-28   60.00       0.00       0.00   0.00  60.00  OVERDUE

      Pay period                Employee  Amount  Held up
      2026-12-01 to 2026-12-14  ann       240.00  in dispute: batch 1 to A, pending
      2026-12-01 to 2026-12-14  bob       120.00  in dispute: batch 1 to A, pending
      2026-12-15 to 2026-12-28  ann        60.00  stuck: {closed_at_a}
      """
    expect run_command("report") == CommandResult { stdout: "{expected}\n" }
    expect_never_bounced("A")
  })
}

test "an account that a differing reply closed stays closed through an outage" {
  with_more_for_ann(() => {
    Peers.answer_with(1, differing_reply)
    expect run_command(each("poll", "send")).exit_code == 3
    Peers.hide(1)
    expect run_command("send --anyway").exit_code == 3 and Peers.taken() == fortnight_lines

    _ = load_choices("ann,2027-03-01,B,1")
    expect run_command("send --anyway").exit_code == 3
    expect Peers.taken() == fortnight_lines + ["ann 2026-12-28 B 6000"]
  })
}

test "a line that was never sent closes nothing" {
  with_more_for_ann(() => {
    Peers.answer_with(1, closing_reply.replace(`"cents":24000`, `"cents":24001`))
    expect run_command("send --anyway").exit_code == 3
    expect Peers.taken() == fortnight_lines + ["ann 2026-12-28 A 6000"]
  })
}

type Flaws = List<Flaw> where it.size <= 3

// How a run hears the reply for batch 1. Batch 2 is asked about after it.
type Hearing = poll | send | send_anyway | killed_poll

fn expect_closing(flaws: [Flaw], hearing: Hearing, is_disputed: Bool) {
  with_pending_lines(() => {
    _ = load_pay("bob,2026-11-01,2026-11-14,2026-11-23,100,12")
    expect run_command("send").exit_code == 0
    if is_disputed {
      Peers.misreport(:without_last_line(1))
      expect run_command("poll").exit_code == 3
      Peers.misreport(none)
    }

    _ = load_pay("ann,{next_fortnight},500,12\nbob,{next_fortnight},100,12")
    Peers.answer_with(1, with_flaws(closing_reply, flaws))
    match hearing {
      :poll => _ = run_command("poll")
      :send => _ = run_command("send")
      :send_anyway => _ = run_command("send --anyway")
      :killed_poll => {
        set_peer_behavior("clearing", Behavior { path: "/batches/2", response: :slow(2m) })
        process = start_command("poll")
        wait(30s)
        process.signal(:kill)
        expect process.wait_for_exit(1s) == 137
        set_peer("clearing", :ok)
      }
    }

    // A newer choice of the same fund gets past a bounce for any other reason.
    _ = load_choices("ann,2027-03-01,A,1")
    Peers.hide(1)
    _ = run_command("send --anyway")
    is_closed = not flaws.any(
      flaw => flaw is :changes(:ann, member, _) and member is not (:note | :returned_cents)
    )
    expect Peers.taken().has("ann 2026-12-28 A 6000") == not is_closed
    expect Peers.taken().has("bob 2026-12-28 A 1200")
  })
}

test "an account is closed just when its own line says so, whatever else the reply says" (
  flaws: Flaws,
  hearing: Hearing,
  is_disputed: Bool,
) {
  set_time_limit(120s)
  expect_closing(flaws, hearing, is_disputed)
}

test "each kind of flaw in a reply still lets it close an account" {
  flaw = each<Flaw>(
    :changes(:bob, :fund, :lower_case),
    :changes(:bob, :status, none),
    :changes(:ann, :returned_cents, :negative),
    :repeats_anns_line_as_pending,
    :has_stray_line(:nothing),
    :has_number(:number),
    :says_withdrawn,
  )
  expect_closing([flaw], :killed_poll, each(false, true))
}

test "a bounce that gives no reason closes nothing" {
  expect_closing([:changes(:ann, :reason, none)], :killed_poll, true)
}

test "a closed account is kept if its run is killed, though the reply agreed with the books" {
  expect_closing([], :killed_poll, false)
}

test "an account is closed by a reply that has a repeated name, or bytes that aren't UTF-8" {
  with_more_for_ann(() => {
    flaw: List<u8> = each(copy `"note":"","note":""`.bytes, concat([`"note":"`, [0xE9], `"`]))
    Peers.answer_with(1, closing_reply.bytes.replace(`"status":"pending"`, flaw))
    expect run_command("send --anyway").exit_code == 3 and Peers.taken() == fortnight_lines
  })
}

test "a closed account is kept if only the second reply about a new batch reports it" {
  with_fortnight_owed(() => {
    Peers.answer_with(1, differing_reply.replace("account_closed", "unavailable"))
    set_peer_behavior("clearing", Behavior { path: "/batches/1/withdrawal", body: differing_reply })
    expect run_command("send").stderr.count("differs from the books") == 2

    _ = load_pay("ann,{next_fortnight},500,12")
    expect run_command("history ann").stdout.ends_with("stuck: {closed_at_a}\n")
  })
}
