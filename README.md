# Returned Contribution Resender

`resender` is a command for an Australian payroll clerk. It works out each employee's retirement
contribution, and sends the contributions in batches to a clearing service, which passes them on to
the funds that the employees have chosen. Days later a fund may send some money back, because an
account has closed or two funds have merged. `resender` follows each such amount until it reaches
the right fund, and shows where every pay period's money is in the meantime.

## Try it
In this example Ann's fund has closed her account, so her money comes back, and then goes to the
fund that she chooses next. Run it from this folder, with no ./books folder there yet.

First build the program, which takes a few minutes, and start the pretend clearing service, which
needs Python 3 and a moment to start:

    stet release -o out/resender
    python3 demo/clearing.py 8765 &
    sleep 2
    export CLEARING_URL=http://127.0.0.1:8765 CLEARING_TOKEN=demo

The file demo/pay.csv has a fortnight's pay for Ann and Bob:

    employee,period_start,period_end,deadline,pay,rate_percent
    ann,2026-12-01,2026-12-14,2026-12-23,4000.00,12
    bob,2026-12-01,2026-12-14,2026-12-23,2500.50,12

The file demo/choices.csv has the funds that they have chosen:

    employee,date,fund,account
    ann,2026-07-01,CLOSED01,1001
    bob,2026-07-01,WATTLE01,2002

Record both files, send the money, and ask the service what became of it:

    out/resender pay demo/pay.csv
    out/resender choices demo/choices.csv
    out/resender send
    out/resender poll

The `poll` shows that Bob's money was delivered, and that Ann's has come back and is stuck:

    Deadline    Pay period                  Owed  Delivered  Traveling  Ready   Stuck  Status
    2026-12-23  2026-12-01 to 2026-12-14  780.06     300.06       0.00   0.00  480.00  OVERDUE

    Pay period                Employee  Amount  Held up
    2026-12-01 to 2026-12-14  ann       480.00  stuck: CLOSED01 closed the account; needs a choice of another fund

The file demo/new-choice.csv has Ann's new fund:

    employee,date,fund,account
    ann,2026-12-20,BANKSIA01,3003

Record it, and send again:

    out/resender choices demo/new-choice.csv
    out/resender send
    out/resender poll
    out/resender history ann

Her history shows that her money has arrived. Under Sent, you'll see the day that you ran this.

    Owed 480.00 = delivered 480.00 + in transit 0.00 + unsent 0.00

    Chosen from  Fund       Account
    2026-07-01   CLOSED01   1001
    2026-12-20   BANKSIA01  3003

    Pay period                Amount  Sent        Where it is
    2026-12-01 to 2026-12-14  480.00  2027-01-07  batch 1 to CLOSED01, returned (account closed)
    2026-12-01 to 2026-12-14  480.00  2027-01-07  batch 2 to BANKSIA01, delivered

When you've finished, stop the pretend service with `kill $!`, and delete ./books, which now has the
example's records.

## Commands
The program's records are called the *books*. They're kept in ./books, or in the folder that
`--books FOLDER` names. Back them up, and keep one folder for each account at the clearing service.

On each pay day, record the pay with `pay` and any new choices of fund with `choices`, and then run
`send`. Over the next days, run `poll` to see what has arrived. After a crash or an outage, run the
same command again.

### Recording pay
`pay FILE` records a CSV file with the columns
`employee,period_start,period_end,deadline,pay,rate_percent`. Write a date as 2026-12-14, pay in
dollars as 2500.50, and a rate of 12% as 12. The employee is *owed* the pay times the rate.

- A *pay period* is its first and last days, so other dates make another period. It has one
  deadline, by which its money should have reached the funds.
- A file is recorded whole or not at all, and loading it again changes nothing. To replace what's
  recorded, add `--amend`. The same goes for the other files below.
- An amendment can't take what's owed below what has been sent and hasn't come back.
- Two periods *overlap* if they share a day. `pay` refuses a file that newly owes an employee for a
  period that overlaps another that they're owed for, going by the amounts after the whole file. For
  a bonus run, add `--overlap`. Rows that already overlap can be reloaded or amended without it.
- In that check, ids count as one employee if they differ only in the case of A to Z and in leading
  zeros, as `Ann` and `ann` or `007` and `7` do. The same period under both is an overlap.
  Everywhere else, ids are exact.
- To correct a date before the money is sent, amend the wrong row's pay to 0 and add the right row.
  One file can do both.
- Whatever the options, `pay` refuses a file with a period of more than 366 days, counting both
  ends, or a deadline before its period's first day. A row whose employee and three dates are
  already recorded is exempt, so it can still be reloaded or amended.

### Recording where the money goes
A *choice* is the fund and account that an employee wants from a given date. `choices FILE` records
a CSV file of them, with the columns `employee,date,fund,account`.

A *merger* moves a fund's accounts to another fund, its *successor*, from a given date.
`mergers FILE` records a CSV file of them, with the columns `fund,date,successor`. With no file,
`mergers` lists them by fund, with where each fund's money is paid today.

- A fund has one merger at most. A row with a blank date and successor cancels it, with `--amend`.
  `mergers` refuses a file that would leave a fund leading back to itself, whatever the dates.
- Money's *path* starts at the fund in the employee's latest choice that has begun, and follows each
  merger dated today or earlier. The money goes to the last fund, with the choice's account number,
  so a member whose number changes needs a new choice.
- `choices` warns of each added or amended row whose fund, or one that its mergers lead to by today,
  has closed that employee's account. The row is still recorded.

### Sending the money
Money goes to the service in numbered *batches*. Each *line* of a batch is one employee's amount for
one period. The line's fund either takes it, and then it's *delivered*, or *bounces* it. A bounced
line's money can be sent again only once the service confirms that all of it is back.

- `poll` asks the service what became of every batch, however old, in case a line has bounced late.
  It then prints the report.
- `send` polls, and then sends all that it can in one new batch, returned money included. It sends
  nothing if an earlier batch can't be polled, or if the service's reply about one *differs from the
  books*, by listing other lines or by changing whether it took the batch. `send --anyway` goes on
  even then.
- Both need the service's address in CLEARING_URL, and your token for it in CLEARING_TOKEN.

### Seeing where the money is
`report` shows each pay period in order of deadline, and a lower table of what's held up.
`history EMPLOYEE` shows one employee's totals, choices and payments. Neither calls the service.

- Money is *traveling*, or in transit, from when it's sent until it's delivered or all back.
- Unsent money is *ready* if `send` can pay it today, and otherwise it's *stuck*.
- A period is `open` up to its deadline, and `OVERDUE` from the next day. It's `done` once all of it
  is delivered, even if that was late.

### Freeing stuck money
Money is stuck if its employee has no choice that has begun. It's also stuck for these reasons, and
the report gives the first that applies:
1. A fund on its path has closed that employee's account. They need to choose another fund.
2. A fund on its path has bounced their money under this choice, for any reason but a merger. They
   need a newer choice, which may name the same fund and account.
3. The last fund on its path has bounced their money under this choice as merged. Record the merger,
   or a newer choice.

If a fund has put right a fault of its own, run `retry FUND`. That *lifts* the bounces heard so far
from that fund, for every employee and choice, so reasons 2 and 3 no longer count them. It prints
how much is no longer stuck, and the next `send` sends that.

- Name the fund that the lines were sent to, which after a merger is the successor. `retry` refuses
  a fund that has never been heard to bounce a line.
- Run `poll` first, since `retry` doesn't call the service, and a line that's first heard to bounce
  afterwards counts as usual.
- A lifted line stays lifted, whatever the service says of it later. But a closed account stays
  closed, whether that's heard before the retry or after it.

### When the service contradicts the books
A line is *in dispute* if the service goes back on what it said of it, as when it calls a returned
line delivered after all. If a reply differs from the books, every line of its batch is in dispute.
The dispute lasts until a reply for the same batch agrees with the books on that line.

- Meanwhile the employee's unsent money for that period, and for any that overlaps it, is stuck,
  even with `--anyway`. Each `poll` and `send` ends with the exit code 3.
- `history` and the report's lower table mark each such line with `in dispute:`, whatever had become
  of it. Its period reads `DISPUTED` where it would have read `done`.
- `pay` counts a period that's in dispute as an overlap even at 0, since its money may have been
  paid.
- Even in a reply that differs from the books, a line that bounced as `account_closed` closes that
  fund for that employee, if it has the same employee, period, fund, account and amount as one of
  that batch's lines. Nothing else in that reply is taken.

### Exit codes
The exit code is 1 for refused input, 2 for a problem with the options, the settings or the books,
and 3 for trouble with the service. Stuck or overdue money doesn't change it, and nor does a warning
from `choices`. It's 101 if the output can't be written, or 141 if it's a pipe that has closed, and
the command's work is then still saved.

## Limits
**Recording**
- A choice can be amended, but not cancelled.
- `pay --amend` on one row moves that period's deadline for everyone, without saying so.
- A period's dates can't be corrected once its money has been sent.
- Other respellings of an id, such as `E007` for `E7` or `É` for `é`, aren't caught as overlaps.

**Sending and returns**
- A batch that the service rejects holds up everyone in it, and the service's reason isn't shown.
- A fund that closed an account is never tried again for that employee, whatever the account number,
  and even after a `retry`.
- An `account_closed` line that doesn't match a line of its batch closes nothing, even if it's only
  a cent out. Nor does a reply that isn't JSON.
- Money doesn't follow a merger on the service's word alone. It waits until you record the merger,
  or a newer choice, or retry the fund.
- `--anyway` is at the clerk's risk for news that hasn't been heard. A batch that can't be polled
  may say that an account is closed, or that a return was delivered after all.
- A dispute can't hold up money that was sent again before the dispute was heard, or that was moved
  to another spelling of its id before then.
- Only the service can end a dispute, or complete a short return.

**The books and the service**
- The clearing service has to have the API below, and keep every batch for good.
- Books restored from an old backup can block sending until the newer ones are put back.
- The books aren't tied to one account at the service. A run with another employer's token can pay
  the same money twice, and afterwards only a backup may mend them.
- A poll slows down with many batches, or when many of them bring a dispute or a closed account at
  once.
- A reply's size has no limit, so a faulty service can use much memory.

## The clearing service
Calls go to CLEARING_URL, with CLEARING_TOKEN as a bearer token. An employer's batches are numbered
from 1, and the first PUT for a number decides its fate for good.

| Call | What the service does |
|-|-|
| `PUT /batches/N` with `{"lines": [LINE, …]}` | Accepts the batch, unless N is already accepted or withdrawn |
| `PUT /batches/N/withdrawal` | Marks N as withdrawn, unless it's already accepted |
| `GET /batches/N` | Nothing |

A LINE has `employee`, `period_start`, `period_end`, `fund`, `account` and `cents`. Every call is
answered with `{"batch": N, "status": "withdrawn"}`, or with
`{"batch": N, "status": "accepted", "lines": [LINE, …]}`, where each line also has:
- `status`: `pending`, `delivered` or `bounced`. It only moves in that order, and may skip a step.
- If it bounced, a `reason` (`account_closed`, `fund_merged` or anything else), perhaps a `note`,
  and `returned_cents`, which is how much is back so far. The return is confirmed when that equals
  `cents`, and the money stays in transit while it's short or over.

## What's proved and what's tested
Stet's prover checks the program's code for every input, while a test tries only some. SPEC.md has
three rules, and the heart of each is proved:
1. **The cents add up.** For each employee and period, the cents owed equal those delivered, in
   transit and unsent.
2. **Money is resent only after its return is confirmed.** A payment's money becomes unsent again
   only if the service says that all of it is back, or that its batch was withdrawn. That happens
   once, and under its original period. A batch is saved before it's sent, and no later run sends it
   again. That this survives crashes and lost replies is only tested.
3. **A fund that closed an account isn't tried again.** If a line says so, and matches one that
   was sent, the account is saved as closed before the next call to the service. No later save loses
   that, and no `send` pays an employee's money to or through a fund that the books have as closed
   for them. Finding such lines in a reply that can't be read whole is only tested.

### Also proved
- **Pay.** A contribution is the pay times the rate, to the nearest cent, with half a cent rounded
  up. Recording the same row twice owes it once, and without `--amend`, no file changes recorded pay
  or deadlines. No file adds dates or, without `--overlap`, overlaps that the rules above refuse.
  Which ids count as one is only tested.
- **Sending.** A new batch has all the money that's ready, once, and each line goes to the end of
  its path. Money that has a choice, and that no dispute holds up, is stuck just for the reasons
  under "Freeing stuck money". Without `--anyway`, nothing is sent until the books have taken a
  reply for every earlier batch.
- **Replies.** Once a reply has been read, the books take it just when it doesn't differ from them.
  Each payment in its batch then has its own line's status, unless the service has gone back on it,
  and no other payment changes.
- **Disputes.** Even with `--anyway`, nothing is sent for an employee's period that's in dispute, or
  for one of theirs that overlaps it. A new dispute is saved before the next call to the service,
  and no save ends one unless a reply for its own batch has agreed on that line.
- **Mergers and retries.** Neither changes what's owed, delivered or in transit. No command saves
  mergers that go in a circle. A retry lifts just the bounces already heard from its fund.
- **The books.** No save loses a payment, or a bounce that hasn't been lifted.
- **Totals.** Delivered, traveling, ready and stuck are each the right sum, for an employee and for
  a period, and the periods are in order of deadline.

### Where the proofs stop
The proofs are about one run, and about what the books know. They don't cover news that hasn't been
heard, the lock, the disk, the JSON on it or on the wire, or the clock. They say what holds if a
batch is sent or the books are saved, but not that a `send` gets that far, or that a command never
crashes or hangs.

Each run also checks the books as it reads them. If they don't add up, lack a part or have mergers
that go in a circle, it reports them as damaged, and leaves them alone.

### Only tested
- Tests cover reading the options, the date, the CSV files and funds' names, and so that no good
  file is refused, and that a whole file that's loaded twice changes nothing.
- They cover reading and writing the books, older ones included, and the service's JSON, and that
  all that a poll hears is saved.
- They cover the exit codes and all that's printed, including the warnings from `choices`, the marks
  on disputed lines and the totals from `send` and `retry`, and giving up on a service that hangs.
- Simulations check that nothing is lost or paid twice across kills, power cuts, lost replies and
  runs that overlap. They use a fake service, and the program has never met a real one.
- Random stories that span months compare each batch with a separate model's, and check that every
  cent arrives in the end.
- The built program runs a year of fortnightly pay for up to 5,000 employees, through returns,
  disputes, mergers, a retry and flawed replies. Each command takes a few seconds at most.

The tests of whole commands are in src/scenes/, and the large runs are in test/run.py. To check
everything, run `stet prove --thorough`, and then `stet test --thorough --scripts`.
