# Returned Contribution Resender

`resender` works out employees' retirement contributions, sends them in batches through a clearing
service, and follows each amount that bounces until it reaches the right fund.

## Try it
Build it, and start the pretend clearing service, which needs Python 3:

    stet release -o out/resender
    python3 demo/clearing.py 8765 &
    export CLEARING_URL=http://127.0.0.1:8765 CLEARING_TOKEN=demo

Ann's fund has closed her account, so her money comes back, and waits for her new choice:

    out/resender pay demo/pay.csv
    out/resender choices demo/choices.csv
    out/resender send
    out/resender poll
    out/resender choices demo/new-choice.csv
    out/resender send
    out/resender poll
    out/resender history ann

The first `poll` prints:

    Deadline    Pay period                  Owed  Delivered  Traveling  Ready   Stuck  Status
    2026-12-23  2026-12-01 to 2026-12-14  780.06     300.06       0.00   0.00  480.00  OVERDUE

    Pay period                Employee  Amount  Held up
    2026-12-01 to 2026-12-14  ann       480.00  stuck: CLOSED01 closed the account; needs a choice of another fund

*Traveling* money is in transit, which includes a bounce whose money isn't back yet. Unsent money is
*ready* if the next `send` will take it, and otherwise *stuck*.

## Commands
| Command | What it does |
|-|-|
| `pay FILE` | Records a CSV file of `employee,period_start,period_end,deadline,pay,rate_percent` |
| `choices FILE` | Records a CSV file of `employee,date,fund,account`. A choice applies from its date |
| `send` | Polls, and then sends all that's ready in one batch, returned money included |
| `poll` | Asks the service what became of the batches, and prints the report |
| `report` | Shows each pay period by deadline, and what's held up, without calling the service |
| `history EMPLOYEE` | Shows one employee's totals, choices and payments |

- Dates are written as 2026-12-14, pay in dollars as 2500.50, and a rate of 12% as 12.
- A file is recorded whole or not at all, and loading it again changes nothing. To replace what's
  recorded, add `--amend`.
- `send` stops if an earlier batch can't be polled. `send --anyway` goes on regardless.
- A batch is polled while it has money in transit, and for at least 30 days after it was sent.
  `poll --since DATE` looks for late bounces in older ones.
- The books are kept in ./books, or in `--books FOLDER`. Back them up, and keep one folder for each
  account at the service.
- After a crash or an outage, run the command again.

The exit code is 1 for refused input, 2 for a problem with the options, the settings or the books,
and 3 for trouble with the service. Stuck or overdue money doesn't change it.

## The clearing service
Calls go to CLEARING_URL, with CLEARING_TOKEN as a bearer token. An employer's batches are numbered
from 1, and the first PUT for a number decides its fate for good.

| Call | What the service does |
|-|-|
| `PUT /batches/N` with `{"lines": [LINE, …]}` | Accepts the batch, unless N is already accepted or withdrawn |
| `PUT /batches/N/withdrawal` | Marks N as withdrawn, unless it's already accepted |
| `GET /batches/N` | Nothing |

A LINE has `employee`, `period_start`, `period_end`, `fund`, `account` and `cents`. Every call is
answered with `{"batch": N, "status": "withdrawn"}`, or with
`{"batch": N, "status": "accepted", "lines": [LINE, …]}`, where each line also has:
- `status`: `pending`, `delivered` or `bounced`. It only moves in that order, and may skip a step.
- If it bounced, a `reason` (`account_closed`, `fund_merged` or anything else), perhaps a `note`, and
  `returned_cents`, which is how much is back so far. The return is confirmed when that equals `cents`.

## What's proved and what's tested
Proved, for every input:
- A contribution is the pay times the rate, to the nearest cent, with half a cent rounded up.
- The cents owed equal those delivered, in transit and unsent, for each contribution, and in the
  totals for an employee or a period. Saved contributions are also checked for this as they're read.
- Recording a payment's outcome frees its money only if all of it is back or its batch was
  withdrawn. It does so once, and changes no other pay period.
- Each line of a new batch has just what's unsent for its own period, and goes to the employee's
  latest choice that has begun. It never goes to a fund that's recorded as closed for them.
- Recording an "account closed" bounce marks that fund as closed, and nothing an employee's record
  can do unmarks it.
- The books are saved with a new batch before it's sent.
- The report's periods are in order of deadline.

Only tested: reading the CSV files, writing and reading the service's JSON, matching its replies to
payments, choosing the batches to poll, that a batch has every ready amount just once, and the
report's text. So is the rule that nothing is lost or paid twice across kills, power cuts, lost
replies and two runs at once, by simulation against a fake service. It has never met a real one. A
year of fortnightly pay for 5,000 employees takes under two seconds for each command.
