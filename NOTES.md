# Notes

## Open questions
None.

## Rules that must always hold
1. For each employee, the cents owed equal the cents delivered, in transit and unsent.
2. No cent is paid twice: money is sent again only after its return is confirmed, whatever crashes
   or gets lost on the way.
3. Money that is sent again keeps its original pay period.
4. A fund that reported an employee's account closed, on a line that was sent in that batch, is
   never sent that employee's money again, whatever else the reply says. No merger takes their money
   to it or through it, and no retry changes that.
5. Money goes only to the end of its path on the day it's sent, and so never to a fund that's
   recorded as merged by then. The path starts at the employee's latest choice that has begun, and
   follows each merger dated that day or earlier.
6. What's owed is the pay times the rate, to the nearest cent, and loading a file twice doesn't
   owe it twice.
7. Without `--overlap`, no pay file makes anyone owed twice for a day, under ids that count as one.
8. Money that's known to be in dispute is never sent, whatever the options, outages or crashes.
9. A line that the service went back on holds up its own period, and that employee's periods that
   share a day with it. It holds up nothing else.
10. Recording, amending or cancelling a merger changes nothing that's owed, delivered or in transit.
11. No fund's mergers lead back to itself, whatever their dates.
12. A retry changes nothing that's owed, delivered or in transit, and no choice or merger.
13. A retry lifts no other fund's bounces, and none that's first heard after it.
14. Every line in dispute shows in `report` and `history`.

## Other rules
- Today is the machine's local date, or the one in TZ. A `send` reads it once, after it polls, and
  its batch keeps that date even if the service takes it a few minutes after midnight.
- A period is overdue from the day after its deadline until all of it is delivered, and is then
  "done", even if that was late, or "DISPUTED" while one of its own lines is in dispute.
- In the report's lower table, an employee's payments for a period are in order of batch, before any
  `stuck:` row. A payment that's in dispute has no `traveling:` row.
- A pay period is its two dates, and has one deadline. Other dates make another period.
- The limits on a row's dates apply even if it comes to 0 cents. A row is only exempt under its
  exact id, and with the deadline that its period had before the file.
- A row that comes to 0 cents overlaps nothing. Of several rows that overlap, the first is named.
- An employee has one row for a period, and one choice for a date. A file that repeats one is
  refused, and so is a file with no rows.
- An amendment can't take what's owed below what's delivered and in transit. One that raises it
  sends the difference under the same period.
- Pay can't be negative, and a rate is from 0 to 100, with up to four decimal places. No cap on
  earnings is applied, so supply the pay that attracts contributions.
- Account numbers are compared exactly. A fund's identifier is letters and digits, and its case and
  spaces are ignored.
- Money follows the choice in force on the day it's sent, whatever its pay period, and never falls
  back to an older one.
- `choices` warns of a closed fund even for a choice that isn't in force, and goes by today's
  mergers whatever the choice's date. If the time zone can't be read, it records the file, and says
  that it couldn't check.
- A bounce counts against the fund that the line was sent to, under the choice that it was sent
  under. A newer choice may name the same fund and account, unless the fund reported the account
  closed.
- If a fund has bounced several lines under one choice, the reason and note that are shown are the
  last ones heard for a line that isn't lifted, except that a merger never replaces another reason.
  So a line's first reason still counts if the service changes it to a merger, until a retry.
- A lifted line stays lifted whatever the service says of it later, even with another reason.
- A fund whose bounces are all lifted, or were all for closed accounts, has still bounced a line, so
  `retry` takes it and prints $0.00.
- A retry ends no dispute. It lifts a disputed line's bounce, but the money that's held up stays
  stuck, and isn't in the total.
- `retry` refuses a badly spelled fund before it looks for the books.
- For a circle, the line that's named is the first one that adds or amends a merger on that circle.
- Listing mergers needs books, as `report` does, and ignores `--amend`.
- A line that comes back short, or over, stays in transit until the service reports the exact amount.
- Polling gives up once it has spent five minutes on batches that couldn't be polled, or whose
  replies differ from the books. `send --anyway` doesn't, so that it hears all that it can before
  it sends.
- A batch that wasn't acknowledged is never submitted by a later run. It's withdrawn if the service
  doesn't have it, and no batch is started until that's settled, even with `--anyway`.
- A reply whose lines differ from the books changes no payment, as happens if the books were
  restored from an old backup. No command reconciles the two: put the newer books back.
- A reply that has another batch's number, or that has parts which can't be read, counts as a batch
  that couldn't be polled, and starts no dispute. Its closed accounts still count, as do those in a
  reply that says "withdrawn". They're matched with the lines of the batch that was asked about.
- A closed account in a reply that isn't taken doesn't count as a bounce for `retry`.
- If the service goes back on a line's status, the books keep the earlier one.
- A dispute or a closed account counts as heard once it's saved, which is before it's reported or
  the next call is made.
- The reason given for disputed money comes ahead of any other, and names the lowest batch with a
  dispute that holds it up.
