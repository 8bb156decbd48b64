# Notes

## Rules that must always hold
1. For each employee, the cents owed equal the cents delivered, in transit and unsent.
2. No cent is paid twice: money is sent again only after its return is confirmed, whatever crashes
   or gets lost on the way. It keeps its original pay period.
3. A fund that reported an employee's account closed, on a line that was sent in that batch, is
   never sent that employee's money again, whatever else the reply says. No merger takes their money
   to it or through it, and no retry changes that.
4. Money goes only to the end of its path on the day it's sent, whatever its pay period. The path
   starts at the employee's latest choice that has begun, never an older one, and follows each
   merger dated that day or earlier. No fund's mergers lead back to itself, whatever their dates.
5. What's owed is the pay times the rate, to the nearest cent. Loading a file twice doesn't owe it
   twice, and without `--overlap`, no file makes anyone owed twice for a day, under ids that count
   as one.
6. A line that's known to be in dispute shows in `report` and `history`. It holds up its own period
   and that employee's periods that share a day with it, whatever the options, outages or crashes,
   and it holds up nothing else.
7. Neither a change to the mergers nor a retry changes what's owed, delivered or in transit. A retry
   only lifts bounces: those of the fund that it names, which were heard before it.

## Other rules
### Loading files
- An employee has one row for a period, and one choice for a date. A file that repeats one is
  refused, and so is a file with no rows.
- Pay can't be negative, and a rate is from 0 to 100, with up to four decimal places. No cap on
  earnings is applied, so supply the pay that attracts contributions.
- An amendment that raises what's owed sends the difference under the same period.
- A row that comes to 0 cents overlaps nothing, but the limits on its dates still apply. A row is
  only exempt from them under its exact id, and with the deadline that its period had before the
  file.
- Of several rows that overlap, the first is named. For a circle of mergers, it's the first row that
  adds or amends a merger on that circle.
- Account numbers are compared exactly. A fund's identifier is letters and digits, and its case and
  spaces are ignored.
- `choices` warns of a closed fund even for a choice that isn't in force, and goes by today's
  mergers whatever the choice's date. If the time zone can't be read, it records the file, and says
  that it couldn't check if a row's employee has a closed account.

### Polling and sending
- Today is the machine's local date, or the one in TZ. A `send` reads it once, after it polls, and
  its batch keeps that date even if the service takes it a few minutes after midnight.
- Polling gives up once it has spent five minutes on batches that couldn't be polled, or whose
  replies differ from the books. `send --anyway` doesn't, so that it hears all that it can before
  it sends.
- A batch that wasn't acknowledged is never submitted by a later run. It's withdrawn if the service
  doesn't have it, and no batch is started until that's settled, even with `--anyway`.
- A reply that has another batch's number, or that has parts which can't be read, counts as a batch
  that couldn't be polled, and starts no dispute. Its closed accounts still count, as do those in a
  reply that says "withdrawn". They're matched with the lines of the batch that was asked about.
- If the service goes back on a line's status, the books keep the earlier one.
- A dispute or a closed account counts as heard once it's saved, which is before it's reported or
  the next call is made.

### Retries
- `retry` refuses a badly spelled fund before it looks for the books.
- A fund whose bounces are all lifted, or were all for closed accounts, has still bounced a line, so
  `retry` takes it and prints $0.00. A closed account in a reply that the books didn't take doesn't
  count as such a bounce.
- A retry lifts a disputed line's bounce too, but the money that's held up isn't in its total.

### What's shown
- In the report's lower table, an employee's payments for a period are in order of batch, before any
  `stuck:` row. A payment that's in dispute has no `traveling:` row.
- The reason given for disputed money comes ahead of any other, and names the lowest batch with a
  dispute that holds it up.
- If a fund has bounced several lines under one choice, the reason and note that are shown are the
  last ones heard for a line that isn't lifted, except that a merger never replaces another reason.
  So a line's first reason still counts if the service changes it to a merger, until a retry.
- Listing mergers needs books, as `report` does, and ignores `--amend`.
