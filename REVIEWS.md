# Reviews

## 2027-01-07, after `retry` was added
**No bug found.** I ran the built program against a clearing service of my own, and tried:
- About 70 odd CSV files: stray commas and quotes, misnamed columns, other encodings and line ends,
  control characters, the largest pay, and the program's own output.
- 400 random stories of pay, choices, mergers, bounces, short returns, disputes, outages and retries,
  against a model written for this review. Every batch, poll's totals and retry's total agreed.
- 60 stories in which `retry`, `send` and `poll` ran at once and were killed. Each cent was resent
  once.
- Odd fields in replies, redirects, a long Retry-After, and a reply that trickles in for ever.
- Books that were cut short, restored from a backup, reached through a link or changed during a poll.
- Five years of fortnights for 5,000 employees.

I didn't try books from before mergers, a power cut, or a run that passes midnight.

### Gaps for the owner to decide
README.md or NOTES.md allows each of these, but each could hurt a user. The worst is first. In 1 to
5, batch 1 has $240 for ann and $120 for bob, both to fund A.

1. **The wrong token can pay twice, with no warning.** The service takes batch 1, but its replies
   are lost. The next `send` has the token of an account with no batches. It withdraws batch 1
   there, sends the same $360 as batch 2, and exits with 0. Should the books be tied to one account?
2. **`report` and `history` don't show a dispute over money that isn't waiting to be sent.** Ann's
   line comes back, is retried, and is delivered in batch 2. The service then says that her line in
   batch 1 was delivered too, so she has had $480. `poll` warns and exits with 3, but `report` says
   "done", and `history` says that $240 was delivered. Neither mentions the dispute. A delivered line
   that goes back to pending also stays "done". Should they list every line that's in dispute?
3. **`send --anyway` can pay into an account that the service has just called closed.** The reply
   for batch 1 says `account_closed` for ann, and has bob's account as 02 where the books have 2.
   The whole reply is refused, and ann's $60 for the next period goes to A. The warning says only
   that the reply differs. Should a closed account count if its own line matches?
4. **`retry` can't undo a mistaken `account_closed`.** After ann's line bounces for that reason,
   `retry A` prints $0.00 without saying why, and she can never be paid at A again. The ticket says
   "whatever the reason given", and SPEC.md says that such a fund isn't tried again. This is the
   open question in NOTES.md.
5. **Some money stays blocked, with no command to free it.** If $239 of ann's $240 comes back, none
   of it can be resent until the service reports the last dollar. And if books from before batch 1
   are restored, and more pay is loaded, a `send` leaves a batch that can never be confirmed. No one
   is then paid, even with `--anyway`, until the newer books are put back.
6. **A poll is slow when many batches' disputes change at once.** With 130 batches of 5,000 lines, a
   poll takes 7 s. It took 50 s when the service went back on one line in each batch, and 50 s
   when it agreed again (one run each).

## 2027-01-07, a second look
**No bug found.** I ran the built program where the review above didn't, and tried:
- Books from four earlier commits, three of them from before mergers. In 160 random stories the
  program was upgraded partway, and every batch, report and history matched a run that never used
  the old one. Each old program refuses today's books after a retry.
- A `send` and a `poll` that pass midnight, with a choice, a merger and a deadline on that boundary,
  and 18 settings of TZ.
- 84 sends with a full disk, an I/O error or a signal at each write, sync, rename and request. The
  next `send` paid each cent once. A trace shows the books synced before a batch leaves.
- HTTPS with an untrusted certificate or the wrong host, odd addresses and tokens, closed or full
  output, control characters in notes, and replies that are compressed, reordered or not JSON.
- Five years of history with a batch on every working day.

I didn't try a real power cut, or books on a network drive.

### More gaps for the owner to decide
None breaks a rule in SPEC.md, README.md or NOTES.md. The worst is first. Ann is owed $240 for
2026-12-01 to 2026-12-14, and chose fund A, account 1.

1. **A wrong end date that's been paid defeats the check for overlaps.** Her row says 2062-12-14, and
   is sent. It can't then be amended to 0, so her later pay is refused without `--overlap`, which
   covers the whole file. With it, a file that also had the corrected row paid her $240 again, with
   no warning. Should a period's dates be correctable after it's sent?
2. **An id that's spelled another way is paid again.** After her $240 is sent, the same pay and choice
   are loaded for `Ann`. `send` pays another $240 to A, account 1, for the same period, and exits
   with 0. Should two ids with one account be questioned?
3. **A choice can't be cancelled.** A choice of B is dated 2027-01-08 by mistake. She then chooses C
   on 2027-01-07, and from the next day her money goes to B. `--amend` can change that row's fund,
   but a blank row is refused. Should it cancel the choice, as it does a merger?
4. **Amending one row moves everyone's deadline.** A file with just her row, with new pay and the
   deadline mistyped as 2027-12-23, prints "1 amended". Bob's unsent $120 goes from "OVERDUE" to
   "open" too. Should `pay` say that a deadline has moved?
5. **If the service rejects a batch, no one is paid, and its reason isn't shown.** README.md's API
   never does so, but mine answered 422 with "line 1: bad account". Each `send` says "the peer
   refused it: 422", withdraws the batch and exits with 3. The report calls all the money ready.
6. **Many small batches make a poll slow on large books.** For five years of fortnights and
   5,000 employees, a poll takes 4 s with 130 batches. With 1,170 more, of one resent line each, it
   takes 19 s, and so does a `send`. With weekly pay and 1,300 batches it's 35 s. I generated these
   books, and timed a release build.
