# Notes

## Open questions
- **Which clearing service?** The spec names none, so README.md defines a small HTTP API. A real
  service needs its own src/clearing.stet. It has to be able to withdraw a batch that it never got,
  or a batch whose reply was lost can't be settled safely.
- **May an employee go back to a fund that closed their account?** The spec says that the fund isn't
  tried again, so it never is for that employee, even with a newer choice and a new account number.
  Other employees are still paid there.
- **Should money follow a merger by itself?** The spec redirects by dated choices, so it doesn't.
  The money is stuck until the clerk records a choice that names the new fund.

## Rules that must always hold
1. For each employee, the cents owed equal the cents delivered, in transit and unsent.
2. No cent is paid twice: money is sent again only after its return is confirmed, whatever crashes
   or gets lost on the way.
3. Money that is sent again keeps its original pay period.
4. A fund that reported an employee's account closed is never sent that employee's money again.
5. Money goes only to the fund that the employee's latest choice names on the day it's sent.
6. What's owed is the pay times the rate, to the nearest cent, and loading a file twice doesn't
   owe it twice.
