# Notes

## Open questions about the spec
- **May a launch go ahead while a protected measure is still unclear?** The spec only forbids one
  that's shown to be worse than its margin. We take the safer reading, and wait until each is shown
  to be within its margin.
- **Which recommendation goes with a failed assignment check?** "Stop" would read as a win for the
  control group, so it's "wait", with a reason that says that there's no winner.
- **Is earlier spending the only adjustment?** The spec says both "earlier behavior" and "earlier
  spending". We adjust for earlier spending, and also for earlier visits and purchases.
- **Should a user who appears twice be caught?** The spec's rows have no user id, so none is read,
  and each row counts as one user.

## Rules that must always hold
1. My user counts and totals in cents are exactly what adding up the rows one by one gives.
2. I'm never told of a winner, on either side, when the group sizes fail the assignment check.
3. I'm never told to launch while a protected measure is shown to be worse than its margin.
4. I'm told to launch when all my criteria are met, and only then.
5. A row that can't be read stops the readout and is named. It's never skipped or guessed at.
6. A 95% interval holds the true change about 95% of the time, and too little data gives no
   interval instead of a confident one.
