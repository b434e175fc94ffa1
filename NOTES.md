# Notes

## Rules that must always hold
1. A missing result is unknown, never a failure. No hole is canceled or confirmed by a result that
   hasn't arrived, however late it is, or by odds.
2. A hole whose condition is already false is never offered, and can't be claimed.
3. When a claim is granted, the meters committed to undecided holes are within the allowance.
4. No hole has two rigs, and no rig has two holes.
5. Drilled meters are never lost or counted twice, so a gamble's cost is what was really spent.
6. Nobody sees or changes a campaign that they aren't part of, or does another role's job in it.
7. A hole's chance never counts on a result in an outcome where that result's hole would be left
   undrilled.
8. A crew learns nothing of another rig's prices, and nothing of a grade or a cutoff beyond whether
   its hole hit.
9. No rig is recommended to gamble on, or wait for, a hole that has no chance of being confirmed.
10. A rig leaves a hole only by reporting that it's leaving, or by reaching the plan.
11. No claim is granted on a stranded hole.
12. Marking a result as lost changes no hole's status, no gamble's outcome and no committed meters.
13. When a rush is granted, all fees together are within the budget, and no result is paid for twice.
    A fee is never changed or refunded.
14. No date or rush changes a hole's status, the committed meters or a gamble that's already made.
15. A suggested order, placed at once, costs its `fee` and makes `then` the recommendation.
16. A crew never sees the terms' `rush`, or any fee.
17. A hole's jobs run from 0 to its depth, with no gap and no overlap.
18. A gamble's job shows the same costs as the manager's report gives for it.
19. Whoever is shown a hole is shown whether it's stranded, and a result's reply names each hole
    that it strands.
20. No gamble's condition changes without the manager's report showing it.
21. A chance that's called exact is exact, to its two decimal places.

## Other rules
- A hole is confirmed once every result in one of its cases has arrived. So "if A hits or A misses"
  stays undecided until A's result is in.
- An undecided hole commits all of its planned meters while a rig is on it, and its drilled meters
  otherwise, even once it's finished. A confirmed or canceled hole commits none.
- The manager may lower the allowance below what's committed. Rigs that are drilling carry on.
- While the allowance is exceeded, every claim is refused, even for a certain hole.
- A rig stays on a canceled hole as on any other, and all its meters count toward the gamble's cost.
- A reported depth can't be lowered, and can't pass the plan. Reaching the plan finishes the hole.
- A result needs a finished hole. A correction can reopen, confirm or cancel other holes, and
  changes their gambles' outcomes too.
- A geologist or a manager may mark the result of a finished hole that has no grade as lost, any
  number of times. It's neither a hit nor a miss. For stranding, chances and waits it counts like that
  of a hole that will never be drilled. A grade that turns up is a first result, and clears the mark.
- A condition can name only holes that were planned earlier.
- Once a hole has been claimed, its meters and position are fixed, and so is its condition unless
  it's stranded. Its cutoff is fixed by its result. Its odds can always change.
- A finished hole can be withdrawn only if it's stranded. Withdrawing a hole loses its gambles.
- A hole that depends on one that will never be drilled stays undecided, and is marked as stranded
  until a geologist gives it another condition or withdraws it. A hole counts as never to be drilled
  if it's unfinished, and is canceled, has been left for the 20th time, or is stranded and has no
  rig. So stranding passes down a line of any length, and lifts down it when the cause goes.
- A stranded hole is left out of advice. A claim on it gets 409 `hole_stranded`, which is checked
  just before the allowance. A rig that's already on it may carry on.
- A gamble's chance is recorded at its claim, with whether it's exact, and is never worked out again.
- A gamble is replanned by any change to its hole's `drill_if`, even one that only reorders it, and
  stays so if that's changed back. Other odds or cutoffs, its own hole's or another's, don't count.
- A result is due `lab_days` after its hole is finished, by the terms as they are now, until a date
  is set or it's rushed. A late one is expected to take as long again as it's late, and at least a
  day. Chances, waits and gambles go by when it's expected.
- A geologist or a manager may set the date of a finished hole's result, or rush it. Both are refused
  with 409 `not_finished`, `has_result` or `result_lost`. Then a date before the hole's finishing, or
  over 365 days from now, gets 400 `bad_date`. A date can be changed, even after a rush, but not
  unset.
- A rush is next refused with 409 `already_rushed`, `no_rush` (the terms have none), `no_sooner` (the
  result is already expected by then) or `over_budget`, in that order. Its fee is the drilled depth
  times the price, to the nearest cent, and half a cent goes to the even one.
- The 365 days and `no_sooner` are judged to the millisecond, which is how a change's time is kept.
- The manager may lower the rush budget below what's spent, or remove `rush`. Earlier orders keep
  their dates and fees, which count toward any later budget, even if the result was lost.
- A rush is suggested only if it would be granted now, its result could help (see README.md), advice
  has a recommendation both before and after it, and it saves more than its fee. The largest saving
  is first, and ties go by planning.
- With no certain hole that the rig could claim, a wait's standby allows for the next wait, should it
  fail. What's added is rounded to the cent at each wait, as a fee is.
- Waiting is advised only for a hole that awaits one that's being drilled or is at the laboratory.
- Of choices that cost the same, drilling comes before waiting, and waiting before gambling.
- A gamble costs its move and its meters, at the rig's prices on the day of the claim. The standby
  that it saved isn't subtracted. A rig that takes over an undecided hole makes a gamble of its own.
- Wherever a hole is shown, it has a job for each claim that was granted on it, oldest first, even if
  nothing was drilled or the hole was canceled. Every job is priced as a gamble is, and is rounded to
  the cent by itself. `total_cost` is the jobs' costs and any rush fee, without standby.
- A crew sees only the costs of the rig that it's seated on now. That includes its past jobs, whoever
  worked the rig at the time.
- A move costs the rig's fee and its price for the straight distance, and takes no time. Staying on
  the same spot is free.
- Crews aren't shown holes' odds or conditions, but can work much of them out. The advice on a hole
  that's drilled "if A hits" has A's odds exactly, and its status later tells whether A hit. A wait's
  cost can also tell them how fast another rig drills, and when a result is due.
- Anyone may sign up and start a campaign. A manager can add any account without asking it, and
  can't change or give up their own role. Accounts, campaigns, rigs and holes are never deleted.
- Meters and money have two decimal places, and grades four. A campaign uses one currency.
- A member can start 100 campaigns. Each can have 1,000 people, 100 rigs and 1,000 holes. A hole can
  be 10,000 m deep and be claimed 20 times, and its condition can have 16 cases that name 10 holes.
  src/units.stet has the other ranges.
