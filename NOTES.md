# Notes

## Open questions
1. **Should a wait end once its hole is sure to be stranded?** Say that W needs hits at B and at P
   (due in 121 days), and that a result on day 21 stops B's rig. Today the wait goes on for P, since
   only a hit or a miss rules a case out, and P's could still cancel W. It's the same for a case that
   names a lost result. The wait could instead drop each case that can no longer be met.

## Rules that must always hold
1. A missing result is unknown, never a failure. No hole is canceled or confirmed by a result that
   hasn't arrived, however late it is, or by odds.
2. A hole whose condition is already false is never offered, and can't be claimed.
3. When a claim is granted, the meters committed to undecided holes are within the allowance.
4. No hole has two rigs, and no rig has two holes.
5. Drilled meters are never lost or counted twice, so a gamble's cost is what was really spent.
6. Nobody sees or changes a campaign that they aren't part of, or does another role's job in it.
7. A hole's chance never counts on a result in an outcome where that result's hole would be left
   undrilled.
8. A crew learns nothing of another rig's prices, and nothing of a grade or a cutoff beyond whether
   its hole hit.
9. No rig is recommended to gamble on, or wait for, a hole that has no chance of being confirmed.
10. A rig leaves a hole only by reporting that it's leaving, or by reaching the plan.
11. No claim is granted on a stranded hole.
12. Marking a result as lost changes no hole's status, no gamble's outcome and no committed meters.

## Other rules
- A hole is confirmed once every result in one of its cases has arrived. So "if A hits or A misses"
  stays undecided until A's result is in.
- An undecided hole commits all of its planned meters while a rig is on it, and its drilled meters
  otherwise, even once it's finished. A confirmed or canceled hole commits none.
- The manager may lower the allowance below what's committed. Rigs that are drilling carry on.
- While the allowance is exceeded, every claim is refused, even for a certain hole.
- A rig stays on a canceled hole as on any other, and all its meters count toward the gamble's cost.
- A reported depth can't be lowered, and can't pass the plan. Reaching the plan finishes the hole.
- A result needs a finished hole. A correction can reopen, confirm or cancel other holes, and
  changes their gambles' outcomes too.
- A geologist or a manager may mark the result of a finished hole that has no grade as lost, any
  number of times. It's neither a hit nor a miss. For stranding, chances and waits it counts like that
  of a hole that will never be drilled. A grade that turns up is a first result, and clears the mark.
- A condition can name only holes that were planned earlier.
- Once a hole has been claimed, its meters and position are fixed, and so is its condition unless
  it's stranded. Its cutoff is fixed by its result. Its odds can always change.
- A finished hole can be withdrawn only if it's stranded. Withdrawing a hole loses its gambles.
- A hole that depends on one that will never be drilled stays undecided, and is marked as stranded
  until a geologist gives it another condition or withdraws it. A hole counts as never to be drilled
  if it's unfinished, and is canceled, has been left for the 20th time, or is stranded and has no
  rig. So stranding passes down a line of any length, and lifts down it when the cause goes.
- A stranded hole is left out of advice. A claim on it gets 409 `hole_stranded`, which is checked
  just before the allowance. A rig that's already on it may carry on.
- A gamble's chance is recorded at its claim, and is never worked out again.
- A result is expected `lab_days` after its hole is finished. A late one is expected to take as long
  again as it's late, and at least a day.
- Waiting is advised only for a hole that awaits one that's being drilled or is at the laboratory.
- Of choices that cost the same, drilling comes before waiting, and waiting before gambling.
- A gamble costs its move and its meters, at the rig's prices on the day of the claim. The standby
  that it saved isn't subtracted. A rig that takes over an undecided hole makes a gamble of its own.
- A move costs the rig's fee and its price for the straight distance, and takes no time. Staying on
  the same spot is free.
- Crews aren't shown holes' odds or conditions, but can work much of them out. The advice on a hole
  that's drilled "if A hits" has A's odds exactly, and its status later tells whether A hit. A wait's
  cost can also tell them how fast another rig drills.
- Anyone may sign up and start a campaign. A manager can add any account without asking it, and
  can't change or give up their own role. Accounts, campaigns, rigs and holes are never deleted.
- Meters and money have two decimal places, and grades four. A campaign uses one currency.
- A member can start 100 campaigns. Each can have 1,000 people, 100 rigs and 1,000 holes. A hole can
  be 10,000 m deep and be claimed 20 times, and its condition can have 16 cases that name 10 holes.
  src/units.stet has the other ranges.
