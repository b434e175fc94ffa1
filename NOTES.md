# Notes

README.md explains the words, and gives the routes and the limits.

## Rules that must always hold
1. A missing result is unknown, never a failure. No hole is canceled or confirmed by odds, or by a
   result that hasn't arrived, however late it is.
2. A canceled or stranded hole is never offered, and can't be claimed.
3. When a claim is granted, the meters committed to undecided holes are within the allowance.
4. No hole has two rigs, and no rig has two holes. A rig leaves a hole only by reporting that it's
   leaving, or by reaching the plan.
5. Drilled meters are never lost or counted twice. A hole's jobs run from 0 to its depth, with no
   gap and no overlap, and a gamble costs what was really spent, the same there as in the manager's
   report.
6. Nobody sees or changes a campaign that they aren't part of, or does another role's job in it.
7. A crew never sees the terms' `rush` or any fee. It learns nothing of another rig's prices, and
   nothing of a grade or a cutoff beyond whether its hole hit.
8. A hole's chance never counts on a result in an outcome where that result's hole would be left
   undrilled. A chance that's called exact is exact, to its two decimal places.
9. No rig is recommended to gamble on, or wait for, a hole that has no chance of being confirmed.
10. Losing, dating or rushing a result changes no hole's status, no committed meters, and no
    gamble's chance, cost or outcome.
11. When a rush is granted, all fees together are within the budget, and no result is paid for
    twice. A fee is never changed or refunded.
12. A suggested rush, ordered at once, costs its `fee` and makes `then` the recommendation.
13. Whoever is shown a hole or a gamble is shown `is_stranded`, and a result's reply names each hole
    that it strands.
14. No gamble's condition changes without the manager's report showing it.

## Other rules

### Plans
- A condition can name only holes that were planned earlier.
- A hole is confirmed once every result in one of its cases has arrived. So "if A hits or A misses"
  stays undecided until A's result is in.
- Once a hole has been claimed, its meters and position are fixed, and so is its condition unless
  it's stranded. Its cutoff is fixed by its result. Its odds can always change.
- A finished hole can be withdrawn only if it's stranded.
- A result isn't coming if it's lost, or if its hole is unfinished and is canceled, has been left
  for the 20th time, or is stranded and has no rig. So stranding passes down a line of any length,
  and lifts down it when the cause goes. A geologist can also end it, by another condition or a
  withdrawal.

### Claims and reports
- An undecided hole commits all of its planned meters while a rig is on it, and its drilled meters
  otherwise, even once it's finished. A certain or canceled hole commits none.
- The manager may lower the allowance below what's committed, and a correction can exceed it too.
  Rigs that are drilling carry on, but every claim is refused, even for a certain hole.
- A finished hole can't be claimed. A claim on a stranded one gets 409 `hole_stranded`, which is
  checked just before the allowance.
- A rig may carry on in a canceled or stranded hole, and all its meters count toward the job's cost.
- A reported depth can't pass the plan, and reaching the plan finishes the hole. A hole can't be
  finished at a depth of 0.

### Results, dates and rushes
- A result needs a finished hole. A correction can reopen, confirm or cancel other holes, and
  changes their gambles' outcomes too.
- A result's `effects` list the holes that it `confirmed`, `canceled` and `reopened`, and those that
  are newly `stranded`, each in order of name. `rigs_to_stop` are the rigs on the canceled ones, and
  `rigs_on_stranded` those on the newly stranded ones, in the order of their holes.
- The result of a finished hole that has no grade may be marked as lost, any number of times. A
  grade that turns up is a first result, and clears the mark.
- A result is due `lab_days` after its hole is finished, by the terms as they are now, until a date
  is set or it's rushed. A late one is expected to take as long again as it's late, and at least a
  day. Chances, waits and gambles go by when it's expected.
- A hole's `geology`, which crews don't get, shows `is_result_lost`, `due_at` until the result is
  recorded or lost, and any `rush_fee` for good.
- A date or a rush is refused with 409 `not_finished`, `has_result` or `result_lost`. Then a date
  before the hole's finishing, or over 365 days from now, gets 400 `bad_date`. A date can be
  changed, even after a rush, but not unset.
- A rush is next refused with 409 `already_rushed`, `no_rush` (the terms have none), `no_sooner`
  (the result is already expected by then) or `over_budget`, in that order. It makes the result due
  `rush.days` from now, and its fee is the drilled depth times the price.
- The 365 days and `no_sooner` are judged to the millisecond, which is how a change's time is kept.
- The manager may lower the rush budget below what's spent, or remove `rush`. Earlier orders keep
  their dates and fees, which count toward any later budget, even if the result was lost.

### Costs and the manager's report
- A move costs the rig's fee and its price for the straight distance, and takes no time. Staying on
  the same spot is free.
- A hole has a job for each claim that was granted on it, oldest first, even if nothing was drilled
  or the hole was canceled. Each gives its `rig`, `claimed_at`, `from_depth` and `to_depth`, and its
  `move_cost`, `drilling_cost` and `cost`, at the rig's prices on the day of the claim.
- Each job, each fee and what a failed wait adds is rounded to the cent by itself, and half a cent
  goes to the even one.
- A hole's `total_cost` is its jobs' costs and any rush fee. Standby is never added to a cost, or
  subtracted from a gamble's.
- A crew sees the costs of just the rig that it's seated on now, including that rig's past jobs,
  whoever worked it then. Its `total_cost` adds up only those.
- A rig that takes over an undecided hole makes a gamble of its own.
- A gamble records advice's chance at its claim, with whether it's exact, and that's never worked
  out again. Its outcome (`open`, `won` or `lost`) and the totals go by the hole's condition as it
  is now.
- A gamble `is_replanned` after any change to its hole's `drill_if`, even one that only reorders it,
  and stays so if that's changed back. Such a change can turn a gamble that would have been lost
  into a won one. Other odds don't count.
- The report lists the `rushes` apart from the totals, oldest first, with their sum, `rush_fees`.

### Advice
| Action | Its expected cost |
|-|-|
| `drill` | The move |
| `wait` | Standby until the hole is settled, or awaits no result that's still under way. A result isn't awaited once every case that names it is ruled out. Then the move there if it's confirmed, and otherwise to the nearest certain hole |
| `gamble` | The move. If the hole isn't confirmed, the meters drilled before the rig is stopped, and the move on to the nearest certain hole. If there's no certain hole, also the days that the gamble doesn't fill, of the cheapest wait that has a chance |

- Of choices that cost the same, drilling comes before waiting, and waiting before gambling. A hole
  whose chance is 0 is still listed.
- A wait is offered only for a hole that awaits one that's being drilled or is at the laboratory.
  The hole needn't fit the allowance.
- With no certain hole that it could claim, a rig whose wait fails goes on standing. So the waits
  are put in order of their own standby, with ties in order of planning. A wait's *next* is the
  first later one that has a chance, and either is likelier or rests on none of the same results,
  even beyond the 10 that are weighed. Its standby grows by its chance of failing times the gap up
  to its next's standby, itself counted this way. Gambles use those figures. A wait with no next
  ends when it fails.
- An awaited hole that's undecided, unfinished and without a rig gives a result only in the outcomes
  where it's confirmed itself. So if B is drilled if A hits (10%), and C if B hits (90%), C's chance
  is 9%. An outcome that strands a hole doesn't confirm it, and a gamble then wastes all its meters
  left.
- An undecided hole with a rig gives no result in the outcomes where results under way cancel it by
  the time that its rig would finish, and it's then waited for only until they do. So while B has 30
  days to go and A's result is due in 21, C's chance is still 9%. With 20 days to go, it's 90%.
- A chance rests on the missing results that its hole awaits, those that any undecided, unfinished
  hole without a rig among them awaits, those that could stop a rig on one of them, and so on back.
  Each counts once, and one that isn't coming doesn't count. With at most 10, the chance is exact.
  Otherwise the nearest 10 are weighed, and the others are taken to confirm nothing, and to stop any
  rig that they could.

### Suggested rushes
- The orders that are weighed are the first 50, in order of planning, that would be granted now and
  whose result could help. For that, an undecided, unfinished hole has to await it, in a case whose
  missing results could all still come. While the allowance is exceeded, a hole that commits meters
  has to await it too, in any open case.
- Each is weighed alone, by advising the rig as if it had been placed. Its `saving` is the cost of
  today's recommended choice, less that of the one that would `then` be recommended, less the `fee`.
  It's listed only if both choices exist and that's above 0. The largest is first, and ties go by
  planning.

### Accounts and sizes
- Anyone may start a campaign. A manager can add any account without asking it, and can't change or
  give up their own role. Accounts, campaigns, rigs and holes are never deleted.
- A login lasts at most 30 days.
- Meters and money have two decimal places, and grades four. A campaign uses one currency.
- A member can start 100 campaigns. Each can have 1,000 people, 100 rigs and 1,000 holes. A hole can
  be 10,000 m deep and be claimed 20 times, and its condition can have 16 cases that name 10 holes.
  src/units.stet has the other ranges.
