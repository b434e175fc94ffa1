# Reviews

## 2027-01-09, at 20fd050

**No bug found.** Every answer that I saw follows README.md and NOTES.md. Some of those rules can
cost money, though, so they're below for the owner.

### For the owner to decide
Each was seen on the built server. The laboratory takes 21 days, and a rush takes 5, at 40 a meter,
with a budget of 12,000. Rigs charge 100 a meter, 2,000 a day of standby, and 500 a move plus 100 a
km. Holes are 100 m deep and at the rig's own spot, unless it says otherwise.

1. **Should a rush be suggested when it can't put the rig to work any sooner?** The allowance is 0.
   A (10%) and B (400 m, 90%) have just been finished. X is planned "if A and B both hit", and Y "if
   B hits". The one suggestion is to rush A, for a fee of 4,000 and a saving of 24,800. But whether
   A hits or misses, the rig stands for 21 days, until B's result. So the 4,000 saves no standby.
   Once A is rushed, the wait for X is priced at 13,200, though no outcome gives work before 42,000
   has been spent. These figures follow the rule for a wait that fails, which passes over Y because
   it shares a result with X. That rule was meant to stop us paying to rush long shots.
2. **Should a geologist be able to turn an open gamble into a won one?** A (10%) is at the
   laboratory, and R1 has finished a gamble on B ("if A hits", 1 km away). Removing B's condition
   gets `plan_fixed`. But a geologist can mark A's result as lost, remove the condition, and then
   record A's miss. The manager's report shows 10,600 won and 0 lost, where it would have shown
   10,600 lost. Nothing on the board or in the report says that the condition was changed.
3. **Should a crew's `total_cost` say that it's partial?** This is the open question in NOTES.md. On
   a rushed hole that R1 drilled, the manager sees 14,000, R1's crew 10,000 and R2's crew 0, under
   the same name. The reason given is that a crew mustn't learn of a rush, but its advice already
   shows one: its wait fell from 42,000 to 10,000 at the order, which also gives away the 5 days.
4. **Should the suggestions say when orders were left unweighed?** The allowance is 0, and 51 results
   are at the laboratory, each with one hole planned "if it hits". The first 50 have odds of 1%, and
   the last 50%. The list is empty, as if no rush would pay. Rushing the last, for 4,000, takes the
   recommended wait from 42,000 to 26,000.
5. **Should a rig's earlier costs be shown to a new crew?** Moving a person from R2's crew to R1's
   shows them the costs of all of R1's past jobs, and so its earlier prices.

These limits were accepted before, and are still as README.md gives them:
- In a line of step-outs at 90%, the twelfth has a chance of 31.38%. It's shown as 0%, and a claim on
  it is recorded at 0% for good, with no sign that the figure is only a floor.
- One crew that claims and releases a hole 20 times, drilling nothing, leaves it certain but never to
  be drilled, and strands those that await it. A mistyped depth or finish can't be undone.
- A stranger can sign up and make someone a manager of a campaign, who then can't leave it.

### What I tried
- About 900 random campaigns, with 50,000 steps, against a model written for this review. It compared
  refusals, statuses, stranding, committed meters, jobs and totals, 48,000 choices of advice, and
  which rushes pay. No chance was overstated, including 578 that rest on over 10 results.
- Misspelled, repeated and null fields, too many decimals, far dates and time zones, odd account
  names, the highest prices with the slowest rig, paging past 100 campaigns, and README.md's example.
- A stranger, a crew and a geologist on 21 routes. Repeats with a key, also after a change of seat, a
  removal and a restart. Sixteen callers racing for holes, the allowance and the rush budget.
- Killing the server during reports, which lost none that was acknowledged. A second server on the
  same data is refused, and so is a journal that was cut short after a clean stop. One that was cut
  short after a kill is taken for a crash, with a line in the log.
- Data stored by three earlier builds, including the first. Each shows the ticket's jobs and totals.
- A full board with the slowest conditions: the list took 0.04 s, advice 0.09 s and suggestions 3.6 s.
  Forty callers at once were all answered within a second.

I didn't move the clock, so results that are days late are left to the project's own tests.
