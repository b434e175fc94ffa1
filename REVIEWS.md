# Reviews

## 2027-01-09, at 20fd050

**No bug found.** Every answer that I saw follows README.md and NOTES.md. Some of those rules can
cost money, though, so they're below for the owner.

### For the owner to decide
Each was seen on the built server. The laboratory takes 21 days, and a rush takes 5, at 40 a meter,
with a budget of 12,000. Rigs charge 100 a meter, 2,000 a day of standby, and 500 a move plus 100 a
km. Holes are 100 m deep and at the rig's own spot, unless it says otherwise.

1. **Should a rush be suggested when it can't put the rig to work any sooner?** The allowance is 0.
   A (10%) and B (400 m, 90%) have just been finished. X is planned "if A and B both hit", and Y "if
   B hits". The one suggestion is to rush A, for a fee of 4,000 and a saving of 24,800. But whether
   A hits or misses, the rig stands for 21 days, until B's result. So the 4,000 saves no standby.
   Once A is rushed, the wait for X is priced at 13,200, though no outcome gives work before 42,000
   has been spent. These figures follow the rule for a wait that fails, which passes over Y because
   it shares a result with X. That rule was meant to stop us paying to rush long shots.
2. **Should a geologist be able to turn an open gamble into a won one?** A (10%) is at the
   laboratory, and R1 has finished a gamble on B ("if A hits", 1 km away). Removing B's condition
   gets `plan_fixed`. But a geologist can mark A's result as lost, remove the condition, and then
   record A's miss. The manager's report shows 10,600 won and 0 lost, where it would have shown
   10,600 lost. Nothing on the board or in the report says that the condition was changed.
3. **Should a crew's `total_cost` say that it's partial?** This is the open question in NOTES.md. On
   a rushed hole that R1 drilled, the manager sees 14,000, R1's crew 10,000 and R2's crew 0, under
   the same name. The reason given is that a crew mustn't learn of a rush, but its advice already
   shows one: its wait fell from 42,000 to 10,000 at the order, which also gives away the 5 days.
4. **Should the suggestions say when orders were left unweighed?** The allowance is 0, and 51 results
   are at the laboratory, each with one hole planned "if it hits". The first 50 have odds of 1%, and
   the last 50%. The list is empty, as if no rush would pay. Rushing the last, for 4,000, takes the
   recommended wait from 42,000 to 26,000.
5. **Should a rig's earlier costs be shown to a new crew?** Moving a person from R2's crew to R1's
   shows them the costs of all of R1's past jobs, and so its earlier prices.

These limits were accepted before, and are still as README.md gives them:
- In a line of step-outs at 90%, the twelfth has a chance of 31.38%. It's shown as 0%, and a claim on
  it is recorded at 0% for good, with no sign that the figure is only a floor.
- One crew that claims and releases a hole 20 times, drilling nothing, leaves it certain but never to
  be drilled, and strands those that await it. A mistyped depth or finish can't be undone.
- A stranger can sign up and make someone a manager of a campaign, who then can't leave it.

### What I tried
- About 900 random campaigns, with 50,000 steps, against a model written for this review. It compared
  refusals, statuses, stranding, committed meters, jobs and totals, 48,000 choices of advice, and
  which rushes pay. No chance was overstated, including 578 that rest on over 10 results.
- Misspelled, repeated and null fields, too many decimals, far dates and time zones, odd account
  names, the highest prices with the slowest rig, paging past 100 campaigns, and README.md's example.
- A stranger, a crew and a geologist on 21 routes. Repeats with a key, also after a change of seat, a
  removal and a restart. Sixteen callers racing for holes, the allowance and the rush budget.
- Killing the server during reports, which lost none that was acknowledged. A second server on the
  same data is refused, and so is a journal that was cut short after a clean stop. One that was cut
  short after a kill is taken for a crash, with a line in the log.
- Data stored by three earlier builds, including the first. Each shows the ticket's jobs and totals.
- A full board with the slowest conditions: the list took 0.04 s, advice 0.09 s and suggestions 3.6 s.
  Forty callers at once were all answered within a second.

I didn't move the clock, so results that are days late are left to the project's own tests.

## 2027-01-09, at 9cb277f

**No bug found.** This review looked where the one above didn't: at time passing, corrections, damaged
data and load. Every answer that I saw follows README.md and NOTES.md.

### For the owner to decide
Each was seen on the built server, with the same terms and prices as above. Rigs drill 20 m a day, and
odds are 50%. The numbers go on from the questions above, which are still open.

6. **Should anyone be told when a result strands a hole that has a rig on it?** B is planned "if A
   hits", and C (800 m) "if B hits". R1 gambles on C, and is at 100 m when A misses. The result's reply
   lists B as canceled, doesn't name C, and has no `rigs_to_stop`. R1's crew still sees just
   `undecided`, and drills on for another 70,000, in a hole that can't be confirmed as it's planned.
   The manager's report shows an open gamble at 25%. Only C's own `geology` says that it's stranded.
   You ruled that such a rig may carry on, but its crew doesn't know that there's a choice.
7. **Should advice and suggestions allow for an allowance that's exceeded?** R1 has finished A, and a
   gamble on B ("if A hits"). The allowance is lowered from 100 to 50, and A's result is due in 60
   days. C is certain, and D is planned "if B hits". The one suggestion is to rush B, for 4,000 and a
   saving of 28,000. I did, B hit, and the claim on D got `over_allowance`. Only A's result can put the
   rig to work, and rushing it isn't suggested. A correction can stop every claim in the same way:
   one that reopened a finished hole left 500 m at risk, in a report that listed no gamble.
8. **Should lowering `lab_days` make results late?** The allowance is 0, B is planned "if A hits", and
   A was finished 20 days ago. The wait costs 2,000, and no rush is suggested. The manager changes
   `lab_days` from 21 to 7, as for a quicker laboratory. A is now 13 days late, so the wait costs
   26,000, and a 4,000 rush is suggested, to bring in 5 days a result that was due tomorrow.
9. **Should a rush be suggested for a result that can't confirm anything?** The allowance is 0. W is
   planned "if A and L hit, or if B hits". L's result is lost, B's is due in 21 days, and A's in 60.
   The first suggestion is to rush A, for 4,000 and a saving of 35,000, though only B can confirm W.
   This comes from README.md's rule that a wait goes on once its hole is sure to be stranded.
10. **Should a rig that has stopped reporting count as late, as a result does?** R2 reports 80 m of A,
    and then nothing for 90 days. With an allowance of 0, R1 is still told to wait for B ("if A hits"),
    for the same 44,000 as on the first day. No reply shows when a rig last reported.
11. **Is a day long enough for an `idempotency-key`?** README.md says that it makes a retry safe, and
    gives no limit. R1 claimed A with a key, released it, and drilled B. The same claim, sent again 26
    hours later, was granted anew, and added a job and a move of 900 to A for good.
12. **Should a password be changeable?** No route changes or resets one, and a login ends after 30
    days. So a campaign whose only manager forgets theirs can never be managed again.

### What I tried
- Moving the server's clock forward, by up to years, and also back. Late results, late rushes, the 365
  days and a restart in between all follow the rules. After the clock was set back two days, the
  manager's report listed a newer gamble first, by its recorded time, and the hole's jobs kept their order.
- About 160 random campaigns in which days passed, against a model of advice written for this review.
  A result was late in 2,160 of the 3,586 steps. All 24,000 choices and 2,100 suggestions agreed.
- A bit flipped in the data, 150 times, and each of its files removed. The server either refused to
  start or showed the same board. A data folder reached through a link, one replaced while in use, and
  a journal that couldn't grow. No acknowledged report was lost, though one went to the replaced folder.
- A result racing a claim on the hole that it cancels, 150 times. The claim was refused, or the rig was
  listed to stop. Two managers removing or demoting each other at once always left one.
- Suggestions on the slowest board while crews reported. One took 2.6 s, 12 at once up to 12 s, and of
  30 at once, 12 got 429 and the server used 900 MB. Every report went through, and a kill lost none.
- Partial and odd patches, numbers with exponents, odd filters, guessed passwords, and the 1,001st person.
