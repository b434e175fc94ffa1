# Notes

## Open questions
1. **May a rig claim a certain hole while the allowance is exceeded?** That happens if the manager
   lowers the allowance, or a result is corrected. SPEC.md says that the allowance is never exceeded
   "when a new claim is granted", with no exception, so today every claim is refused until results
   arrive or the allowance is raised. That can leave rigs standing beside work that has no risk.
2. **What becomes of a hole that depends on a hole that will never be drilled?** Its result is
   missing, so it's unknown and not a failure. The dependent hole therefore stays undecided, and is
   marked as stranded until a geologist gives it another condition or withdraws it.

## Rules that must always hold
1. A missing result is unknown, never a failure. No hole is canceled or confirmed by a result that
   hasn't arrived, however late it is.
2. A hole whose condition is already false is never offered, and can't be claimed.
3. When a claim is granted, the meters committed to undecided holes are within the allowance.
4. No hole has two rigs, and no rig has two holes.
5. Drilled meters are never lost or counted twice, so a gamble's cost is what was really spent.
6. Nobody sees or changes a campaign that they aren't part of, or does another role's job in it.
