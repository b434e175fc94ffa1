# Drill Now or Wait

This is a job board for drilling rigs, as an HTTP service. Whether a hole is worth drilling often
depends on what earlier holes found, and the laboratory takes weeks to say. Meanwhile, an idle rig
costs money. The service tells a crew whether to move on, wait or start a hole that may not be
wanted, and shows the manager what each such risk cost.

## The words you need

- A **campaign** is one drilling program. Its **geologists** plan holes and record results, and each
  **crew** works one rig. Its **manager** sets the terms, hires the rigs and may do any role's job.
- A finished hole's **result** is a `grade`. The hole **hits** if that's at least its `cutoff`, and
  otherwise **misses**. Until then, `odds_percent` is the geologist's chance of a hit.
- A hole's **condition**, `drill_if`, is a list of **cases**, any one of which is enough. So
  `[{"hits": ["A"], "misses": ["B"]}, {"hits": ["C"]}]` means "if A hits and B misses, or if C
  hits".
- A hole is **certain** if it has no condition, or results have **confirmed** it. It's **canceled**
  if they rule it out or a geologist withdraws it, and otherwise it's **undecided**.
- An undecided hole is **stranded** if it can't be confirmed without a result that isn't coming,
  such as one that was lost.
- A crew **claims** a hole, which starts a **job**. A job on an undecided hole is a **gamble**,
  which is won if the hole is confirmed and lost if it's canceled.
- The **allowance** is how many meters may be committed to undecided holes at one time.
- **Standby** is what a rig charges for an idle day, and a **rush** pays the laboratory for an
  earlier result.

## Running it

    stet build
    tmp/main

It listens on `HOST`:`PORT` (127.0.0.1:8080), and keeps its data in the folder `DATA` (data/).

While it runs, paste this into a second shell. It needs curl and python3, and a server on which
nobody has taken the name ann. Ann starts the campaign, so she is its manager.

```sh
field() { python3 -c "import json, sys; print(json.load(sys.stdin)['$1'])"; }
token=$(curl -s 127.0.0.1:8080/join --json '{"name": "ann", "password": "a long password"}' | field token)
api() { curl -s -w '\n' -X "$1" "127.0.0.1:8080$2" -H "Authorization: Bearer $token" ${3:+--json "$3"}; }
c=/campaigns/$(api POST /campaigns '{"title": "North Ridge", "allowance_meters": 300, "lab_days": 21}' | field id)

api POST $c/rigs '{"name": "R1", "position": {"east": 0, "north": 0}, "meters_per_day": 20,
  "price_per_meter": 100, "standby_per_day": 2000, "move_fee": 500, "move_per_km": 100}'

# Drill A and B, and plan C only if either finds a grade of 1.5.
for hole in A B; do
  api POST $c/holes '{"name": "'$hole'", "meters": 100, "position": {"east": 0, "north": 0},
    "cutoff": 1.5, "odds_percent": 50}'
  api POST $c/rigs/R1/claims '{"hole": "'$hole'"}'
  api POST $c/rigs/R1/reports '{"hole": "'$hole'", "depth": 100}'
done
api POST $c/holes '{"name": "C", "meters": 200, "position": {"east": 1000, "north": 0},
  "cutoff": 1.5, "odds_percent": 40, "drill_if": [{"hits": ["A"]}, {"hits": ["B"]}]}'

api GET $c/rigs/R1/advice    # Gambling on C is expected to cost 27,600, and waiting 42,450.
api POST $c/rigs/R1/claims '{"hole": "C"}'

api PUT $c/holes/A/result '{"grade": 0.3}'    # C is still undecided.
api PUT $c/holes/B/result '{"grade": 0.9}'    # C is canceled, and R1 has to stop.
api POST $c/rigs/R1/reports '{"hole": "C", "depth": 60, "leaving": "released"}'
api GET $c/gambles           # The gamble lost 6,600.
```

Advice lists an idle rig's choices, which are to `drill` a certain hole, `wait` for an undecided one
or `gamble` on it. Each has a `chance_percent` that its hole is confirmed, and an `expected_cost`,
which is what it's expected to spend on anything other than wanted meters. The `recommended` choice
is the cheapest whose chance is above 0, or null if there's none, but a crew may claim another hole.
NOTES.md gives the sums, and the service's other rules.

## Routes

Bodies are JSON, and an error is `{"error": CODE, "message": TEXT}`. A write may carry an
`idempotency-key` header, so that it's safe to retry. `POST /join` and `POST /login` take a `name`
and a `password` and return a token, which `POST /logout` ends. `POST /campaigns` starts a campaign,
and `GET /campaigns` lists yours, 100 at a time (pass its `next` as `?from=`). The rest are under
`/campaigns/ID`.

| Route | Who, besides a manager | What it does |
|-|-|-|
| `GET` | everyone | Shows the terms |
| `PATCH` | | Changes `title`, `allowance_meters`, `lab_days` or `rush`, which has `days`, `price_per_meter` and `budget`. Null removes `rush` |
| `GET /people` | | Lists who is in the campaign |
| `PUT /people/NAME` | | Gives an account a `role`: `manager`, `geologist`, or `crew` with a `rig` |
| `DELETE /people/NAME` | that person | Removes them |
| `GET /gambles` | | Gives the manager's report: each gamble's chance, cost and outcome, their totals, and the rush fees |
| `GET /holes`, `GET /holes/HOLE` | everyone | Shows the board, with each hole's jobs. `?status=` picks `certain`, `undecided` or `canceled` holes |
| `POST /holes`, `PATCH /holes/HOLE` | geologists | Plans or replans a hole |
| `POST /holes/HOLE/withdraw` | geologists | Cancels a hole for good |
| `PUT /holes/HOLE/result` | geologists | Records a `grade`, and gives its `effects` on other holes. `"is_correction": true` replaces an earlier one |
| `POST /holes/HOLE/result/lost` | geologists | Marks a result as one that won't come |
| `PUT /holes/HOLE/result/due` | geologists | Sets when a result is due, as `due_at` |
| `POST /holes/HOLE/result/rush` | geologists | Rushes a result |
| `POST /rigs`, `PATCH /rigs/RIG` | | Hires a rig, or changes its prices or position |
| `GET /rigs`, `GET /rigs/RIG` | geologists, its crew | Shows a rig, and the hole that it's on |
| `GET /rigs/RIG/advice` | geologists, its crew | Lists an idle rig's choices, cheapest first |
| `GET /rigs/RIG/rushes` | geologists | Suggests the rushes that would pay for an idle rig |
| `POST /rigs/RIG/claims` | its crew | Claims a `hole` |
| `POST /rigs/RIG/reports` | its crew | Reports a `hole`'s whole `depth` so far. To stop short, add `"leaving"`: `"finished"`, or `"released"` to put it back on the board |

## Limits

**Accounts**
- The service is for a company's own network. Anyone who can reach it can sign up, take a
  colleague's name or unverified email address first, put someone in a campaign as a manager who
  then can't leave, or store about 600 MB for each account. So before you give a name a role, ask
  the person whether it's theirs.
- A password can't be changed or reset, so a campaign should have two managers.
- An `idempotency-key` lasts a day. A write that's repeated after that counts as a new one.

**Drilling and results**
- A crew's mistake can't be undone. Nobody can lower a mistyped depth, or reopen a hole that was
  finished by mistake. A hole that's released for the 20th time can never be finished or have a
  result, however deep it is, and can still show as certain.
- Changing an awaited hole's cutoff can decide a gamble, and doesn't mark it as replanned.
- Only a recorded result's reply has `effects`. Losing a result or withdrawing a hole can strand
  others without naming them.
- Early releases didn't store whether a gamble's chance was exact, or that its condition had
  changed. Their gambles leave out `is_chance_exact`, and such a change doesn't show in
  `is_replanned`.

**Advice and suggested rushes**
- Advice is an estimate. It looks one hole ahead, for one rig, and takes the odds as independent.
- A chance that rests on more than 10 missing results is only a floor, and its `is_chance_exact` is
  false. In a line of holes that each need the one before, it's 0 from the twelfth on, until the
  drilling comes nearer.
- A rig that stops reporting never counts as late. It's expected to drill on at its usual speed.
- Lowering `lab_days` can make results late, and waits can then cost more.
- A wait goes on even once its hole is sure to be stranded. If W needs hits at B and at P, and B's
  rig is stopped, the wait for W still lasts until P's result.
- A rush's `saving` is an estimate, and doesn't promise that the rig gets work sooner. For instance,
  learning of a miss sooner can count as one. Savings don't add up, so ask again after each order.
- At most 50 rushes are weighed, and the reply doesn't say if there were more.
- A crew isn't shown odds, conditions or due dates, but can work much of them out from its advice.
  The chance of a hole that's drilled "if A hits" is A's odds, and its status later tells whether A
  hit. A wait's cost can tell how fast another rig drills, when a result is due, and so that it was
  rushed.

## What's proved, and what's tested

`stet prove` checks the proofs, and `stet test --scripts` runs the tests. A proof says nothing of a
call that panics, which fails its request and saves nothing.

**These are proved of the code behind the routes,** for every board:
- **Results.** No condition is settled while a missing result could still change it, and only a
  correction undoes what results have settled. Losing, dating or rushing a result changes no status
  and no committed meters.
- **Claims.** A claim is granted exactly when the rig is idle, the hole can be taken and the
  allowance has room. No claim is for a canceled or stranded hole, or leaves the allowance exceeded.
- **Other changes.** Replanning, withdrawing, reporting, and recording, losing, dating or rushing a
  result are each accepted exactly when NOTES.md allows it. No plan, withdrawal or report adds to
  the committed meters, and no rush overspends the budget. When a result is expected is only tested.
- **Stranding.** The `is_stranded` that everyone sees on a hole is right, and so is a gamble's.
  Comparing two boards names just the newly stranded holes and their rigs. This assumes that
  conditions name only earlier holes, and planning is proved to refuse any other.
- **Costs.** A hole's jobs cover its depth with no gap or overlap. Each costs its move and its
  meters, to the cent. The manager's report has each gamble and rush at its cost, and its totals add
  up.
- **Advice.** It offers just the holes that the rig could claim, apart from waits, and never names a
  canceled or stranded one. It recommends the cheapest choice that has a chance. A suggested rush
  would be granted, costs its `fee`, and lowers advice's estimate by more than that.
- **What a crew sees.** The view of a hole or a rig hides other rigs' prices and any rush, and tells
  nothing of a grade or a cutoff beyond whether a hole hit, on the same assumption as for stranding.
  A crew's view of the terms has no `rush`.

**These are proved of every route,** taking the store's word for how its tables work:
- No hole, job, drilled meter or rush order is removed. A job keeps its rig, prices and chance, a
  rush its fee, and a claimed hole its meters and position. A new condition marks the hole's jobs
  for good.
- A campaign's rows are opened only for someone who is part of it, or by the store's own checks.
  Saving one campaign's board changes no other's.

**The store checks more on every change,** and refuses one that fails. It checks the caller's role,
that no rig is on two holes, that a new claim fits the allowance and a new rush the budget, and the
rest of `State.rules` in src/state.stet. That no route could break these isn't proved.

**These are only tested:**
- Each route passes on what it was sent, asks for the right role and gives the right reason for a
  refusal, and the service survives races, crashes and disk faults. A result's route compares the
  boards from just before and after it.
- The chances and costs in advice are right, and so are which waits it offers, whether a chance is
  exact, and which rushes are weighed and listed. Random campaigns are compared with a model that
  plays out every outcome.
- A report finishes a hole when it should, and nothing else frees a rig. Each job is shown with the
  right rig, a result's other `effects` are right, and lists are in order. A second plain model
  checks these on random changes to a board.
- Advice and the other replies hide grades, cutoffs and other rigs' prices from a crew. Nothing
  checks what a reply's timing gives away.
- On boards of 1,000 holes, test/run.stet allows advice, lists and claims two seconds each, and
  suggested rushes ten. The two scripts in slow/ time the worst boards, and are run by hand.
