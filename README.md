# Drill Now or Wait

An HTTP job board for drilling rigs, whose holes depend on laboratory results that are still weeks
away. Geologists plan holes with conditions and odds. Crews ask what to do next, claim holes and
report their depth. Results confirm or cancel work, and the manager limits how many meters may be
gambled on undecided holes, and sees what each gamble cost. A result can be given its own date, or be
rushed for a fee, and the service says which rush would pay. Each hole shows who drilled it, and what
it cost.

NOTES.md has the rules that must always hold, and the smaller ones.

## Running it

    stet build
    tmp/main

It listens on `HOST`:`PORT` (127.0.0.1:8080), and keeps its data in the folder `DATA` (data/).

## A short campaign

This needs curl and python3. Whoever starts a campaign is its manager, and may do every role's job.

```sh
field() { python3 -c "import json, sys; print(json.load(sys.stdin)['$1'])"; }
token=$(curl -s 127.0.0.1:8080/join --json '{"name": "ann", "password": "a long password"}' | field token)
api() { curl -s -w '\n' -X "$1" "127.0.0.1:8080$2" -H "Authorization: Bearer $token" ${3:+--json "$3"}; }
c=/campaigns/$(api POST /campaigns '{"title": "North Ridge", "allowance_meters": 300, "lab_days": 21}' | field id)

api POST $c/rigs '{"name": "R1", "position": {"east": 0, "north": 0}, "meters_per_day": 20,
  "price_per_meter": 100, "standby_per_day": 2000, "move_fee": 500, "move_per_km": 100}'

# Drill A and B, and plan C only if either finds a grade of 1.5.
for hole in A B; do
  api POST $c/holes '{"name": "'$hole'", "meters": 100, "position": {"east": 0, "north": 0},
    "cutoff": 1.5, "odds_percent": 50}'
  api POST $c/rigs/R1/claims '{"hole": "'$hole'"}'
  api POST $c/rigs/R1/reports '{"hole": "'$hole'", "depth": 100}'
done
api POST $c/holes '{"name": "C", "meters": 200, "position": {"east": 1000, "north": 0},
  "cutoff": 1.5, "odds_percent": 40, "drill_if": [{"hits": ["A"]}, {"hits": ["B"]}]}'

api GET $c/rigs/R1/advice    # Gambling on C is expected to cost 27,600, and waiting 42,450.
api POST $c/rigs/R1/claims '{"hole": "C"}'

api PUT $c/holes/A/result '{"grade": 0.3}'    # C is still undecided.
api PUT $c/holes/B/result '{"grade": 0.9}'    # C is canceled, and R1 has to stop.
api POST $c/rigs/R1/reports '{"hole": "C", "depth": 60, "leaving": "released"}'
api GET $c/gambles           # The gamble lost 6,600.
```

## Routes

Bodies are JSON, and an error is `{"error": CODE, "message": TEXT}`. A write may carry an
`idempotency-key` header, so that it's safe to retry. `POST /join` and `POST /login` take a `name` and
a `password` and return a token, which `POST /logout` ends. `POST /campaigns` starts a campaign, and
`GET /campaigns` lists yours (pass its `next` as `?from=`). The rest are under `/campaigns/ID`.

Anyone can sign up with any free name, and an email address isn't verified. So before you give a
name a role, ask the person whether it's theirs.

| Route | Who, besides a manager | What it does |
|-|-|-|
| `GET` | everyone | Shows the terms, without `rush` for a crew |
| `PATCH` | | Changes `title`, `allowance_meters`, `lab_days` or `rush`, which has `days`, `price_per_meter` and `budget`. Null removes `rush` |
| `GET /people` | | Lists who is in the campaign |
| `PUT /people/NAME` | | Gives an account a `role`: `manager`, `geologist`, or `crew` with a `rig` |
| `DELETE /people/NAME` | that person | Removes them |
| `GET /gambles` | | Lists each gamble's odds, meters, cost and outcome (`open`, `won` or `lost`), with totals. Apart from those, it lists the `rushes`, oldest first, and their sum, `rush_fees` |
| `GET /holes`, `GET /holes/HOLE` | everyone | Shows the board. `?status=` picks `certain`, `undecided` or `canceled` holes |
| `POST /holes`, `PATCH /holes/HOLE` | geologists | Plans or replans a hole |
| `POST /holes/HOLE/withdraw` | geologists | Cancels a hole for good |
| `PUT /holes/HOLE/result` | geologists | Records a `grade`, and gives its `effects` (see below). `"is_correction": true` replaces an earlier one |
| `POST /holes/HOLE/result/lost` | geologists | Marks a finished hole's result as one that won't come, which can strand others. Its `geology` shows `is_result_lost` until a grade is recorded |
| `PUT /holes/HOLE/result/due` | geologists | Sets or changes the time when a finished hole's result is due, as `due_at`. Its `geology` shows that until the result is recorded or lost. Until it's set, it follows `lab_days` |
| `POST /holes/HOLE/result/rush` | geologists | Makes the result due the terms' `rush.days` from now, for a fee within their `budget`. Its `geology` shows the `rush_fee` from then on |
| `POST /rigs`, `PATCH /rigs/RIG` | | Hires a rig, or changes its prices or position |
| `GET /rigs`, `GET /rigs/RIG` | geologists, its crew | Shows a rig, and the hole that it's on |
| `GET /rigs/RIG/advice` | geologists, its crew | Lists an idle rig's choices, cheapest first, and recommends one |
| `GET /rigs/RIG/rushes` | geologists | Lists the rush orders that would pay for an idle rig |
| `POST /rigs/RIG/claims` | its crew | Claims a `hole` |
| `POST /rigs/RIG/reports` | its crew | Reports a `hole`'s whole `depth` so far. To stop short, add `"leaving"`: `"finished"` or `"released"` |

A hole *hits* if its grade is at least its `cutoff`, and otherwise *misses*. `odds_percent` is the
geologist's chance of a hit. `drill_if` is a list of cases, any one of which is enough, and each case
lists holes that all have to hit or miss. So `[{"hits": ["A"], "misses": ["B"]}, {"hits": ["C"]}]`
means "if A hits and B misses, or if C hits". A hole with no cases is certain.

A hole is *stranded* if it's undecided, and can't be confirmed without a result that isn't coming.
Wherever a hole is shown, it has `is_stranded` beside its `status`, for crews too. So does each gamble
in the manager's report.

A result's `effects` list the holes that it `confirmed`, `canceled` and `reopened`, and those that are
`stranded` now and weren't before, each in order of name. `rigs_to_stop` are the rigs on the canceled
ones, and `rigs_on_stranded` those on the newly stranded ones, in the order of their holes. A rig may
carry on in a stranded hole.

A stranded hole may be given another condition, which can turn a gamble that would have been lost into
a won one. So a gamble's `is_replanned` is true for good once its hole's condition has changed since
that claim. Its outcome and the totals go by the condition as it is now. A change that was stored
before the service had this field doesn't show.

Wherever a hole is shown, its `jobs` have an entry for each claim that was granted on it, oldest first.
Each gives the `rig`, `claimed_at`, the stretch drilled so far as `from_depth` and `to_depth`, and the
`move_cost`, `drilling_cost` and `cost`, at the rig's prices on the day of the claim. The hole's
`total_cost` is its jobs' costs and any rush fee, without standby. **A crew is shown only its own rig's
costs.** Another rig's job comes without the three costs, and a crew's `total_cost` leaves out those
and the rush fee.

These limits are by design:
- **A crew's mistake can't be undone.** Nobody can lower a mistyped depth, or reopen a hole that was
  finished by mistake. A hole that's released for the 20th time can never be finished or have a
  result, however deep it is, and can still show as certain.
- **The service is for a company's own network.** Anyone who can reach it can sign up, take a
  colleague's name or email address first, put someone in a campaign as a manager who then can't
  leave, or store about 600 MB for each account.
- **An `idempotency-key` lasts a day.** A write that's repeated after that counts as a new one.
- **A password can't be changed or reset,** so a campaign should have two managers.
- **A rig that stops reporting never counts as late.** Advice goes on expecting it to drill what's
  left at its usual speed, from now.
- **Lowering `lab_days` can make results late,** since it moves each date that wasn't set or rushed. A
  late result is expected to take as long again, so waits can then cost more.
- **A new cutoff can decide a gamble.** Changing an awaited hole's cutoff before its result is
  recorded doesn't mark the gamble as replanned.
- **Only a recorded result's reply has `effects`.** Losing a result or withdrawing a hole can strand
  others without naming them.

## How the choices are weighed

A choice's `expected_cost` is what it's expected to spend on anything other than wanted meters.

| Action | Its cost |
|-|-|
| `drill` a certain hole | The move |
| `wait` for an undecided hole | Standby until it's settled, or awaits no result that's still under way. A result isn't awaited once every case that names it is ruled out. Then the move there if they confirmed it, and otherwise to the nearest certain hole |
| `gamble` on an undecided hole | The move. If it isn't confirmed, the meters drilled before the rig is stopped, and the move on to the nearest certain hole. If there's no certain hole, also the days that the gamble doesn't fill, of the cheapest wait that has a chance |

With no certain hole, a rig whose wait fails goes on standing. So the waits are put in order of their
own standby, with ties in order of planning. A wait's *next* is the first later one that has a chance,
and either has a higher `chance_percent` or rests on none of the same results (see below), even beyond
the 10 that are weighed. Its standby then grows by its chance of failing times the gap up to its
next's standby, itself counted this way. Gambles use those figures.

A wait goes on even once its hole is sure to be stranded, since only a hit or a miss rules a case out.
So if W needs hits at B and at P, and B's rig is stopped, the wait for W still lasts until P's result.

The `recommended` choice is the cheapest whose chance is above 0, and is null if there's none. A hole
whose chance is 0 is still listed, unless it's stranded.

A choice's `chance_percent` is the chance that its hole is confirmed, and a claim records the same
figure for the manager. An awaited hole that's undecided, unfinished and without a rig gives a result
only in the outcomes where it's confirmed itself, and otherwise neither hits nor misses. So if B is
drilled if A hits (10%), and C if B hits (90%), C's chance is 9%. An outcome that strands a hole isn't
a confirmation, and a gamble on it wastes all of its remaining meters.

An undecided hole with a rig gives no result in the outcomes where results under way cancel it by the
time that its rig would finish, and it's then waited for only until they do. So while B has 30 days
to go and A's result is due in 21, C's chance is still 9%. With 20 days to go, it's 90%.

**A chance is exact if it rests on at most 10 missing results.** Those are the results that the hole
awaits, those that any undecided, unfinished hole without a rig among them awaits, those that could
stop a rig on one of them, and so on back. Each counts once, and one that will never come doesn't
count. If there are more, the nearest 10 are weighed. The others are taken to confirm nothing, and to
stop any rig that they could. The chance may then be too low, but never too high. In a plain line of
step-outs, it's 0 from the twelfth hole on, until the drilling comes nearer.

Each choice's `is_chance_exact` is false exactly when its chance rests on more than 10, and so is only
a floor. A claim records that, and its gamble shows it. A gamble that was stored before the service
had this field leaves it out.

This is an estimate. It looks one hole ahead, for one rig, and takes the holes' odds as independent.
A crew may claim another hole than the one that's recommended.

## Which rush pays

`GET /rigs/RIG/rushes` weighs each order that would be granted now, one at a time, by advising the rig
as if it had been placed. Each of its `rushes` has the `hole`, the `fee`, the choice that would `then`
be recommended, and the `saving`: the cost of today's recommended choice, less that of `then`, less
the fee. Only savings above 0 are listed, largest first. Savings don't add up, so ask again after each
order.

**A saving is an estimate,** and doesn't promise that the rig gets work sooner. For instance, a wait
that has no next is taken to end when it fails, so learning of a miss sooner counts as a saving.

**At most 50 orders are weighed.** They're the first 50, in order of planning, that would be granted
and whose result could help:
- An undecided, unfinished hole has to await it, in a case whose missing results could all still come.
- While the allowance is exceeded, a hole that commits meters has to await it too, in any open case.

## What's proved, and what's tested

A proof says nothing of a call that panics, which fails its request and saves nothing.

**Proved of the board's own code,** for every board:
- A condition is false exactly when no outcome of the missing results could make it true, and is met
  only when none could make it false. A further result never undoes either. Only a correction can,
  since nothing else replaces a result.
- A claim is granted exactly when the rig is idle, the hole is unfinished, has no rig, has claims left
  and isn't canceled or stranded, and the allowance has room. So after any claim, the meters
  committed to undecided holes are within the allowance. Planning, replanning, withdrawing and
  reporting never add to those meters. A corrected result can.
- A claim records the rig's price and its move, which is its fee and its price for the straight
  distance. It's marked as a gamble exactly if the hole is undecided, and then says whether its
  chance is exact. That it says so rightly is only tested.
- A change of plan, a withdrawal, a report and a result are each accepted exactly when the rules in
  NOTES.md allow it. Replanning a hole never changes the outcome of a gamble on it that's won or lost.
  It can settle an open one either way, if the hole is stranded. A gamble in the manager's report is
  replanned exactly when its job is marked as below.
- A hole is stranded exactly when it's undecided, and each of its cases is ruled out or names a hole
  whose result isn't coming. That's one whose result is lost, or an unfinished one that's canceled,
  has no claims left, or is stranded and has no rig. The proof assumes that a condition names only
  earlier holes. Planning and replanning are proved to refuse any other.
- A hole shows whether it's stranded, whoever it's shown to, and so does each gamble in the manager's
  report. A result's `effects` list just the holes that it stranded, and the rigs on them. That the
  route compares with the board from just before the result is only tested.
- A result can be marked as lost exactly when its hole is finished and has no grade. That changes no
  status, and so no gamble's outcome, and no committed meters. A first grade clears the mark.
- A result is due at the date that was set, or else `lab_days` after its hole was finished. A date is
  accepted exactly when the result is at the laboratory, and the date is in range.
- A rush is granted exactly when the result is at the laboratory and hasn't been rushed, the terms
  have a rush whose budget has room, and rushing would be sooner than the result is expected. Working
  out when it's expected is only tested, and so is which reason a refusal gives.
- After any rush, all fees together are within the budget. The fee is the drilled depth at the price,
  to the cent. The result is then due `days` from now, which is earlier than it was unless it was late.
- No date or rush changes a hole's status, the committed meters or any job, and so any gamble.
- A report frees its rig exactly when it says that the rig is leaving, or reaches the plan. That
  nothing else frees a rig, such as withdrawing or canceling its hole, is only tested.
- A hole's depth never passes its plan, and is the sum of what each rig drilled.
- The jobs that a hole shows run from 0 to its depth, with no gap and no overlap. Each costs its move
  and its meters at the job's price, to the cent. For anyone who may see its rig, a gamble's job has
  the same costs as the manager's report gives. That they're the granted claims, oldest first, and so
  which rig is shown for which stretch, is only tested.
- For a manager or a geologist, `total_cost` is the costs of all the jobs and any rush fee. For a crew,
  it's the costs of its own rig's jobs.
- The manager's `gambles` have a line for each gamble, and nothing else. Its cost is the job's move
  and its meters at the job's price, to the cent. The open, won and lost totals are what was spent on
  gambles in undecided, certain and canceled holes, and the lines add up to them. Its `rushes` list
  each order and no other, and `rush_fees` is the sum of the orders' fees.
- Advice never names a canceled or stranded hole. It offers to drill or gamble on each hole that the
  rig could claim, and on none that it couldn't. A wait may be for a hole that doesn't fit the
  allowance. The first choice has the lowest expected cost.
- The recommended choice has a chance above 0, and no other such choice has a lower expected cost.
  Working out the chances and the costs is only tested.
- A suggested order would be granted, and placed at that moment it costs its `fee` and makes `then`
  the recommendation. Its result could help, in the sense given above. Its `saving` is the fall in
  advice's estimate, less the fee, and is over 0. The largest is first. Which 50 orders are weighed,
  that each of those that would pay is listed, and the order of ties, are only tested.

**Proved of every route,** taking the store's word for how its tables work:
- No hole, drilled meter or job is removed, and a job keeps its rig, prices and chance. Once a hole
  has been claimed, its meters and position never change. A rush order is never changed or removed,
  so no result is paid for twice. These are also checked on every change.
- A change to a hole's condition marks all of its jobs so far, and no later one. No mark is ever
  removed, and nothing else makes one. This is also checked on every change.
- A board is loaded and saved with just its campaign's holes, rigs and results, and saving it changes
  none of another campaign's.
- A campaign's rows can be opened only for someone who is part of it, or by the store's own checks.

**Proved of what a crew sees** (mostly in src/privacy.stet):
- A hole shows a crew no other rig's prices, and no sign of a rush. What it's shown depends only on
  the hole's status, stranding, meters, position, depth, rig and time of finishing, on each job's rig,
  time and meters, and on the prices of its own rig's jobs.
- A hole's status and its stranding tell nothing of a grade or a cutoff, beyond whether a hole hit.
  For stranding, the proof again assumes that a condition names only earlier holes.
- A crew can look up only its own rig, and what it's shown doesn't depend on another rig's prices.
- A crew is shown a campaign's terms without `rush`.

These proofs say nothing of advice, or of how long a reply takes. A crew can tell from its advice when
a result is due, and so that it was rushed.

**Checked on every change to the stored data,** whichever route makes it, and not proved for routes:
- A new claim isn't for a canceled or stranded hole or over the allowance, and no rig is on two holes.
- A claimed hole keeps its condition unless it's stranded, and a hole stays withdrawn or finished.
- A result is for a finished hole, has that hole's cutoff, fixes it, and is never removed.
- A hole whose result is marked as lost is finished, and has no grade.
- A new rush order leaves all fees together within the budget.
- Terms, people, prices, plans, jobs, results, their loss, dates and rushes are changed only by their
  roles.

**Only tested:**
- That each route passes on what it was sent and asks for the right role, and what happens under
  races, crashes and disk faults.
- Chances, and all of the costs in advice, including which waits are offered and what a failed one
  adds. Random campaigns are compared with a model that plays out every outcome, also with less room
  than 10 results, to see that no chance is overstated, and that one that's called exact is. Another
  plain model runs random changes to a board, and checks the order of the manager's report and which
  of its gambles are still drilling.
- When a report finishes a hole, the other lists in a result's reply, and the order of each list. The
  plain model checks those too.
- That advice and the other replies hide grades, cutoffs and other rigs' prices from a crew. Random
  boards that differ only in those get the same advice. In one scene, two servers that differ in
  those and in their rush prices, budgets and fees send a crew the same bytes on every route. Odds,
  conditions and due dates aren't hidden from advice (see NOTES.md).
- Size and speed: test/run.stet runs four boards of 1,000 holes through the built server, one of
  them a single stranded line. It requires advice, lists, claims, dates, rushes and a result that
  strands the line within two seconds each, and suggestions within ten. slow/rushes.stet times
  suggestions on a board with the slowest conditions, which takes about 3 s. slow/jobs.stet times the
  list of a board with 20 jobs in every hole, which takes under 0.1 s. Those two need an optimized
  build, so `stet test` doesn't run them.
