// How an undecided hole is likely to be settled, and when. Each missing result is taken at the
// geologist's odds, independently of the others, in the outcomes where its hole is drilled. These
// are estimates, and never decide a status.
import bitset { BitSet }
import ./board { Board, status_of }
import ./condition { DeadEnds, Verdict }
import ./hole { Hole, time_to_result }
import ./units { Percentage }

// The work doubles with each missing result that's weighed. There's room for all that one condition
// can name.
const max_results = 10

// One way that things could turn out. `verdict` is :unknown if the results that are coming would
// leave the hole stranded.
pub data Ending {
  chance: F64 = 1,
  verdict: Verdict = :unknown,
  days: F64 = 0,          // Until it's settled, or awaits no result that's still under way.
  is_dated: Bool = true,  // False if it takes a result that isn't under way.
}

pub data Forecast { endings: List<Ending>, is_under_way: Bool }

// The average of `value` over the endings, each weighted by its chance.
pub fn Forecast.expected(self, value: fn(Ending) -> F64) -> F64 {
  @endings.sum(ending => ending.chance * value(ending))
}

pub fn Forecast.chance_percent(self) -> Percentage {
  confirmed = @expected(ending => if ending.verdict is :met { 1 } else { 0 })
  Percentage.from_float(100 * confirmed, :half_even) else panic("chances add up to 1")
}

fn in_days(span: Duration) -> F64 { span.float_seconds() / 86_400 }

// Until `later` days after a hole's rig would finish it, or none if it has no rig. There's just one
// rounding, so that two events that are due together compare as equal.
fn days_to_finish(board: Board, hole: Hole, later: Int = 0) -> F64? {
  job = try hole.job
  rig = board.rigs.get(job.rig) else panic("rigs are never removed")
  speed = rig.meters_per_day.units
  F64((hole.plan.meters - hole.depth).units + later * speed) / F64(speed)
}

// Returns none if the hole is neither at the laboratory nor being drilled.
fn days_to_result(board: Board, source: Hole, now: Moment) -> F64? {
  lab_days = board.terms.lab_days
  due_at = source.result_due(lab_days) else return days_to_finish(board, source, later: lab_days)
  in_days(time_to_result(due_at, now))
}

// Whether a hole gives a result only in the outcomes where it's confirmed itself.
fn needs_confirming(board: Board, source: Hole) -> Bool {
  source.finished_at is none
    and source.job is none
    and status_of(source, board.assays) is :undecided
}

// The holes whose results this one awaits, and could still get.
fn direct_sources(board: Board, dead_ends: DeadEnds, hole: Hole) -> List<Text> {
  condition.awaited_holes(hole.plan.drill_if, board.assays).filter(name => not dead_ends.has(name))
}

// The results under way that could cancel a hole by the time that its rig would finish it.
fn stoppers(board: Board, dead_ends: DeadEnds, hole: Hole, now: Moment) -> List<Text> {
  finish = days_to_finish(board, hole) else return []
  in_time = direct_sources(board, dead_ends, hole).filter(name => {
    days_to_result(board, board.holes[name], now) is some(due) and due <= finish
  })

  can_cancel = condition.open_cases(hole.plan.drill_if, board.assays).all(case => {
    case.hits.any(name => in_time.has(name)) or case.misses.any(name => in_time.has(name))
  })

  if can_cancel { in_time } else { [] }
}

// The holes whose results decide whether this one gives its own.
fn sources_behind(board: Board, dead_ends: DeadEnds, hole: Hole, now: Moment) -> List<Text> {
  if needs_confirming(board, hole) {
    direct_sources(board, dead_ends, hole)
  } else {
    stoppers(board, dead_ends, hole, now)
  }
}

// For each hole, all those that are behind it, however far back, and whether or not there's room to
// weigh them. Holes go by their numbers.
pub fn results_rested_on(board: Board, dead_ends: DeadEnds, now: Moment) -> List<BitSet> {
  var rests_on = List<BitSet>()
  for name in board.holes.keys().sorted_by(name => board.holes[name].number) {
    var results = BitSet.new()
    for source in sources_behind(board, dead_ends, board.holes[name], now) {
      number = board.holes[source].number
      results.add(number)
      results.add_all(rests_on[number])
    }

    rests_on.push(results)
  }

  rests_on
}

// Adds the holes that the direct sources rest on, nearest first, while there's room.
fn sources_to_weigh(
  board: Board,
  dead_ends: DeadEnds,
  direct: [Text],
  now: Moment,
  limit: Int,
) -> List<Text> {
  var names = copy direct, at = 0
  while at < names.size < limit {
    source = board.holes[names[at]]
    at += 1
    for name in sources_behind(board, dead_ends, source, now) {
      if names.size < limit { names.push_unique(name) }
    }
  }

  names
}

// A set of weighed holes has a bit for each.
data Results { hits: u32 = 0, misses: u32 = 0 }

fn Results.plus(self, more: Results) -> Results {
  Results { hits: @hits | more.hits, misses: @misses | more.misses }
}

// The results of an outcome so far. A hole is only confirmed by those that are `known`, and a rig
// is only sure to finish if none that are `possible` would stop it. So a result that there's no
// room to weigh can only lower a chance. If there's room for all, the two say the same.
data Outcome { known: Results, possible: Results }

// When a source gives a result. The lists have what each of its open cases needs, of all the
// missing results or of just its stoppers.
type Proviso = sure | if_confirmed(List<Results>) | unless_stopped(List<Results>)

data Source {
  bit: u32,
  number: Int,
  odds: F64,
  days: F64?,  // Only a source that's under way has a date.
  proviso: Proviso,
}

// The missing results that aren't weighed share one more bit, which is never known.
fn bits_of(names: [Text], weighed: [Text], board: Board) -> u32 {
  var bits: u32 = 0
  for name in names {
    if not board.assays.has(name) { bits |= 1 << (weighed.find(name) else weighed.size) }
  }

  bits
}

// What each of a hole's open cases still needs.
fn needs_of(board: Board, hole: Hole, weighed: [Text]) -> List<Results> {
  condition.open_cases(hole.plan.drill_if, board.assays).map(case => {
    Results {
      hits: bits_of(case.hits, weighed, board),
      misses: bits_of(case.misses, weighed, board),
    }
  })
}

fn proviso_of(
  board: Board,
  dead_ends: DeadEnds,
  source: Hole,
  weighed: [Text],
  now: Moment,
) -> Proviso {
  if needs_confirming(board, source) { return :if_confirmed(needs_of(board, source, weighed)) }
  names = stoppers(board, dead_ends, source, now)
  if names.is_empty() { return :sure }

  in_time = bits_of(names, weighed, board)
  :unless_stopped(needs_of(board, source, weighed).map(need => {
    Results { hits: need.hits & in_time, misses: need.misses & in_time }
  }))
}

fn is_ruled_out(need: Results, known: Results) -> Bool {
  (need.hits & known.misses) != 0 or (need.misses & known.hits) != 0
}

fn judge(needs: [Results], known: Results) -> Verdict {
  var verdict = Verdict.failed
  for need in needs {
    if is_ruled_out(need, known) { continue }
    if (need.hits & ~known.hits) == 0 and (need.misses & ~known.misses) == 0 { return :met }
    verdict = :unknown
  }

  verdict
}

// Whether the results so far deny a source its own.
fn Source.is_dropped(self, results: Results) -> Bool {
  match @proviso {
    :sure => false
    :if_confirmed(needs) => judge(needs, results) is not :met
    :unless_stopped(needs) => judge(needs, results) is :failed
  }
}

// Whether a case that isn't ruled out names one of these sources that's still under way.
fn is_waiting(needs: [Results], sources: [Source], known: Results) -> Bool {
  var awaited: u32 = 0
  for need in needs {
    if not is_ruled_out(need, known) { awaited |= need.hits | need.misses }
  }

  sources.any(source => {
    source.days is not none and (source.bit & awaited) != 0 and not source.is_dropped(known)
  })
}

// Follows a hit and a miss of each source in turn, until the condition is settled.
fn add_endings(
  edit endings: List<Ending>,
  needs: [Results],
  sources: [Source],
  outcome: Outcome,
  so_far: Ending,
) {
  claim terminates

  Outcome { known, possible } = outcome
  verdict = judge(needs, known)
  if verdict is not :unknown or sources.is_empty() {
    return endings.push(Ending { ..so_far, verdict })
  }

  // A hole that's left undrilled or unfinished neither hits nor misses.
  source = sources[0]
  if source.is_dropped(known) {
    // allow(deep-input): each level takes one source, and there are at most 10.
    return add_endings(edit endings, needs, sources[1..], outcome, so_far)
  }

  is_in_doubt = source.proviso is :unless_stopped(_) and source.is_dropped(possible)
  Source { bit, odds, days, .. } = source
  waited = if days is some(due) and is_waiting(needs, sources, known) { due } else { so_far.days }
  for (chance, result) in [(odds, Results { hits: bit }), (1 - odds, Results { misses: bit })] {
    next = Outcome {
      known: if is_in_doubt { known } else { known.plus(result) },
      possible: possible.plus(result),
    }

    // allow(deep-input): each level takes one source, and there are at most 10.
    add_endings(edit endings, needs, sources[1..], next, Ending {
      chance: so_far.chance * chance,
      days: waited,
      is_dated: days is not none,
    })
  }
}

// Tests lower `limit`, so that small boards go over it.
pub fn forecast(
  board: Board,
  dead_ends: DeadEnds,
  hole: Hole,
  now: Moment,
  limit: Int = max_results,
) -> Forecast {
  require not hole.plan.drill_if.is_empty(), limit <= max_results

  weighed = sources_to_weigh(board, dead_ends, direct_sources(board, dead_ends, hole), now, limit)
  var sources = List<Source>()
  for at, name in weighed {
    source = board.holes.get(name) else panic("a condition only names planned holes")
    sources.push(Source {
      bit: 1 << at,
      number: source.number,
      odds: F64(source.plan.odds_percent) / 100,
      days: days_to_result(board, source, now),
      proviso: proviso_of(board, dead_ends, source, weighed, now),
    })
  }

  // Each source comes after those that its proviso rests on. Its stoppers are due before it is, and
  // one that needs confirming has no date and only names earlier holes.
  sources.sort_by(source => (source.days else F64.infinity(), source.number))

  needs = needs_of(board, hole, weighed)
  unweighed: u32 = 1 << weighed.size
  start = Outcome { known: Results {}, possible: Results { hits: unweighed, misses: unweighed } }
  var endings = List<Ending>()
  add_endings(edit endings, needs, sources, start, Ending {})
  Forecast { endings, is_under_way: is_waiting(needs, sources, start.known) }
}
