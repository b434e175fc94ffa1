// How an undecided hole is likely to be settled, and when. Each missing result is taken at the
// geologist's odds, independently of the others, in the outcomes where its hole is drilled. These
// are estimates, and never decide a status.
import ./board { Board, status_of }
import ./condition { DeadEnds, Verdict }
import ./hole { Hole }
import ./units { Name, Percentage }

// The work doubles with each missing result that's weighed. There's room for all that one condition
// can name.
const max_results = 10

// One way that things could turn out. `verdict` is :unknown if the results that are coming would
// leave the hole stranded.
pub data Ending {
  chance: F64 = 1,
  verdict: Verdict = :unknown,
  days: F64 = 0,          // Until it's settled, or awaits no result that's still under way.
  is_dated: Bool = true,  // False if it takes a result that isn't under way.
}

pub data Forecast { endings: List<Ending>, is_under_way: Bool }

// The average of `value` over the endings, each weighted by its chance.
pub fn Forecast.expected(self, value: fn(Ending) -> F64) -> F64 {
  @endings.sum(ending => ending.chance * value(ending))
}

pub fn Forecast.chance_percent(self) -> Percentage {
  confirmed = @expected(ending => if ending.verdict is :met { 1 } else { 0 })
  Percentage.from_float(100 * confirmed, :half_even) else panic("chances add up to 1")
}

fn in_days(span: Duration) -> F64 { span.float_seconds() / 86_400 }

// Returns none if the hole is neither at the laboratory nor being drilled.
fn days_to_result(board: Board, source: Hole, now: Moment) -> F64? {
  lab_days = F64(board.terms.lab_days)
  if source.finished_at is some(finished) {
    left = lab_days - in_days(now - finished)

    // If an overdue result were always expected today, waiting for it would look free forever. So
    // it's expected to take as long again as it's late, and at least a day.
    return if left > 0 { left } else { max(-left, 1) }
  }

  job = try source.job
  rig = board.rigs.get(job.rig) else panic("rigs are never removed")
  F64(source.plan.meters - source.depth) / F64(rig.meters_per_day) + lab_days
}

// Whether a hole gives a result only in the outcomes where it's confirmed itself.
fn needs_confirming(board: Board, source: Hole) -> Bool {
  source.finished_at is none
    and source.job is none
    and status_of(source, board.assays) is :undecided
}

// The holes whose results this one awaits, and could still get.
fn direct_sources(board: Board, dead_ends: DeadEnds, hole: Hole) -> List<Text> {
  condition.awaited_holes(hole.plan.drill_if, board.assays).filter(name => not dead_ends.has(name))
}

// Adds the holes that the direct sources rest on, nearest first. One that there's no room for is
// taken never to give a result. That can't confirm anything, so it can only lower a chance.
fn sources_to_weigh(board: Board, dead_ends: DeadEnds, direct: [Text]) -> List<Text> {
  var names = copy direct, at = 0
  while at < names.size < max_results {
    source = board.holes[names[at]]
    at += 1
    if not needs_confirming(board, source) { continue }
    for name in direct_sources(board, dead_ends, source) {
      if names.size < max_results { names.push_unique(name) }
    }
  }

  names
}

// A set of weighed holes has a bit for each.
data Results { hits: u32 = 0, misses: u32 = 0 }

data Source {
  bit: u32,
  number: Int,
  odds: F64,
  days: F64?,             // Only a direct source that's under way has a date.
  needs: List<Results>?,  // If it needs confirming, the cases that would do that.
}

// The missing results that aren't weighed share one more bit, which no outcome sets.
fn bits_of(names: [Name], weighed: [Text], board: Board) -> u32 {
  var bits: u32 = 0
  for name in names {
    if not board.assays.has(name) { bits |= 1 << (weighed.find(name) else weighed.size) }
  }

  bits
}

// What each of a hole's open cases still needs.
fn needs_of(board: Board, hole: Hole, weighed: [Text]) -> List<Results> {
  condition.open_cases(hole.plan.drill_if, board.assays).map(case => {
    Results {
      hits: bits_of(case.hits, weighed, board),
      misses: bits_of(case.misses, weighed, board),
    }
  })
}

fn is_ruled_out(need: Results, known: Results) -> Bool {
  (need.hits & known.misses) != 0 or (need.misses & known.hits) != 0
}

fn judge(needs: [Results], known: Results) -> Verdict {
  var verdict = Verdict.failed
  for need in needs {
    if is_ruled_out(need, known) { continue }
    if (need.hits & ~known.hits) == 0 and (need.misses & ~known.misses) == 0 { return :met }
    verdict = :unknown
  }

  verdict
}

// Whether a case that isn't ruled out names one of these sources that's under way.
fn is_waiting(needs: [Results], sources: [Source], known: Results) -> Bool {
  var awaited: u32 = 0
  for need in needs {
    if not is_ruled_out(need, known) { awaited |= need.hits | need.misses }
  }

  sources.any(source => source.days is not none and (source.bit & awaited) != 0)
}

// Follows a hit and a miss of each source in turn, until the condition is settled.
fn add_endings(
  edit endings: List<Ending>,
  needs: [Results],
  sources: [Source],
  known: Results,
  so_far: Ending,
) {
  claim terminates

  verdict = judge(needs, known)
  if verdict is not :unknown or sources.is_empty() {
    return endings.push(Ending { ..so_far, verdict })
  }

  // A hole that's left undrilled neither hits nor misses.
  if sources[0].needs is some(its_needs) and judge(its_needs, known) is not :met {
    // allow(deep-input): each level takes one source, and there are at most 10.
    return add_endings(edit endings, needs, sources[1..], known, so_far)
  }

  Source { bit, odds, days, .. } = sources[0]
  waited = if days is some(due) and is_waiting(needs, sources, known) { due } else { so_far.days }
  next = Ending { ..so_far, days: waited, is_dated: days is not none }
  hit = (odds, Results { ..known, hits: known.hits | bit })
  miss = (1 - odds, Results { ..known, misses: known.misses | bit })
  for (chance, results) in [hit, miss] {
    // allow(deep-input): each level takes one source, and there are at most 10.
    add_endings(edit endings, needs, sources[1..], results, Ending {
      ..next,
      chance: next.chance * chance,
    })
  }
}

pub fn forecast(board: Board, dead_ends: DeadEnds, hole: Hole, now: Moment) -> Forecast {
  require not hole.plan.drill_if.is_empty()

  direct = direct_sources(board, dead_ends, hole)
  weighed = sources_to_weigh(board, dead_ends, direct)
  var sources = List<Source>()
  for at, name in weighed {
    source = board.holes.get(name) else panic("a condition only names planned holes")
    sources.push(Source {
      bit: 1 << at,
      number: source.number,
      odds: F64(source.plan.odds_percent) / 100,
      // An indirect result can't confirm or cancel the hole, so no rig waits or stops for it.
      days: if direct.has(name) { days_to_result(board, source, now) } else { none },
      needs: if needs_confirming(board, source) { needs_of(board, source, weighed) } else { none },
    })
  }

  // A source that needs confirming has no date, so it comes after every hole that it names.
  sources.sort_by(source => (source.days else F64.infinity(), source.number))

  var endings = List<Ending>()
  add_endings(edit endings, needs_of(board, hole, weighed), sources, Results {}, Ending {})
  Forecast { endings, is_under_way: sources.any(source => source.days is not none) }
}
