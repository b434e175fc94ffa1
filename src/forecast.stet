// How an undecided hole is likely to be settled, and when. Each missing result is taken at the
// geologist's odds, independently of the others. These are estimates, and never decide a status.
import ./board { Board }
import ./condition { Verdict }
import ./hole { Hole }
import ./units { Name, Percentage }

// One way that things could turn out. `verdict` is :unknown if the results that are coming would
// leave the hole stranded.
pub data Ending {
  chance: F64 = 1,
  verdict: Verdict = :unknown,
  days: F64 = 0,          // Until the last result that it takes from a hole that's under way.
  is_dated: Bool = true,  // False if it also takes a result from a hole that nobody is drilling.
}

pub data Forecast { endings: List<Ending>, is_under_way: Bool }

// The average of `value` over the endings, each weighted by its chance.
pub fn Forecast.expected(self, value: fn(Ending) -> F64) -> F64 {
  @endings.sum(ending => ending.chance * value(ending))
}

pub fn Forecast.chance_percent(self) -> Percentage {
  confirmed = @expected(ending => if ending.verdict is :met { 1 } else { 0 })
  Percentage.from_float(100 * confirmed, :half_even) else panic("chances add up to 1")
}

fn in_days(span: Duration) -> F64 { span.float_seconds() / 86_400 }

// Returns none if the hole is neither at the laboratory nor being drilled.
fn days_to_result(board: Board, source: Hole, now: Moment) -> F64? {
  lab_days = F64(board.terms.lab_days)
  if source.finished_at is some(finished) {
    left = lab_days - in_days(now - finished)

    // If an overdue result were always expected today, waiting for it would look free forever. So
    // it's expected to take as long again as it's late, and at least a day.
    return if left > 0 { left } else { max(-left, 1) }
  }

  job = try source.job
  rig = board.rigs.get(job.rig) else panic("rigs are never removed")
  F64(source.plan.meters - source.depth) / F64(rig.meters_per_day) + lab_days
}

// A set of awaited holes has a bit for each.
data Source { bit: u32, odds: F64, days: F64? }
data Results { hits: u32 = 0, misses: u32 = 0 }

fn bits_of(names: [Name], awaited: [Text]) -> u32 {
  var bits: u32 = 0
  for at, name in awaited {
    if names.any(listed => listed == name) { bits |= 1 << at }
  }

  bits
}

fn judge(needs: [Results], known: Results) -> Verdict {
  var verdict = Verdict.failed
  for need in needs {
    if (need.hits & known.misses) != 0 or (need.misses & known.hits) != 0 { continue }
    if (need.hits & ~known.hits) == 0 and (need.misses & ~known.misses) == 0 { return :met }
    verdict = :unknown
  }

  verdict
}

// Follows a hit and a miss of each source in turn, until the condition is settled.
fn add_endings(
  edit endings: List<Ending>,
  needs: [Results],
  sources: [Source],
  known: Results,
  so_far: Ending,
) {
  claim terminates

  verdict = judge(needs, known)
  if verdict is not :unknown or sources.is_empty() {
    return endings.push(Ending { ..so_far, verdict })
  }

  Source { bit, odds, days } = sources[0]
  next = Ending { ..so_far, days: days else so_far.days, is_dated: days is not none }
  hit = (odds, Results { ..known, hits: known.hits | bit })
  miss = (1 - odds, Results { ..known, misses: known.misses | bit })
  for (chance, results) in [hit, miss] {
    // allow(deep-input): each level takes one source, and a condition has at most 10.
    add_endings(edit endings, needs, sources[1..], results, Ending {
      ..next,
      chance: next.chance * chance,
    })
  }
}

pub fn forecast(board: Board, hole: Hole, now: Moment) -> Forecast {
  require not hole.plan.drill_if.is_empty()

  awaited = condition.awaited_holes(hole.plan.drill_if, board.assays)
  undrilled = board.undrilled_sources(hole)
  var sources = List<Source>()
  for at, name in awaited {
    if undrilled.has(name) { continue }
    source = board.holes.get(name) else panic("a condition only names planned holes")
    sources.push(Source {
      bit: 1 << at,
      odds: F64(source.plan.odds_percent) / 100,
      days: days_to_result(board, source, now),
    })
  }

  sources.sort_by(source => source.days else F64.infinity())
  needs = condition.open_cases(hole.plan.drill_if, board.assays).map(case => {
    Results { hits: bits_of(case.hits, awaited), misses: bits_of(case.misses, awaited) }
  })

  var endings = List<Ending>()
  add_endings(edit endings, needs, sources, Results {}, Ending {})
  Forecast { endings, is_under_way: sources.any(source => source.days is not none) }
}
