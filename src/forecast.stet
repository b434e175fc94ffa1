// How an undecided hole is likely to be settled, and when. Each missing result is taken at the
// geologist's odds, independently of the others, in the outcomes where its hole is drilled. These
// are estimates, and never decide a status.
import bitset { BitSet }
import ./board { Board, Stranding, status_of }
import ./condition { Verdict, max_cases }
import ./hole { Hole, time_to_result }
import ./units { Percentage }

// The work doubles with each missing result that's weighed. There's room for all that one condition
// can name.
const max_results = 10

// One way that things could turn out. `verdict` is :unknown if the results that are coming would
// leave the hole stranded.
pub data Ending {
  chance: F64 = 1,
  verdict: Verdict = :unknown,
  days: F64 = 0,          // Until it's settled, or awaits no result that's still under way.
  is_dated: Bool = true,  // False if it takes a result that isn't under way.
}

pub data Forecast {
  endings: List<Ending>,
  is_under_way: Bool,
  is_exact: Bool,  // If not, there wasn't room for every result, and its chance is a floor.
}

// The average of `value` over the endings, each weighted by its chance.
pub fn Forecast.expected(self, value: fn(Ending) -> F64) -> F64 {
  @endings.sum(ending => ending.chance * value(ending))
}

pub fn Forecast.chance_percent(self) -> Percentage {
  confirmed = @expected(ending => if ending.verdict is :met { 1 } else { 0 })
  Percentage.from_float(100 * confirmed, :half_even) else panic("chances add up to 1")
}

fn in_days(span: Duration) -> F64 { span.float_seconds() / 86_400 }

// Until `later` days after a hole's rig would finish it, or none if it has no rig. There's just one
// rounding, so that two events that are due together compare as equal.
fn days_to_finish(board: Board, hole: Hole, later: Int = 0) -> F64? {
  job = try hole.job
  rig = board.rigs.get(job.rig) else panic("rigs are never removed")
  speed = rig.meters_per_day.units
  F64((hole.plan.meters - hole.depth).units + later * speed) / F64(speed)
}

// Returns none if the hole is neither at the laboratory nor being drilled.
fn days_to_result(board: Board, source: Hole, now: Moment) -> F64? {
  lab_days = board.terms.lab_days
  due_at = source.result_due(lab_days) else return days_to_finish(board, source, later: lab_days)
  in_days(time_to_result(due_at, now))
}

// Whether a hole gives a result only in the outcomes where it's confirmed itself.
fn needs_confirming(board: Board, source: Hole) -> Bool {
  source.finished_at is none
    and source.job is none
    and status_of(source, board.assays) is :undecided
}

// The holes whose results this one awaits, and could still get.
fn direct_sources(stranding: Stranding, hole: Hole) -> List<Text> {
  awaited = condition.awaited_holes(hole.plan.drill_if, stranding.board.assays)
  awaited.filter(name => not stranding.dead_ends.has(name))
}

// The results under way that could cancel a hole by the time that its rig would finish it.
fn stoppers(stranding: Stranding, hole: Hole, now: Moment) -> List<Text> {
  board = stranding.board
  finish = days_to_finish(board, hole) else return []
  in_time = direct_sources(stranding, hole).filter(name => {
    days_to_result(board, board.holes[name], now) is some(due) and due <= finish
  })

  can_cancel = condition.open_cases(hole.plan.drill_if, board.assays).all(case => {
    case.hits.any(name => in_time.has(name)) or case.misses.any(name => in_time.has(name))
  })

  if can_cancel { in_time } else { [] }
}

// A set of holes has a bit for each.
data Results { hits: u16 = 0, misses: u16 = 0 }

fn Results.plus(self, more: Results) -> Results {
  Results { hits: @hits | more.hits, misses: @misses | more.misses }
}

// What each of a hole's open cases still needs, side by side so that they can all be judged at
// once.
data Needs {
  hits: [u16; max_cases] = [0; max_cases],
  misses: [u16; max_cases] = [0; max_cases],
  unused: [u16; max_cases] = [1; max_cases],  // It's 0 for each place that has a case.
}

// The missing results that aren't listed share one more bit, which is never known.
fn bit_of<T: Equal>(hole: T, listed: [T]) -> u16 { 1 << (listed.find(hole) else listed.size) }

fn bits_of(names: [Text], listed: [Text], board: Board) -> u16 {
  var bits: u16 = 0
  for name in names {
    if not board.assays.has(name) { bits |= bit_of(name, listed) }
  }

  bits
}

fn needs_of(board: Board, hole: Hole, listed: [Text]) -> Needs {
  var needs = Needs {}
  for at, case in condition.open_cases(hole.plan.drill_if, board.assays) {
    needs.hits[at] = bits_of(case.hits, listed, board)
    needs.misses[at] = bits_of(case.misses, listed, board)
    needs.unused[at] = 0
  }

  needs
}

// What forecasts need to know of one hole. Other holes go by their numbers.
data Lead {
  odds: F64,
  days: F64?,
  direct: List<Int>,
  needs: Needs,  // It has a bit for each of `direct`.
  needs_confirming: Bool,
  behind: List<Int>,  // The holes whose results decide whether this one gives its own.
}

fn Lead.new(stranding: Stranding, hole: Hole, now: Moment) -> Lead {
  board = stranding.board
  direct = direct_sources(stranding, hole)
  is_to_confirm = needs_confirming(board, hole)
  behind = if is_to_confirm { copy direct } else { stoppers(stranding, hole, now) }
  Lead {
    odds: F64(hole.plan.odds_percent) / 100,
    days: days_to_result(board, hole, now),
    direct: direct.map(name => board.holes[name].number),
    needs: needs_of(board, hole, direct),
    needs_confirming: is_to_confirm,
    behind: behind.map(name => board.holes[name].number),
  }
}

// Its needs, with a bit for each of the weighed holes instead.
fn Lead.needs_among(self, weighed: [Int]) -> Needs {
  var needs = Needs { unused: @needs.unused }
  for at in 0..=@direct.size {
    from: u16 = 1 << at
    to: u16 = if at < @direct.size { bit_of(@direct[at], weighed) } else { 1 << weighed.size }
    for case in 0..max_cases {
      needs.hits[case] |= if (@needs.hits[case] & from) != 0 { to } else { 0 }
      needs.misses[case] |= if (@needs.misses[case] & from) != 0 { to } else { 0 }
    }
  }

  needs
}

// A board's holes at one time, in order of planning. Many forecasts rest on the same holes, so work
// it out once for them all.
pub type Survey { leads: List<Lead> }

pub fn Survey.new(stranding: Stranding, now: Moment) -> Survey {
  board = stranding.board
  names = board.holes.keys().sorted_by(name => board.holes[name].number)
  Survey { leads: names.map(name => Lead(stranding, board.holes[name], now)) }
}

// For each hole, all those that are behind it, however far back, and whether or not there's room to
// weigh them.
pub fn Survey.results_rested_on(self) -> List<BitSet> {
  var rests_on = List<BitSet>()
  for lead in @leads {
    var results = BitSet.new()
    for number in lead.behind {
      results.add(number)
      results.add_all(rests_on[number])
    }

    rests_on.push(results)
  }

  rests_on
}

// Adds the holes that the direct sources rest on, nearest first, while there's room.
fn sources_to_weigh(direct: [Int], lead_of: fn(Int) -> Lead, limit: Int) -> List<Int> {
  var numbers = copy direct, at = 0
  while at < numbers.size < limit {
    source = lead_of(numbers[at])
    at += 1
    for number in source.behind {
      if numbers.size < limit { numbers.push_unique(number) }
    }
  }

  numbers
}

// The results of an outcome so far. A hole is only confirmed by those that are `known`, and a rig
// is only sure to finish if none that are `possible` would stop it. So a result that there's no
// room to weigh can only lower a chance. If there's room for all, the two say the same.
data Findings { known: Results, possible: Results }

// When a source gives a result. The needs are of all the missing results, or of just its stoppers.
type Proviso = sure | if_confirmed(Needs) | unless_stopped(Needs)

data Source {
  bit: u16,
  number: Int,
  odds: F64,
  days: F64?,  // Only a source that's under way has a date.
  proviso: Proviso,
}

fn Lead.proviso(self, weighed: [Int]) -> Proviso {
  if @needs_confirming { return :if_confirmed(@needs_among(weighed)) }
  if @behind.is_empty() { return :sure }

  var in_time: u16 = 0
  for number in @behind { in_time |= bit_of(number, weighed) }
  var needs = @needs_among(weighed)
  for case in 0..max_cases {
    needs.hits[case] &= in_time
    needs.misses[case] &= in_time
  }

  :unless_stopped(needs)
}

fn Needs.is_open(self, case: Int, known: Results) -> Bool {
  (@unused[case] | (@hits[case] & known.misses) | (@misses[case] & known.hits)) == 0
}

// This is the hot loop of advice, and it has no branches so that it can be vectorized.
fn judge(needs: Needs, known: Results) -> Verdict {
  var open: u16 = 0, met: u16 = 0
  for case in 0..max_cases {
    lacking = (needs.hits[case] & ~known.hits) | (needs.misses[case] & ~known.misses)
    open |= u16(needs.is_open(case, known))
    met |= u16(needs.is_open(case, known) & (lacking == 0))
  }

  if met != 0 { :met } else if open != 0 { :unknown } else { :failed }
}

// Whether the results so far deny a source its own.
fn Source.is_dropped(self, results: Results) -> Bool {
  match @proviso {
    :sure => false
    :if_confirmed(needs) => judge(needs, results) is not :met
    :unless_stopped(needs) => judge(needs, results) is :failed
  }
}

// Whether a case that isn't ruled out names one of these sources that's still under way.
fn is_waiting(needs: Needs, sources: [Source], known: Results) -> Bool {
  var awaited: u16 = 0
  for case in 0..max_cases {
    named = needs.hits[case] | needs.misses[case]
    awaited |= if needs.is_open(case, known) { named } else { 0 }
  }

  sources.any(source => {
    source.days is not none and (source.bit & awaited) != 0 and not source.is_dropped(known)
  })
}

// Follows a hit and a miss of each source in turn, until the condition is settled.
fn add_endings(
  edit endings: List<Ending>,
  needs: Needs,
  sources: [Source],
  findings: Findings,
  so_far: Ending,
) {
  claim terminates

  Findings { known, possible } = findings
  verdict = judge(needs, known)
  if verdict is not :unknown or sources.is_empty() {
    return endings.push(Ending { ..so_far, verdict })
  }

  // A hole that's left undrilled or unfinished neither hits nor misses.
  source = sources[0]
  if source.is_dropped(known) {
    // allow(deep-input): each level takes one source, and there are at most 10.
    return add_endings(edit endings, needs, sources[1..], findings, so_far)
  }

  is_in_doubt = source.proviso is :unless_stopped(_) and source.is_dropped(possible)
  Source { bit, odds, days, .. } = source
  waited = if days is some(due) and is_waiting(needs, sources, known) { due } else { so_far.days }
  for (chance, result) in [(odds, Results { hits: bit }), (1 - odds, Results { misses: bit })] {
    next = Findings {
      known: if is_in_doubt { known } else { known.plus(result) },
      possible: possible.plus(result),
    }

    // allow(deep-input): each level takes one source, and there are at most 10.
    add_endings(edit endings, needs, sources[1..], next, Ending {
      chance: so_far.chance * chance,
      days: waited,
      is_dated: days is not none,
    })
  }
}

fn weigh(own: Lead, lead_of: fn(Int) -> Lead, limit: Int) -> Forecast {
  weighed = sources_to_weigh(own.direct, lead_of, limit)
  var sources = List<Source>(), is_exact = true
  for at, number in weighed {
    lead = lead_of(number)
    if lead.behind.any(other => not weighed.has(other)) { is_exact = false }
    proviso = lead.proviso(weighed)
    sources.push(Source { bit: 1 << at, number, odds: lead.odds, days: lead.days, proviso })
  }

  // Each source comes after those that its proviso rests on. Its stoppers are due before it is, and
  // one that needs confirming has no date and only names earlier holes.
  sources.sort_by(source => (source.days else F64.infinity(), source.number))

  needs = own.needs_among(weighed)
  unweighed: u16 = 1 << weighed.size
  start = Findings { known: Results {}, possible: Results { hits: unweighed, misses: unweighed } }
  var endings = List<Ending>()
  add_endings(edit endings, needs, sources, start, Ending {})
  Forecast { endings, is_under_way: is_waiting(needs, sources, start.known), is_exact }
}

// Tests lower `limit`, so that small boards go over it.
pub fn Survey.forecast(self, hole: Hole, limit: Int = max_results) -> Forecast {
  require not hole.plan.drill_if.is_empty(), limit <= max_results

  weigh(@leads[hole.number], number => @leads[number], limit)
}

// For just one hole, this is quicker than surveying the whole board.
pub fn forecast(stranding: Stranding, hole: Hole, now: Moment) -> Forecast {
  require not hole.plan.drill_if.is_empty()

  board = stranding.board
  names = Map.of_pairs(board.holes.map((name, other) => (other.number, copy name)))
  own = Lead(stranding, hole, now)
  weigh(own, number => Lead(stranding, board.holes[names[number]], now), max_results)
}
