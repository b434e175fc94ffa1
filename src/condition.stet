// When a hole should be drilled, and what the results so far say about that.
import json { Json }
import ./units { Grade, Name }

// A hole's result from the laboratory. It's a hit if it found enough metal, and otherwise a miss.
pub data Assay { grade: Grade, cutoff: Grade, arrived_at: Moment }

pub fn Assay.is_hit(self) -> Bool { @grade >= @cutoff }

// The results that have arrived, by the name of their hole.
pub type Assays = Map<Text, Assay>

// Weighing the odds tries every way that the results could fall, which doubles with each hole.
const max_named_holes = 10
pub const max_cases = 16

pub type Holes = List<Name> where it.size <= max_named_holes, "can name at most 10 holes"

// One way to meet a condition: all of these holes hit, and all of those miss.
pub data Case is Json { hits: Holes = [], misses: Holes = [] }
  where not (hits.is_empty() and misses.is_empty()) and hits.all(hole => not misses.has(hole)),
    "must name a hole, and can't ask one both to hit and to miss"

// A condition is met if any of its cases is, or if it has none. With this shape, and no case that
// contradicts itself, a false condition can be recognized one case at a time.
pub type Condition = List<Case>
  where it.size <= max_cases and named_holes(it).size <= max_named_holes,
    "can have at most 16 cases, which name at most 10 holes between them"

spec fn lists(holes: [Name], name: Str) -> Bool {
  any hole in holes { hole == name }
}

pub spec fn Case.names(self, name: Str) -> Bool { lists(@hits, name) or lists(@misses, name) }

pub fn named_holes(cases: [Case]) -> List<Text> {
  claim every name: Text {
    result.has(name) == any case in cases { case.names(name) }
  }

  // To stet, an index on these loops would change how a stored Condition is tested. So the proof
  // keeps its own counts.
  var names = List<Text>()
  for case in cases {
    spec before = names
    spec var hits = 0
    for hole in case.hits {
      invariant every name: Text {
        names.has(name) == (before.has(name) or lists(case.hits[..hits], name))
      }

      names.push_unique(hole)
      spec hits += 1
    }

    spec with_hits = names
    spec var misses = 0
    for hole in case.misses {
      invariant every name: Text {
        names.has(name) == (with_hits.has(name) or lists(case.misses[..misses], name))
      }

      names.push_unique(hole)
      spec misses += 1
    }
  }

  names
}

pub type Verdict = met | unknown | failed

fn is_known_hit(assays: Assays, hole: Str) -> Bool { assays.get(hole) is some(it) and it.is_hit() }

fn is_known_miss(assays: Assays, hole: Str) -> Bool {
  assays.get(hole) is some(it) and not it.is_hit()
}

fn Case.is_met(self, assays: Assays) -> Bool {
  @hits.all(hole => is_known_hit(assays, hole)) and @misses.all(hole => is_known_miss(assays, hole))
}

fn Case.is_ruled_out(self, assays: Assays) -> Bool {
  @hits.any(hole => is_known_miss(assays, hole)) or @misses.any(hole => is_known_hit(assays, hole))
}

// Whether the condition is true once every result is in, if those still missing are hits for the
// holes in `lucky` and misses for the rest.
pub spec fn comes_true(cases: [Case], assays: Assays, lucky: [Text]) -> Bool {
  cases.size == 0 or any case in cases {
    (every hole in case.hits { ends_as_hit(hole, assays, lucky) })
      and every hole in case.misses { not ends_as_hit(hole, assays, lucky) }
  }
}

spec fn ends_as_hit(hole: Str, assays: Assays, lucky: [Text]) -> Bool {
  if assays.get(hole) is some(assay) { assay.grade >= assay.cutoff } else { lucky.has(hole) }
}

pub fn verdict(cases: [Case], assays: Assays) -> Verdict {
  // A condition has failed exactly when no luck with the missing results could make it true.
  claim (result is :failed) == every lucky: [Text] { not comes_true(cases, assays, lucky) }

  // It's met only if no missing result could make it false.
  claim if result is :met {
    every lucky: [Text] { comes_true(cases, assays, lucky) }
  }

  // It's unknown only while a result that it names is missing.
  claim if result is :unknown {
    any case in cases {
      any hole in case.hits + case.misses { not assays.has(hole) }
    }
  }

  if cases.is_empty() or cases.any(case => case.is_met(assays)) { return :met }
  open = cases.first_where(case => not case.is_ruled_out(assays)) else return :failed
  prove comes_true(cases, assays, open.hits)
  :unknown
}

// The cases that the results so far haven't ruled out.
pub fn open_cases(cases: [Case], assays: Assays) -> List<Case> {
  cases.filter(case => not case.is_ruled_out(assays))
}

// The names of the holes whose missing results aren't coming.
pub type DeadEnds = Set<Text>

// Whether a case could still be met.
pub fn Case.is_reachable(self, assays: Assays, dead_ends: DeadEnds) -> Bool {
  not @is_ruled_out(assays)
    and not @hits.any(hole => dead_ends.has(hole))
    and not @misses.any(hole => dead_ends.has(hole))
}

// The holes whose missing results could still settle the condition.
pub fn awaited_holes(cases: [Case], assays: Assays) -> List<Text> {
  claim every name: Text {
    result.has(name)
      == (verdict(cases, assays) is :unknown
        and not assays.has(name)
        and any case in cases { not case.is_ruled_out(assays) and case.names(name) })
  }

  if verdict(cases, assays) is not :unknown { return [] }
  named_holes(open_cases(cases, assays)).filter(hole => not assays.has(hole))
}

// Further results never undo a condition that's met or has failed.
pub proof fn stays_settled(cases: [Case], earlier: Assays, later: Assays) {
  require every hole: Text {
    not earlier.has(hole) or later.get(hole) == earlier.get(hole)
  }

  claim verdict(cases, earlier) is :unknown or verdict(cases, later) == verdict(cases, earlier)

  prove every case in cases {
    (not case.is_met(earlier) or case.is_met(later))
      and (not case.is_ruled_out(earlier) or case.is_ruled_out(later))
      and not (case.is_met(later) and case.is_ruled_out(later))
  }
}

pub spec fn has_hit(assays: Assays, name: Str) -> Bool? {
  if assays.get(name) is some(assay) { some(assay.grade >= assay.cutoff) } else { none }
}

// A verdict depends on which holes hit or missed, and not on by how much.
pub proof fn ignores_grades(cases: [Case], a: Assays, b: Assays) {
  require every hole: Text { has_hit(a, hole) == has_hit(b, hole) }

  claim verdict(cases, a) == verdict(cases, b)

  prove every case in cases {
    case.is_met(a) == case.is_met(b) and case.is_ruled_out(a) == case.is_ruled_out(b)
  }
}
