type Result = missing | hit | miss

fn results(a: Result, b: Result) -> Assays {
  var assays = Assays()
  for (hole, outcome) in [("A", a), ("B", b)] {
    grade: Grade = match outcome {
      :missing => continue
      :hit => 1.5  // A grade that equals the cutoff is enough.
      :miss => 1.4999
    }

    assays[hole] = Assay { grade, cutoff: 1.5, arrived_at: Moment.epoch() }
  }

  assays
}

const either: List<Case> = [Case { hits: ["A"] }, Case { hits: ["B"] }]
const both: List<Case> = [Case { hits: ["A", "B"] }]
const fallback: List<Case> = [Case { misses: ["A"] }]

expect verdict([], results(:missing, :missing)) == :met

expect verdict(either, results(:missing, :missing)) == :unknown
expect verdict(either, results(:miss, :missing)) == :unknown
expect verdict(either, results(:missing, :hit)) == :met
expect verdict(either, results(:miss, :miss)) == :failed

expect verdict(both, results(:hit, :missing)) == :unknown
expect verdict(both, results(:missing, :miss)) == :failed
expect verdict(both, results(:hit, :hit)) == :met

// A missing result isn't a miss, so it doesn't start the hole that's planned for a miss.
expect verdict(fallback, results(:missing, :missing)) == :unknown
expect verdict(fallback, results(:miss, :missing)) == :met
expect verdict(fallback, results(:hit, :missing)) == :failed

test "a condition waits only for results that can still matter" {
  expect awaited_holes(either, results(:missing, :missing)) == ["A", "B"]
  expect awaited_holes(either, results(:miss, :missing)) == ["B"]
  expect awaited_holes(either, results(:hit, :missing)).is_empty()

  cases = [Case { hits: ["A", "B"] }, Case { hits: ["C"] }]
  expect awaited_holes(cases, results(:miss, :missing)) == ["C"]
}

test "a case that's empty or contradicts itself can't be read" {
  expect json.try_decode<Condition>(`[{"hits":["A"],"misses":["B"]}]`) is not none
  expect json.try_decode<Condition>(`[{"hits":["A"],"misses":["A"]}]`) is none
  expect json.try_decode<Condition>(`[{}]`) is none
}

test "a condition names at most 10 holes" {
  cases = List.filled_by(11, i => Case { hits: ["H{i}"] })
  expect json.try_decode<Condition>(json.encode(cases[..10])) is not none
  expect json.try_decode<Condition>(json.encode(cases)) is none
}
