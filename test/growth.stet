// Checks that the memory and time of an analysis and its summary stay in proportion to the traces,
// whatever their shape.

import random
import tasks
import unchecked { Settings, Step, Trace }
import ./steps { update }

// Each needs a few hundred bytes a step, and a few seconds for the largest of these.
const bytes_per_step = 1000
const time_limit = 40s

fn store(at: Size) -> Step {
  Step { statement: "store", reads: ["x"], writes: ["items[{at}]"] }
}

// Each of 50 tests starts up in 10,000 statements, and then fills a list with 5,000 results.
fn filled_lists() -> List<Trace> {
  steps = List.filled_by(10_000, at => update("s{at}", "x")) + List.filled_by(5000, at => store(at))
  List.filled_by(50, index => Trace { name: "test {index}", steps })
}

// A value is stored after each of 50,000 statements, so no two leftovers cover the same ones.
fn snapshots() -> List<Trace> {
  steps = List.filled_by(100_000, at => if at % 2 == 0 { update("s{at}", "x") } else { store(at) })
  [Trace { name: "snapshots", steps }]
}

fn separate_values() -> List<Trace> {
  [Trace { name: "separate", steps: List.filled_by(1_000_000, at => update("s{at}", "v{at}")) }]
}

// Draws 100,000 steps, in one test or many. Some carry on one of a few long histories, and the
// others leave a value of their own. The seed decides how many there are of each thing.
fn random_shape(seed: u64) -> List<Trace> {
  var rng = random.new(seed), traces = List<Trace>()
  tests = 1 << rng.below(4)
  statements = 1 << (10 + rng.below(10))
  histories = 1 << rng.below(8)
  leftover_odds = 2 + rng.below(3)
  for index in 0..tests {
    steps = List.filled_by(100_000 / tests, at => {
      history = "h{rng.below(histories)}"
      Step {
        statement: "s{rng.below(statements)}",
        reads: [history] + List.filled_by(rng.below(2), _ => "h{rng.below(histories)}"),
        writes: [if rng.below(leftover_odds) == 0 { "v{at}" } else { history }],
        branch: if at > 0 and rng.below(100) == 0 { rng.below(at) } else { none },
      }
    })

    traces.push(Trace { name: "test {index}", steps })
  }

  traces
}

// 20,000 statements all lead to one location, whose name takes a megabyte.
fn long_name() -> List<Trace> {
  last = Step { statement: "store", reads: ["x"], writes: ["n".repeat(1_000_000)] }
  [Trace { name: "long name", steps: List.filled_by(20_000, at => update("s{at}", "x")) + [last] }]
}

fn fits(name: Str, traces: List<Trace>, settings: Settings = Settings {}) -> Bool {
  memory = bytes_per_step * traces.sum(trace => trace.steps.size)
  report = unchecked.analyze(traces, settings)
  is_within("{name}, analysis", memory, () => unchecked.analyze(traces, settings).unchecked.size)
    and is_within("{name}, summary", memory, () => report.summary().size)
}

fn is_within(name: Str, memory: Int, work: fn() -> Int fails unchecked.BadBranch) -> Bool {
  start = Clock.monotonic()
  limits = tasks.Limits { cpu: :total(time_limit), memory }
  _ = tasks.isolated(limits: limits, () => work()) catch stop {
    Console.print("{name}: STOPPED, {stop}")
    return false
  }

  Console.print("{name}: ok in {Clock.monotonic() - start}")
  true
}

fn main() -> u8 {
  settings = Settings { hidden: ["v*1", "v*2", "h0"], excused: ["s*3"] }
  var results: List<Bool> = [
    fits("filled lists", filled_lists()),
    fits("snapshots", snapshots()),
    fits("separate values", separate_values()),
    fits("a long name", long_name(), settings),
  ]

  for seed in 0..12 { results.push(fits("shape {seed}", random_shape(u64(seed)))) }
  for seed in 0..6 {
    results.push(fits("shape {seed} with settings", random_shape(u64(seed)), settings))
  }

  for seed in 0..3 {
    traces = random_shape(u64(seed)).map(trace => Trace { ..trace, is_quarantined: true })
    results.push(fits("shape {seed} in quarantine", traces))
  }

  if results.has(false) { 1 } else { 0 }
}
