// Traces backward from a test's assertions, to show which statements ran but had no bearing on
// anything that it checked.

pub module

must not panic
must terminate

part summary

import ./analysis/constants { are_constant_assertions }
import ./analysis/coverage { Coverage }
import ./analysis/dependencies
import ./analysis/influence
import ./analysis/meaning {
  are_best_in_turn, are_exhaustive, branches_point_back, fits_a_write, fits_any, fits_one_of,
  has_no_repeats, is_as_good, is_chain, is_checked, is_executed, is_first_bad_branch,
  is_in_given_order, is_in_running_order, nothing_hidden,
}
import ./analysis/patterns { Patterns }
import ./analysis/reasons { Lead, are_leads, are_leads_so_far, is_reason_of }
import ./analysis/settings as configuring
import ./analysis/suggestions as choosing
import ./analysis/trace as recording

pub type Step = recording.Step
pub type Trace = recording.Trace
pub type Run = recording.Run
pub type Settings = configuring.Settings
pub type Suggestion = choosing.Suggestion
pub type Reason = reasons.Reason
pub type ReasonKind = reasons.ReasonKind
pub type BadBranch = recording.BadBranch

pub type Report {
  pub readonly traces: List<Trace>,
  pub readonly settings: Settings,

  // Each statement of the program that ran is in one of these, in the order that they first ran.
  pub readonly checked: List<Text>,
  pub readonly unchecked: List<Text>,
  pub readonly excused: List<Text>,

  // The assertions that depend only on test constants. Each is listed once for a test, at its first
  // run, and only if all of its runs in that test were constant.
  pub readonly constant_assertions: List<Run>,

  // The hidden patterns that match no location that's written, and the excused patterns that match
  // no excused statement. Each is listed once, in the order given.
  pub readonly unused_hidden: List<Text>,
  pub readonly unused_excused: List<Text>,
  coverage: Coverage,
  excused_set: Set<Text>,
  leads: Map<Text, Lead>,
}
  claim every trace in @traces { branches_point_back(trace.steps) }
  claim @coverage.is_of(@traces, @traces.size)
  claim every statement: Text { @checked.has(statement) == @coverage.checked.has(statement) }
  claim has_no_repeats(@unchecked)
  claim are_constant_assertions(@constant_assertions, @traces, @traces.size)
  claim are_leads(@leads, @traces, @settings.hidden)
  claim every statement: Text {
    @unchecked.has(statement)
      == (@leads.has(statement)
        and not @coverage.checked.has(statement)
        and not @excused_set.has(statement))
  }

// Analyzes one test, or a whole suite. A statement is checked if any test that isn't quarantined
// checks it.
pub fn analyze(take traces: List<Trace>, take settings: Settings = Settings {}) -> Report
    fails BadBranch {
  claim never panics
  claim terminates
  claim succeeds == every trace in old traces { branches_point_back(trace.steps) }
  claim if fails BadBranch(bad) { is_first_bad_branch(bad, old traces) }
  claim if succeeds {
    result.traces == old traces and result.settings == old settings
  }

  claim if succeeds {
    every statement: Text {
      result.checked.has(statement) == is_checked(old traces, statement)
    }
  }

  // No statement is made up or lost, and none is in two lists.
  claim if succeeds {
    every statement: Text {
      if is_executed(old traces, statement) and not is_checked(old traces, statement) {
        result.excused.has(statement) == fits_any((old settings).excused, statement)
          and result.unchecked.has(statement) != result.excused.has(statement)
      } else {
        not result.unchecked.has(statement) and not result.excused.has(statement)
      }
    }
  }

  // No list has a statement twice, so their sizes count statements.
  claim if succeeds {
    has_no_repeats(result.checked)
      and has_no_repeats(result.unchecked)
      and has_no_repeats(result.excused)
  }

  claim if succeeds {
    is_in_running_order(result.checked, old traces)
      and is_in_running_order(result.unchecked, old traces)
      and is_in_running_order(result.excused, old traces)
  }

  claim if succeeds {
    are_constant_assertions(result.constant_assertions, old traces, old traces.size)
  }

  claim if succeeds {
    is_in_given_order(result.unused_hidden, (old settings).hidden) and every pattern: Text {
      result.unused_hidden.has(pattern)
        == ((old settings).hidden.has(pattern) and not fits_a_write(pattern, old traces))
    }
  }

  claim if succeeds {
    is_in_given_order(result.unused_excused, (old settings).excused) and every pattern: Text {
      result.unused_excused.has(pattern)
        == ((old settings).excused.has(pattern) and not fits_one_of(pattern, result.excused))
    }
  }

  recording.check_branches(traces)
  Findings { coverage, constant_assertions, unhidden_leads } = examine(traces)
  executed = coverage.executed.keys()
  checked = select(executed, proof_only(traces), statement => coverage.checked.has(statement))
  excuses = Patterns(settings.excused)
  excused = select(executed, proof_only(traces), statement => {
    excuses.matches(statement) and not coverage.checked.has(statement)
  })

  excused_set = Set.of(excused)
  unchecked = select(executed, proof_only(traces), statement => {
    not coverage.checked.has(statement) and not excused_set.has(statement)
  })

  unused_hidden = patterns.unused_by_writes(settings.hidden, traces)
  unused_excused = patterns.unused_by_names(settings.excused, excused)
  var leads = unhidden_leads
  reasons.apply_hidden(edit leads, traces, Patterns(settings.hidden))

  Report {
    traces,
    settings,
    checked,
    unchecked,
    excused,
    constant_assertions,
    unused_hidden,
    unused_excused,
    coverage,
    excused_set,
    leads,
  }
}

// This is a plain filter, whose claims keep `analyze`'s proof short.
fn select(
  statements: [Text],
  traces: ProofOnly<List<Trace>>,
  keep: pure fn(Text) -> Bool,
) -> List<Text> {
  proved require has_no_repeats(statements) and is_in_running_order(statements, traces)
  claim has_no_repeats(result) and is_in_running_order(result, traces)
  claim every statement: Text {
    result.has(statement) == (statements.has(statement) and keep(statement))
  }

  statements.filter(keep)
}

// The part of an analysis that never sees the settings, which is why they can't change what's
// checked, a chain or a constant assertion. The leads start here too, as if nothing were hidden, so
// that an analysis with no hidden patterns finds each trace's dependencies only once.
data Findings {
  coverage: Coverage,
  constant_assertions: List<Run>,
  unhidden_leads: Map<Text, Lead>,
}

fn examine(traces: [Trace]) -> Findings {
  proved require every trace in traces { branches_point_back(trace.steps) }
  claim result.coverage.is_of(traces, traces.size)
  claim are_constant_assertions(result.constant_assertions, traces, traces.size)
  claim are_leads(result.unhidden_leads, traces, nothing_hidden)

  var coverage = Coverage {}, constant_assertions = List<Run>(), leads = Map<Text, Lead>()
  for index, trace in traces {
    // Each finding is right for the traces so far.
    invariant coverage.is_of(traces, index)
      and are_constant_assertions(constant_assertions, traces, index)
      and are_leads_so_far(leads, traces, index, 0, nothing_hidden)

    found = dependencies.find(trace.steps)
    coverage.add(traces, index, influence.find_routes(trace.steps, found.inputs))
    constants.add_assertions(edit constant_assertions, traces, index, found.inputs)
    reasons.add_leads(edit leads, traces, index, found, hidden: Patterns([]))
  }

  Findings { coverage, constant_assertions, unhidden_leads: leads }
}

// Returns a shortest chain of steps from a run of this statement to an assertion, in which each
// step read a value from the one before, or was governed by it. It's never in a quarantined test.
// Returns none if the statement wasn't checked.
pub fn Report.chain(self, statement: Str) -> List<Run>? {
  claim never panics
  claim terminates
  claim (result is not none) == @checked.has(statement)
  claim if result is some(chain) { is_chain(chain, @traces, statement) }

  // No other chain is shorter, and none that's as short starts earlier.
  claim if result is some(chain) {
    every other: List<Run> {
      if is_chain(other, @traces, statement) { is_as_good(chain, other) }
    }
  }

  @coverage.chain(@traces, statement)
}

// Says why this statement is unchecked, or returns none for any other name. It only looks the
// answer up, so it's quick to ask about them all.
pub fn Report.reason(self, statement: Str) -> Reason? {
  claim never panics
  claim terminates
  claim (result is not none) == @unchecked.has(statement)
  claim if result is some(reason) { is_reason_of(reason, @traces, statement, @settings.hidden) }

  if @coverage.checked.has(statement) or @excused_set.has(statement) { return none }
  reasons.explain(@leads, @traces, statement, proof_only(@settings.hidden))
}

// Works out which leftover values to assert. The first covers the most unchecked statements, each
// later one covers the most of those that remain, and together they cover all that leftovers can.
// A tie goes to the earlier test, and then to the value that was written later. Hidden locations
// and quarantined tests are left out.
pub fn Report.suggestions(self) -> List<Suggestion> {
  claim never panics
  claim terminates
  claim are_best_in_turn(result, @traces, @unchecked, @settings.hidden)
  claim are_exhaustive(result, @traces, @unchecked, @settings.hidden)

  choosing.choose(@traces, @unchecked, @settings.hidden)
}

// Gives each test's name in quotes, as the summary mentions it, though with nothing escaped. If
// another test has the same name, the test's position follows, as in `"t" #1`.
pub fn Report.test_labels(self) -> List<Text> {
  claim never panics
  claim terminates
  claim result.size == @traces.size

  label_tests(@traces)
}

// Describes the unchecked statements, the constant assertions, the suggestions and the unused
// patterns, for a person to read. Chains can be as long as their traces, so they're left to
// `chain`.
pub fn Report.summary(self) -> Text {
  claim never panics
  claim terminates

  @write_summary()
}
