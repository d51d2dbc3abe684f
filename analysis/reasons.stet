// Says why a statement is unchecked, and which test to go to.

import ./dependencies { Dependencies, are_inputs_of, are_last_writers }
import ./meaning {
  branches_point_back, fits_any, is_assertable, is_executed, is_first_lead, is_lost, is_run_of,
  is_step_of, leaves_value, nothing_hidden, ran_before, reached_before, reaches_value,
}
import ./outlets { Outlet, is_outlet_of }
import ./patterns { Patterns }
import ./trace { Run, Trace }

// Asserting the location at the end of the run's test would check the statement. It's `hidden` if
// only hidden locations would, and `lost` if none would.
pub type ReasonKind = assertable(location: Text) | hidden(location: Text) | lost

// `run` is the statement's first run for which the reason holds.
pub data Reason { kind: ReasonKind, run: Run }

pub spec fn is_reason_of(reason: Reason, traces: [Trace], statement: Text, hidden: [Text]) -> Bool {
  run = reason.run
  if not is_step_of(run, traces) { return false }
  is_run_of(traces[run.trace].steps[run.step], statement) and match reason.kind {
    :assertable(location) => is_first_lead(run, location, traces, hidden)
    :hidden(location) => not is_assertable(traces, statement, hidden)
      and fits_any(hidden, location)
      and is_first_lead(run, location, traces, nothing_hidden)
    :lost => is_lost(traces, statement) and not ran_before(traces, statement, run.trace, run.step)
  }
}

// A statement's first run that has an outlet, or else its first run of all.
pub data Lead { trace: Size, step: Size, outlet: Outlet? }

// Whether this is a statement's lead, among the runs before this step of this trace.
pub spec fn Lead.is_for(
  self,
  statement: Text,
  traces: [Trace],
  trace: Int,
  step: Int,
  hidden: [Text],
) -> Bool {
  if @trace >= traces.size { return false }
  steps = traces[@trace].steps
  @step < steps.size
    and is_run_of(steps[@step], statement)
    and (if traces[@trace].is_quarantined {
      @outlet is none
    } else {
      is_outlet_of(@outlet, steps, @step, hidden)
    })
    and if @outlet is none {
      not ran_before(traces, statement, @trace, @step)
        and not reached_before(traces, statement, trace, step, hidden)
    } else {
      not reached_before(traces, statement, @trace, @step, hidden)
    }
}

pub spec fn are_leads(
  leads: Map<Text, Lead>,
  traces: [Trace],
  trace: Int,
  step: Int,
  hidden: [Text],
) -> Bool {
  every statement: Text {
    leads.has(statement) == ran_before(traces, statement, trace, step)
      and if leads.get(statement) is some(lead) {
        lead.is_for(statement, traces, trace, step, hidden)
      }
  }
}

// Adds the trace at `index`, which has to be the next one.
pub fn add_leads(
  edit leads: Map<Text, Lead>,
  traces: [Trace],
  index: Size,
  found: Dependencies,
  hidden: Patterns,
) {
  proved require index < traces.size and are_leads(leads, traces, index, 0, hidden.texts)
  proved require are_inputs_of(found.inputs, traces[index].steps)
  proved require are_last_writers(found.last_writers, traces[index].steps, traces[index].steps.size)
  claim are_leads(leads, traces, index + 1, 0, hidden.texts)

  steps = traces[index].steps

  // Asserting a value in a quarantined test would check nothing, so no step there has an outlet.
  reached: List<Outlet?> = if traces[index].is_quarantined {
    List.filled(steps.size, none)
  } else {
    outlets.find(steps, found, hidden)
  }

  for at, step in steps {
    invariant are_leads(leads, traces, index, at, hidden.texts)

    if step.is_test_code { continue }
    lead = Lead { trace: index, step: at, outlet: reached[at] }
    edit known = leads.get_or_insert(step.statement, lead)
    if known.outlet is none and lead.outlet is not none { known = lead }
  }
}

pub fn find_leads(traces: [Trace], hidden: Patterns) -> Map<Text, Lead> {
  proved require every trace in traces { branches_point_back(trace.steps) }
  claim are_leads(result, traces, traces.size, 0, hidden.texts)

  var leads = Map<Text, Lead>()
  for index, trace in traces {
    add_leads(edit leads, traces, index, dependencies.find(trace.steps), hidden)
  }

  leads
}

// `visible` is a statement's lead to the values that aren't hidden, and `overall` to any value.
pub fn explain(
  traces: [Trace],
  statement: Text,
  visible: Lead,
  overall: Lead,
  hidden: ProofOnly<List<Text>>,
) -> Reason {
  proved require visible.is_for(statement, traces, traces.size, 0, hidden)
  proved require overall.is_for(statement, traces, traces.size, 0, nothing_hidden)
  claim is_reason_of(result, traces, statement, hidden)

  if visible.location(traces) is some(location) {
    return Reason { kind: :assertable(location), run: visible.run(statement) }
  }

  kind: ReasonKind = if overall.location(traces) is some(location) {
    :hidden(location)
  } else {
    :lost
  }

  Reason { kind, run: overall.run(statement) }
}

fn Lead.location(self, traces: [Trace]) -> Text? {
  proved require @trace < traces.size
    and if @outlet is some(outlet) { outlet.is_in(traces[@trace].steps) }

  outlet = try @outlet
  traces[@trace].steps[outlet.step].writes[outlet.position]
}

fn Lead.run(self, statement: Text) -> Run { Run { trace: @trace, step: @step, statement } }

// A value that a statement reaches is still reached when nothing is hidden.
pub proof fn outlet_is_not_lost(lead: Lead, statement: Text, traces: [Trace], hidden: [Text]) {
  require lead.is_for(statement, traces, traces.size, 0, hidden)
  claim lead.outlet is none or not is_lost(traces, statement)
}
