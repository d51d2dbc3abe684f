// Says why a statement is unchecked, and which test to go to.

import ./dependencies { Dependencies, are_inputs_of, are_last_writers }
import ./last_reached { is_last_leftover_of }
import ./leftovers { Leftover }
import ./meaning {
  branches_point_back, fits_any, is_assertable, is_executed, is_first_lead, is_lost, is_run_of,
  is_step_of, leaves_value, nothing_hidden, ran_before, reached_before, reaches_value,
}
import ./patterns { Patterns }
import ./trace { Run, Trace }

// Asserting the location at the end of the run's test would check the statement. It's `hidden` if
// only hidden locations would, and `lost` if none would.
pub type ReasonKind = assertable(location: Text) | hidden(location: Text) | lost

// `run` is the statement's first run for which the reason holds.
pub data Reason { kind: ReasonKind, run: Run }

pub spec fn is_reason_of(reason: Reason, traces: [Trace], statement: Text, hidden: [Text]) -> Bool {
  run = reason.run
  if not is_step_of(run, traces) { return false }
  is_run_of(traces[run.trace].steps[run.step], statement) and match reason.kind {
    :assertable(location) => is_first_lead(run, location, traces, hidden)
    :hidden(location) => not is_assertable(traces, statement, hidden)
      and fits_any(hidden, location)
      and is_first_lead(run, location, traces, nothing_hidden)
    :lost => is_lost(traces, statement) and not ran_before(traces, statement, run.trace, run.step)
  }
}

// A reason as a report keeps it. It has positions in place of names, since many statements may lead
// to one location with a long name.
pub data Lead { kind: LeadKind, trace: Size, step: Size }
pub type LeadKind = assertable(Leftover) | hidden(Leftover) | lost

// Whether each statement that ran has the lead that gives its reason.
pub spec fn are_leads(leads: Map<Text, Lead>, traces: [Trace], hidden: [Text]) -> Bool {
  are_leads_so_far(leads, traces, traces.size, 0, hidden) and knows_what_is_lost(leads, traces)
}

// Whether the leads are right for a pass that has got as far as this step of this trace.
pub spec fn are_leads_so_far(
  leads: Map<Text, Lead>,
  traces: [Trace],
  trace: Int,
  step: Int,
  hidden: [Text],
) -> Bool {
  every statement: Text {
    if leads.get(statement) is some(lead) {
      lead.is_for(statement, traces, hidden)
        and (lead.kind is :assertable(_)
          or not reached_before(traces, statement, trace, step, hidden))
    } else {
      not ran_before(traces, statement, trace, step)
    }
  }
}

// Whether each statement that ran has a lead, and none is wrongly called lost.
spec fn knows_what_is_lost(leads: Map<Text, Lead>, traces: [Trace]) -> Bool {
  every statement: Text {
    if leads.get(statement) is some(lead) {
      if lead.kind is :lost { is_lost(traces, statement) }
    } else {
      not is_executed(traces, statement)
    }
  }
}

// Whether this is the statement's first run of its kind.
spec fn Lead.is_for(self, statement: Text, traces: [Trace], hidden: [Text]) -> Bool {
  @trace < traces.size
    and @step < traces[@trace].steps.size
    and is_run_of(traces[@trace].steps[@step], statement)
    and match @kind {
      :assertable(leftover) => @is_first_to_reach(leftover, statement, traces, hidden)
      :hidden(leftover) => @is_first_to_reach(leftover, statement, traces, nothing_hidden)
      :lost => not ran_before(traces, statement, @trace, @step)
    }
}

spec fn Lead.is_first_to_reach(
  self,
  leftover: Leftover,
  statement: Text,
  traces: [Trace],
  hidden: [Text],
) -> Bool {
  @trace < traces.size
    and not traces[@trace].is_quarantined
    and is_last_leftover_of(leftover, traces[@trace].steps, @step, hidden)
    and not reached_before(traces, statement, @trace, @step, hidden)
}

// Adds the trace at `index`, which has to be the next one. A statement is lost when it's first
// seen, and becomes assertable at its first run that reaches a value which isn't hidden.
pub fn add_leads(
  edit leads: Map<Text, Lead>,
  traces: [Trace],
  index: Size,
  found: Dependencies,
  hidden: Patterns,
) {
  proved require index < traces.size and are_leads_so_far(leads, traces, index, 0, hidden.texts)
  proved require are_inputs_of(found.inputs, traces[index].steps)
  proved require are_last_writers(found.last_writers, traces[index].steps, traces[index].steps.size)
  claim are_leads_so_far(leads, traces, index + 1, 0, hidden.texts)
  claim if knows_what_is_lost(old leads, traces) { knows_what_is_lost(leads, traces) }

  steps = traces[index].steps

  // Asserting a value in a quarantined test would check nothing, so none of its values counts.
  reached: List<Leftover?> = if traces[index].is_quarantined {
    List.filled(steps.size, none)
  } else {
    last_reached.find(steps, found, hidden)
  }

  for at, step in steps {
    invariant are_leads_so_far(leads, traces, index, at, hidden.texts)
    invariant if knows_what_is_lost(old leads, traces) { knows_what_is_lost(leads, traces) }

    if step.is_test_code { continue }
    edit lead = leads.get_or_insert(step.statement, Lead { kind: :lost, trace: index, step: at })
    if lead.kind is not :assertable(_) and reached[at] is some(leftover) {
      lead = Lead { kind: :assertable(leftover), trace: index, step: at }
    }
  }
}

// Takes the hidden patterns into account, in leads that were found without them. Each assertable
// statement is called hidden, until a second pass finds that it reaches a value which isn't.
pub fn apply_hidden(edit leads: Map<Text, Lead>, traces: [Trace], hidden: Patterns) {
  proved require every trace in traces { branches_point_back(trace.steps) }
  proved require are_leads(leads, traces, nothing_hidden)
  claim are_leads(leads, traces, hidden.texts)

  if hidden.texts.is_empty() { return }
  for _, edit lead in leads {
    if lead.kind is :assertable(leftover) { lead.kind = :hidden(leftover) }
  }

  for index, trace in traces {
    invariant are_leads_so_far(leads, traces, index, 0, hidden.texts)

    // Hiding a value doesn't change which statements are lost.
    invariant knows_what_is_lost(leads, traces)

    add_leads(edit leads, traces, index, dependencies.find(trace.steps), hidden)
  }
}

// Spells out a statement's lead, or returns none if it never ran.
pub fn explain(
  leads: Map<Text, Lead>,
  traces: [Trace],
  statement: Str,
  hidden: ProofOnly<List<Text>>,
) -> Reason? {
  proved require are_leads(leads, traces, hidden)
  claim (result is not none) == leads.has(statement)
  claim if result is some(reason) { is_reason_of(reason, traces, statement, hidden) }

  lead = try leads.get(statement)
  steps = traces[lead.trace].steps
  kind: ReasonKind = match lead.kind {
    :assertable(leftover) => :assertable(leftover.location(steps))
    :hidden(leftover) => :hidden(leftover.location(steps))
    :lost => :lost
  }

  Reason { kind, run: Run { trace: lead.trace, step: lead.step, statement } }
}

// A value that a statement reaches is still reached when nothing is hidden.
pub proof fn lead_says_if_lost(
  leads: Map<Text, Lead>,
  traces: [Trace],
  statement: Text,
  hidden: [Text],
) {
  require are_leads(leads, traces, hidden) and leads.has(statement)
  claim (leads[statement].kind is :lost) == is_lost(traces, statement)
}
