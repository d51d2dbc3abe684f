// Writes a report out as text, for a person to read.

part of unchecked

import error
import ./analysis/meaning { is_first_quarantine, is_lost, matters_in, matters_in_quarantine }
import ./analysis/quarantine { are_first_quarantines }

fn Report.write_summary(self) -> Text {
  executed = @checked.size + @unchecked.size + @excused.size

  // Scripts read these numbers, and `with_noun` would put commas in one.
  noun = if executed == 1 { "statement" } else { "statements" }
  var out = "Checked {@checked.size} of the {executed} {noun} that ran"
  out.add(if @excused.is_empty() { "." } else { ", and excused {@excused.size}." })
  labels = @test_labels()
  quarantines = quarantine.find_first_quarantines(@traces)
  add_section(
    edit out,
    "Ran but never checked",
    @unchecked.map(each => @describe(each, quarantines, labels)),
  )
  add_section(
    edit out,
    "Assertions that depend only on test constants",
    @constant_assertions.map(run => "{run.statement} (step {run.step} of {labels[run.trace]})"),
  )

  add_section(edit out, "Values to check next", @suggestions().map(suggestion => {
    label = labels[suggestion.written_by.trace]
    "{suggestion.location} at the end of {label} would cover {suggestion.covers.size} more"
  }))

  add_section(
    edit out,
    "Unused patterns",
    @unused_hidden.map(pattern => "hidden: {pattern}")
      + @unused_excused.map(pattern => "excused: {pattern}"),
  )

  out
}

fn label_tests(traces: [Trace]) -> List<Text> {
  var seen = Set<Text>(), repeated = Set<Text>()
  for trace in traces {
    if seen.has(trace.name) { repeated.add(trace.name) } else { seen.add(trace.name) }
  }

  List.filled_by(traces.size, index => {
    name = traces[index].name
    if repeated.has(name) { "\"{name}\" #{index}" } else { "\"{name}\"" }
  })
}

fn Report.describe(self, statement: Text, quarantines: Map<Text, Size>, labels: [Text]) -> Text {
  proved require @unchecked.has(statement)
    and are_first_quarantines(quarantines, @traces, @traces.size)
  proved require labels.size == @traces.size

  remark = @remark(statement, quarantines) else return statement
  label = labels[remark.trace]
  match remark.reach {
    :hidden(location) => "{statement} (reaches only hidden values, such as {location} in {label})"
    :quarantined => "{statement} (reaches only quarantined tests, such as {label})"
    :nothing => "{statement} (leaves nothing to check, first run in {label})"
  }
}

// What the summary says that an unchecked statement reaches, and the test that it names.
type Reach = hidden(location: Text) | quarantined | nothing
data Remark { reach: Reach, trace: Size }

fn Report.remark(self, statement: Text, quarantines: Map<Text, Size>) -> Remark? {
  proved require @unchecked.has(statement)
    and are_first_quarantines(quarantines, @traces, @traces.size)
  claim if result is some(remark) { remark.trace < @traces.size }

  // Only a statement that matters in no test looks dead.
  claim (result is some(remark) and remark.reach is :nothing)
    == every trace in @traces { not matters_in(trace.steps, statement) }

  claim (result is some(remark) and remark.reach is :quarantined)
    == (is_lost(@traces, statement)
      and any trace in @traces { matters_in_quarantine(trace, statement) })
  claim if result is some(remark) and remark.reach is :quarantined {
    is_first_quarantine(@traces, statement, remark.trace)
  }

  proof reasons.lead_says_if_lost(@leads, @traces, statement, @settings.hidden)
  lead = @leads[statement]
  match lead.kind {
    :assertable(_) => none
    :hidden(leftover) => Remark {
      reach: :hidden(leftover.location(@traces[lead.trace].steps)),
      trace: lead.trace,
    }
    :lost => if quarantines.get(statement) is some(trace) {
      Remark { reach: :quarantined, trace }
    } else {
      Remark { reach: :nothing, trace: lead.trace }
    }
  }
}

// Names come from the traces, so they're escaped, or a line break in one would look like a finding.
fn add_section(edit out: Text, title: Str, lines: [Text]) {
  if lines.is_empty() { return }
  out.add("\n\n{title}:")
  for line in lines { out.add("\n  {error.printable(line, Int.max_value())}") }
}
