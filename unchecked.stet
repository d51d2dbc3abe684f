// Traces backward from a test's assertions, to show which statements ran but had no bearing on
// anything that it checked.

pub module

import ./analysis/trace

pub type Step = trace.Step
pub type Trace = trace.Trace
