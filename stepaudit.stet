// Compares what a pipeline's steps really read and wrote with what they declared, to find the
// dependencies that are missing and those that only waste time.

pub module

import ./src/declarations
import ./src/pipeline { Pipeline }

pub type Step = pipeline.Step
pub type Trace = pipeline.Trace
pub type Dependency = pipeline.Dependency
pub type InputError = pipeline.InputError
pub type Mismatch = declarations.Mismatch
pub type MismatchKind = declarations.MismatchKind

pub data Report {
  // Undeclared reads and writes, and declared ones that never happened.
  mismatches: List<Mismatch>,
}

// Every step needs a trace, and several traces of one step are merged. List them in the order that
// the steps ran, if you know it: where either of two steps could go first, that order is kept.
// `sources` are resources that exist before the run. Only those that a step also writes matter.
pub fn audit(steps: [Step], traces: [Trace], sources: [Text] = []) -> Report fails InputError {
  observed = Pipeline(steps, traces, sources)
  Report { mismatches: steps.flat_map(step => declarations.find_mismatches(observed, step)) }
}
