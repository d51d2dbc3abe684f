// What the user records of a test's run.

// One run of one statement. Statements and locations are names of the user's choice, which are the
// same only if they're spelled the same.
pub data Step {
  statement: Text,

  // A step does all of its reads before any of its writes.
  reads: List<Text> = [],
  writes: List<Text> = [],

  // The position in this trace, from 0, of the earlier step that decided that this one would run.
  branch: Int? = none,
  is_assertion: Bool = false,

  // Whether the statement belongs to the test, and not to the program that it tests.
  is_test_code: Bool = false,
}

// The steps of one test, in the order that they ran.
pub data Trace { name: Text, steps: List<Step> }
