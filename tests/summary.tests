import ./helpers { assertion, report_on, run }

test "a summary leaves out the sections that are empty" {
  expect report_on([]).summary() == "Checked 0 of the 0 statements that ran."
  expect report_on([run("a", writes: "x"), assertion("x")]).summary()
    == "Checked 1 of the 1 statement that ran."
}

test "a summary has a line for each finding" {
  expect report_on([run("a", writes: "x"), run("b"), assertion("")]).summary() == """
    Checked 0 of the 2 statements that ran.

    Ran but never checked:
      a
      b

    Assertions that depend only on test constants:
      assert  (step 2 of "test 0")

    Values to check next:
      x at the end of "test 0" would cover 1 more
    """
}
