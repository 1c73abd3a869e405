// Counts the kinds of answer that a random test has seen, to show that it didn't pass for want of
// interesting cases.

import ./letters { Label }
import ./model { Report }
import ./outcomes { Outcome }

pub data Tally {
  valid: Int = 0,
  recovered: Int = 0,
  refused: Int = 0,
  too_deep: Int = 0,
  too_slow: Int = 0,  // The cases that were left out, because the model gave up on them.
}

pub fn Tally.add_report(edit self, report: Report) {
  match report {
    :parsed(_, [], _) => @valid += 1
    :parsed(_, _, _) => @recovered += 1
    :refused(_) => @refused += 1
    :too_deep(_) => @too_deep += 1
  }
}

pub fn Tally.add_outcome<Class: Owned>(edit self, outcome: Outcome<Label, Class>) {
  match outcome {
    :parsed(tree) => if tree.errors.is_empty() { @valid += 1 } else { @recovered += 1 }
    :refused(error) => if error.is_too_deep { @too_deep += 1 } else { @refused += 1 }
  }
}

pub fn Tally.expect_variety(self, more_than: Int) {
  expect @valid > more_than and @recovered > more_than and @refused > more_than
  expect @too_slow < 50
}
