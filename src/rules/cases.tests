// A `check_` function tries a rule on the random case that a seed gives, and fails if the rule is
// broken. What it returns is no verdict. It says whether the case put the rule to the test, so that
// a test can make sure that enough of them did.

pub type Case = easy | hard

pub fn hard_if(is_hard: Bool) -> Case {
  if is_hard { :hard } else { :easy }
}

// Checks each seed from 0 up.
pub fn count_hard<E>(seed_count: Size, check: fn(Int) -> Case fails E) -> Int {
  List.filled_by(seed_count, seed => seed).count(seed => check(seed) is :hard)
}
