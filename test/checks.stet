// How a script in this folder fails.

pub data Mismatch { what: Text }

pub fn require_that(what: Str, is_true: Bool) {
  if not is_true { fail Mismatch { what } }
}
