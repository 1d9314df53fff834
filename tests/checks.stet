// How the scripts in test/ report a wrong figure.

pub fn check(what: Str, holds: Bool) {
  if not holds { panic("{what} is wrong") }
}

pub fn check_between(what: Str, found: F64?, low: F64, high: F64) {
  value = found else panic("{what} is missing")
  if not low <= value <= high { panic("{what} is {value}, and not from {low} to {high}") }
}

pub fn check_near(what: Str, found: F64?, expected: F64, tolerance: F64) {
  check_between(what, found, expected - tolerance, expected + tolerance)
}
