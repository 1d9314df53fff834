// How the tests and scripts compare figures. A script has no `expect`, so a check panics instead.

pub fn check(what: Str, holds: Bool) {
  if not holds { panic("{what} is wrong") }
}

pub fn check_equal<T: Equal + Shown>(what: Str, found: T, expected: T) {
  if found != expected { panic("{what}: found {found}, but expected {expected}") }
}

pub fn check_between(what: Str, found: F64?, low: F64, high: F64) {
  value = found else panic("{what} is missing")
  if not low <= value <= high { panic("{what} is {value}, and not from {low} to {high}") }
}

pub fn check_near(what: Str, found: F64?, expected: F64, tolerance: F64) {
  check_between(what, found, expected - tolerance, expected + tolerance)
}

// A missing figure is near only another that's missing.
pub fn is_near(found: F64?, expected: F64?, tolerance: F64 = 1e-9) -> Bool {
  match (found, expected) {
    (some(a), some(b)) => (a - b).abs() <= tolerance
    else => found == expected
  }
}
