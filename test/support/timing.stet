// Times a query for the scripts in test/.

pub data TooSlow { label: Text, took: Duration, allowed: Duration }

// Returns how long a query takes. It has to say that its answer is right.
pub fn time<E>(is_right: fn() -> Bool fails E) -> Duration {
  started = Clock.monotonic()
  if not is_right() { panic("each query has the answer that's expected") }
  Clock.monotonic() - started
}

// Logs how long a query takes, and fails if that's too long.
pub fn check<E>(label: Str, allowed: Duration, is_right: fn() -> Bool fails E) {
  took = time(() => is_right())
  Log.line("{label}: {took}")
  if took > allowed { fail TooSlow { label, took, allowed } }
}
