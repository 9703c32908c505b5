// The limit that the benchmarks share.

// The specification asks for "a few hundred megabytes in seconds", and the owner has given the
// store's jobs this limit too.
pub const time_limit = 10s

// Prints how long a job took, and panics if that's over the limit.
pub fn check_time(job: Str, time: Duration) {
  Console.print("{job}: {time.float_seconds().to_fixed(2)} s")
  if time > time_limit { panic("that took more than {time_limit}") }
}
