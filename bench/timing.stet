// Times calls, for the benchmark and the scripts in test/.

// Returns how long a call takes, and its result. A busy machine can hold up one call, so this takes
// the fastest of several tries. It stops early at one that's quick enough.
pub fn timed<T, E>(
  call: fn() -> T fails E,
  tries: Size = 1,
  quick_enough: Duration = 0s,
) -> (Duration, T) fails E {
  var fastest = Duration.from_ms(Int.max_value()), tried = 0
  loop {
    started = Clock.monotonic()
    answer = call()
    fastest = min(fastest, Clock.monotonic() - started)
    tried += 1
    if tried >= tries or fastest <= quick_enough { return (fastest, answer) }
  }
}
