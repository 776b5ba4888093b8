// Times some work for the scripts in this folder. The fastest of several rounds is the one that
// counts, so that a busy machine doesn't.

pub fn fastest_time<E>(rounds: Int, work: fn() fails E) -> Duration fails E {
  fastest_times(rounds, work, () => {}).0
}

// The two take turns, so that a change in the machine's load affects both.
pub fn fastest_times<E>(
  rounds: Int,
  first: fn() fails E,
  second: fn() fails E,
) -> (Duration, Duration) fails E {
  var fastest = (1h, 1h)
  for _ in 0..rounds {
    fastest = (min(fastest.0, time_of(first)), min(fastest.1, time_of(second)))
  }

  fastest
}

fn time_of<E>(work: fn() fails E) -> Duration fails E {
  start = Clock.monotonic()
  work()
  Clock.monotonic() - start
}
