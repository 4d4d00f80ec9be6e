// Times a call by the processor time that it uses, which other programs hardly change.

import unix { Process }

pub fn cpu_time_of<E>(call: fn() fails E) -> Duration {
  start = Process.read_clock(:thread)
  call()
  Duration.from_ms((Process.read_clock(:thread) - start) / 1_000_000)
}
