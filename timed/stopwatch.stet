// Times a call by the processor time that it uses, which other programs hardly change.

import unix { Process }

pub fn cpu_time_of<E>(call: fn() fails E) -> Duration {
  start = Process.read_clock(:thread)
  call()
  seconds = F64(Process.read_clock(:thread) - start) / 1e9
  Duration.from_float_seconds(seconds) else panic("no call takes that long")
}
