// Times a benchmark's jobs.

// The total is printed so that the compiler can't drop the work.
pub fn time(job: Str, work: fn() -> Int) {
  start = Clock.monotonic()
  total = work()
  ms = F64((Clock.monotonic() - start).micros()) / 1000.0
  Console.print("{job.pad_end(32)}{ms.to_fixed(1).pad_start(8)} ms  (total {total})")
}
