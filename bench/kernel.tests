// Returns the numbers of handlers, nested handlers and refused sends, and the digest of a short
// run.
fn short_run(processes: Int, threads: Int, sends_blocked: Bool) -> (Int, Int, Int, u64) {
  tally = run(Load { processes, threads, calls: 100_000, sends_blocked })
  (tally.handlers, tally.nested, tally.refused, tally.digest)
}

// These are the answers that the package gave before it was tuned.
test short_run {
  1, 4, false   => (2871, 592, 0, 2508003960922207804)
  1, 4, true    => (2404, 433, 0, 15475460053297158891)
  20, 4, false  => (2844, 432, 0, 13585361479191878687)
  20, 4, true   => (2348, 432, 0, 4097862858817045966)
  1, 300, false => (2848, 436, 0, 3563209024168417821)
  1, 300, true  => (2475, 435, 0, 13282057835749503163)
}
