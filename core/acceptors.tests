type FewThreads = Int where 0 <= it < 20
type FewSignals = Int where 1 <= it <= 3

test "the tree agrees with a search from the start" (
  changes: List<(FewThreads, List<FewSignals>)>,
) {
  var tree = Acceptors(), plain = List<List<FewSignals>>()
  for (thread, accepted) in changes {
    tree.grow_to(thread + 1)
    tree.set(thread, SignalSet.of(accepted.map(signal => signal)))
    plain.grow_to(max(plain.size, thread + 1), [])
    plain[thread] = accepted
    for signal in 1..=3 {
      expect tree.first(signal) == plain.find_where(each => each.has(signal))
      expect tree.accepted().has(signal) == plain.any(each => each.has(signal))
    }
  }
}

test "the only thread that accepts a signal is found, wherever it is" {
  var tree = Acceptors()
  expect tree.first(64) is none
  tree.grow_to(1000)
  for thread in 0..1000 {
    tree.set(thread, SignalSet.of([64]))
    expect tree.first(64) == thread
    tree.set(thread, SignalSet {})
    expect tree.first(64) is none
  }
}
