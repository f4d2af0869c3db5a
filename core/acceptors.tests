type FewThreads = Int where 0 <= it < 40
type FewSignals = Int where 1 <= it <= 3

fn Acceptors.set(edit self, edit statuses: List<Status>, thread: Size, accepted: SignalSet) {
  while statuses.size <= thread {
    statuses.push(Status {})
    @add_thread(statuses)
  }

  @expect_change(statuses, u32(thread))
  statuses[thread].mask = SignalSet.all().difference(accepted)
}

// A search brings the tree up to date, so only some of the changes are followed by one that's kept.
test "the tree agrees with a search from the start" (
  changes: List<(FewThreads, List<FewSignals>, Bool)>,
) {
  var tree = Acceptors(), statuses = List<Status>(), plain = List<List<FewSignals>>()
  for (thread, accepted, keeps_search) in changes {
    tree.set(edit statuses, thread, SignalSet.of(accepted.map(signal => signal)))
    plain.grow_to(max(plain.size, thread + 1), [])
    plain[thread] = accepted
    var searched = copy tree
    for signal in 1..=3 {
      expect searched.first(statuses, signal) == plain.find_where(each => each.has(signal))
      expect tree.has_any(statuses, signal) == plain.any(each => each.has(signal))
    }

    if keeps_search { tree = searched }
  }
}

test "the only thread that accepts a signal is found, wherever it is" {
  var tree = Acceptors(), statuses = List<Status>()
  expect tree.first(statuses, 64) is none
  tree.set(edit statuses, 999, SignalSet {})
  for thread in 0..1000 {
    tree.set(edit statuses, thread, SignalSet.of([64]))
    expect tree.has_any(statuses, 64) and tree.first(statuses, 64) == thread
    tree.set(edit statuses, thread, SignalSet {})
    expect not tree.has_any(statuses, 64) and tree.first(statuses, 64) is none
  }
}
