fn members(set: SignalSet) -> List<Int> {
  List.filled_by(last_signal, i => i + 1).filter(signal => set.has(signal))
}

test "the first and last signals are the lowest and highest bits" {
  expect SignalSet.of([1]).bits == 1
  expect SignalSet.of([64]).bits == 0x8000_0000_0000_0000
  expect SignalSet.of([64]).lowest() == 64
  expect members(SignalSet.all()).size == 64
}

test "sets agree with plain lists" (left: List<Signal>, right: List<Signal>, extra: Signal) {
  (a, b) = (SignalSet.of(left), SignalSet.of(right))
  expect a.is_empty() == left.is_empty()
  expect a.lowest() == left.min()
  for signal in 1..=last_signal {
    expect a.has(signal) == left.has(signal)
    expect a.plus(extra).has(signal) == (left.has(signal) or signal == extra)
    expect a.minus(extra).has(signal) == (left.has(signal) and signal != extra)
    expect a.union(b).has(signal) == (left.has(signal) or right.has(signal))
    expect a.intersection(b).has(signal) == (left.has(signal) and right.has(signal))
    expect a.difference(b).has(signal) == (left.has(signal) and not right.has(signal))
  }
}
