type FewSignals = Int where 62 <= it <= 64

test "each signal has the last action that it was given" (changes: List<(FewSignals, Action)>) {
  var actions = Actions(), plain = [Action.default; last_signal]
  for (signal, action) in changes {
    actions.set(signal, action)
    plain[signal - 1] = action
    for other in 1..=last_signal { expect actions.get(other) == plain[other - 1] }
  }
}
