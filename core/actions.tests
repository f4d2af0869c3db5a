type FewSignals = Int where 62 <= it <= 64

test "each signal has the last action that it was given" (changes: List<(FewSignals, Action)>) {
  var actions = Actions(), plain = [Action.default; last_signal]
  for (signal, action) in changes {
    actions.set(signal, action, wants_alternate_stack: false)
    plain[signal - 1] = action
    for other in 1..=last_signal { expect actions.get(other) == plain[other - 1] }
  }
}

test "handlers stay with their signals as the table fills and empties" (stride: u8, start: u8) {
  var actions = Actions(), plain = [Action.default; last_signal]
  for n in 0..2 * last_signal {
    signal = (Int(start) + n * Int(stride | 1)) % last_signal + 1
    handler = Handler { entry: u64(n), return_address: u64(n + 1), mask: SignalSet.of([signal]) }
    action: Action = if n < last_signal { :handle(handler) } else { :ignore }
    actions.set(signal, action, wants_alternate_stack: false)
    plain[signal - 1] = action
    for other in 1..=last_signal { expect actions.get(other) == plain[other - 1] }
  }
}
