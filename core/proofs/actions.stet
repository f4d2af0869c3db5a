// Why a handler stays with its signal as the packed table shifts.

part of actions

spec fn count_below(set: SignalSet, signal: Signal) -> Int {
  (set.bits & ((u64(1) << (signal - 1)) - 1)).count_ones()
}

proof fn count_rises(set: SignalSet, signal: Signal) {
  spec next = if signal < 64 { count_below(set, signal + 1) } else { set.bits.count_ones() }
  claim next == count_below(set, signal) + Int(set.has(signal)) by { cases signal }
}

proof fn counts_are_in_order(set: SignalSet, low: Signal, high: Signal) {
  require low < high
  decreases high
  claim count_below(set, low) + Int(set.has(low)) <= count_below(set, high)

  count_rises(set, high - 1)
  if low < high - 1 { counts_are_in_order(set, low, high - 1) }
}

proof fn count_shifts(before: SignalSet, after: SignalSet, signal: Signal, other: Signal) {
  require every same: Signal { same == signal or after.has(same) == before.has(same) }
  decreases other

  spec shift = if other > signal { Int(after.has(signal)) - Int(before.has(signal)) } else { 0 }
  claim count_below(after, other) == count_below(before, other) + shift

  if other > 1 {
    count_shifts(before, after, signal, other - 1)
    count_rises(before, other - 1)
    count_rises(after, other - 1)
  }
}

// Adding or removing a signal moves the higher ones by one place, and leaves the lower ones.
proof fn positions_shift(before: SignalSet, after: SignalSet, signal: Signal, other: Signal) {
  require after == before.plus(signal) or after == before.minus(signal)
  require before.has(other), other != signal

  spec at = count_below(before, other)
  claim if other < signal {
    at < count_below(before, signal) and count_below(after, other) == at
  } else {
    count_below(before, signal) + Int(before.has(signal)) <= at < before.bits.count_ones()
      and count_below(after, other) == at + Int(after.has(signal)) - Int(before.has(signal))
  }

  count_shifts(before, after, signal, other)
  if other < 64 { counts_are_in_order(before, other, 64) }
  count_rises(before, 64)
}
