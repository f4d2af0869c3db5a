// Signal numbers, and sets of them that fit in one word.

must not panic

pub const last_signal = 64

// Signals below this number are ordinary, and their repeats merge. The rest are queued.
pub const first_queued = 32

pub type Signal = Int where 1 <= it <= last_signal

// Signal n is bit n - 1, which is also how a mask is stored in a frame.
pub data SignalSet { bits: u64 = 0 }

pub fn SignalSet.all() -> SignalSet {
  claim every signal: Signal { result.has(signal) }

  SignalSet { bits: u64.max_value() }
}

pub fn SignalSet.of(signals: [Signal]) -> SignalSet {
  claim every signal: Signal { result.has(signal) == signals.has(signal) }

  var set = SignalSet {}
  for signal in signals { set = set.plus(signal) }
  set
}

pub fn SignalSet.has(self, signal: Signal) -> Bool { (@bits >> (signal - 1)) & 1 == 1 }

pub fn SignalSet.is_empty(self) -> Bool {
  claim result == every signal: Signal { not @has(signal) }

  @bits == 0
}

pub fn SignalSet.plus(self, signal: Signal) -> SignalSet {
  claim every other: Signal { result.has(other) == (@has(other) or other == signal) }

  SignalSet { bits: @bits | (u64(1) << (signal - 1)) }
}

pub fn SignalSet.minus(self, signal: Signal) -> SignalSet {
  claim every other: Signal { result.has(other) == (@has(other) and other != signal) }
  claim if @has(signal) { result.bits < @bits }

  SignalSet { bits: @bits & ~(u64(1) << (signal - 1)) }
}

pub fn SignalSet.union(self, other: SignalSet) -> SignalSet {
  claim every signal: Signal { result.has(signal) == (@has(signal) or other.has(signal)) }

  SignalSet { bits: @bits | other.bits }
}

pub fn SignalSet.intersection(self, other: SignalSet) -> SignalSet {
  claim every signal: Signal { result.has(signal) == (@has(signal) and other.has(signal)) }

  SignalSet { bits: @bits & other.bits }
}

pub fn SignalSet.difference(self, other: SignalSet) -> SignalSet {
  claim every signal: Signal {
    result.has(signal) == (@has(signal) and not other.has(signal))
  }

  SignalSet { bits: @bits & ~other.bits }
}

pub fn SignalSet.lowest(self) -> Signal? {
  claim (result is none) == @is_empty()
  claim if result is some(signal) {
    @has(signal) and every lower in 1..=64 { lower >= signal or not @has(lower) }
  }

  if @bits == 0 { none } else { @bits.trailing_zeros() + 1 }
}
