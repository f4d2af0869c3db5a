// What each signal does when it's taken.
//
// The yes-or-no parts are sets, so a send can tell whether its signal is ignored without reading
// the table of handlers. That table has only the signals that are handled, in order. Few processes
// handle many, so its start is in the process itself, and the rest is boxed.

part proofs/actions

import ./sets { Signal, SignalSet, last_signal }

pub data Handler {
  entry: u64,

  // Where the handler returns to. The code there should make the kernel call `return_from_handler`.
  return_address: u64,

  // These are blocked while the handler runs, along with whatever the thread blocked already.
  mask: SignalSet = SignalSet {},

  // Unless this is set, the handler's own signal is blocked too. POSIX calls it SA_NODEFER.
  is_reentrant: Bool = false,

  // This decides for a call whose policy is `ask_handler`. POSIX calls it SA_RESTART.
  restarts_calls: Bool = false,
}

// What `default` means for each signal, such as ending the process, is up to the kernel.
pub type Action = default | ignore | handle(Handler)

const near_count = 8

type Words { entry: u64 = 0, return_address: u64 = 0, mask: SignalSet = SignalSet {} }

// The three sets after `handled` mean something only for the signals that are in it.
pub type Actions {
  pub readonly ignored: SignalSet = SignalSet {},
  pub readonly handled: SignalSet = SignalSet {},
  reentrant: SignalSet = SignalSet {},
  restarting: SignalSet = SignalSet {},
  wants_alternate_stack: SignalSet = SignalSet {},
  near: [Words; near_count] = [Words {}; near_count],
  far: Box<[Words; last_signal - near_count]>,
}

// No signal is both ignored and handled.
pub spec fn Actions.is_valid(self) -> Bool {
  opaque
  every signal: Signal { not (@ignored.has(signal) and @handled.has(signal)) }
}

pub fn Actions.new() -> Actions {
  claim result.is_valid()
  claim every signal in 1..=64 { result.get(signal) is :default }

  Actions { far: Box.of([Words {}; last_signal - near_count]) }
}

// How many lower signals are handled.
inline fn Actions.position(self, signal: Signal) -> Int {
  (@handled.bits & ((u64(1) << (signal - 1)) - 1)).count_ones()
}

inline fn Actions.words(self, position: Int) -> edit Words {
  if position < near_count { @near[position] } else { @far.value[position - near_count] }
}

pub fn Actions.get(self, signal: Signal) -> Action {
  if @handled.has(signal) { return :handle(@handler(signal)) }
  if @ignored.has(signal) { :ignore } else { :default }
}

pub inline fn Actions.handler(self, signal: Signal) -> Handler {
  require @handled.has(signal)

  Words { entry, return_address, mask } = @words(@position(signal))
  is_reentrant = @reentrant.has(signal)
  Handler { entry, return_address, mask, is_reentrant, restarts_calls: @restarting.has(signal) }
}

pub inline fn Actions.wants_alternate_stack(self, signal: Signal) -> Bool {
  @handled.has(signal) and @wants_alternate_stack.has(signal)
}

// Starts to load the first handlers, for a step that's likely to come soon.
pub inline fn Actions.prefetch(self) {
  for at in 0..near_count by 2 { @near.prefetch(at + 1) }
}

pub fn Actions.set(edit self, signal: Signal, action: Action, wants_alternate_stack: Bool) {
  claim if (old self).is_valid() { @is_valid() }
  claim @get(signal) == action
  claim every other: Signal { other == signal or @get(other) == (old self).get(other) }
  claim @wants_alternate_stack(signal) == (action is :handle(_) and wants_alternate_stack)
  claim every other: Signal {
    other == signal or @wants_alternate_stack(other) == (old self).wants_alternate_stack(other)
  }

  spec before = self
  position = @position(signal)
  count = @handled.bits.count_ones()
  if @handled.has(signal) and action is not :handle(_) {
    for at in position..count - 1 {
      invariant every i in 0..64 {
        @words(i) == before.words(if position <= i < at { i + 1 } else { i })
      }

      @words(at) = @words(at + 1)
    }
  } else if not @handled.has(signal) and action is :handle(_) {
    for at in reverse position..count {
      invariant every i in 0..64 {
        @words(i) == before.words(if at < i <= count { i - 1 } else { i })
      }

      @words(at + 1) = @words(at)
    }
  }

  @ignored = marked(@ignored, signal, action is :ignore)
  @handled = marked(@handled, signal, action is :handle(_))
  if action is :handle(Handler { entry, return_address, mask, is_reentrant, restarts_calls }) {
    @words(position) = Words { entry, return_address, mask }
    @reentrant = marked(@reentrant, signal, is_reentrant)
    @restarting = marked(@restarting, signal, restarts_calls)
    @wants_alternate_stack = marked(@wants_alternate_stack, signal, wants_alternate_stack)
  }

  // A signal's own place depends only on the lower ones, so `get` finds the words just stored.
  prove @position(signal) == position by { count_shifts(before.handled, @handled, signal, signal) }
  prove every other: Signal {
    if other != signal and before.handled.has(other) {
      @words(@position(other)) == before.words(before.position(other))
    }
  } by {
    positions_shift(before.handled, @handled, signal, other)
  }
}

fn marked(set: SignalSet, signal: Signal, is_member: Bool) -> SignalSet {
  if is_member { set.plus(signal) } else { set.minus(signal) }
}
