// What each signal does when it's taken.
//
// The yes-or-no parts are sets, so a send can tell whether its signal is ignored without reading
// the table of handlers. That table is boxed, to keep a Process small.

must not panic

import ./sets { Signal, SignalSet, last_signal }

pub data Handler {
  entry: u64,

  // Where the handler returns to. The code there should make the kernel call `return_from_handler`.
  return_address: u64,

  // These are blocked while the handler runs, along with whatever the thread blocked already.
  mask: SignalSet = SignalSet {},

  // Unless this is set, the handler's own signal is blocked too. POSIX calls it SA_NODEFER.
  is_reentrant: Bool = false,

  // This decides for a call whose policy is `ask_handler`. POSIX calls it SA_RESTART.
  restarts_calls: Bool = false,
}

// What `default` means for each signal, such as ending the process, is up to the kernel.
pub type Action = default | ignore | handle(Handler)

type Words { entry: u64 = 0, return_address: u64 = 0, mask: SignalSet = SignalSet {} }

// The last three fields mean something only for the signals in `handled`.
pub type Actions {
  pub readonly ignored: SignalSet = SignalSet {},
  pub readonly handled: SignalSet = SignalSet {},
  reentrant: SignalSet = SignalSet {},
  restarting: SignalSet = SignalSet {},
  handlers: Box<[Words; last_signal]>,
}

pub fn Actions.new() -> Actions { Actions { handlers: Box.of([Words {}; last_signal]) } }

pub fn Actions.get(self, signal: Signal) -> Action {
  if @handled.has(signal) { return :handle(@handler(signal)) }
  if @ignored.has(signal) { :ignore } else { :default }
}

pub inline fn Actions.handler(self, signal: Signal) -> Handler {
  Words { entry, return_address, mask } = @handlers.value[signal - 1]
  is_reentrant = @reentrant.has(signal)
  Handler { entry, return_address, mask, is_reentrant, restarts_calls: @restarting.has(signal) }
}

pub fn Actions.set(edit self, signal: Signal, action: Action) {
  @ignored = marked(@ignored, signal, action is :ignore)
  @handled = marked(@handled, signal, action is :handle(_))
  if action is :handle(Handler { entry, return_address, mask, is_reentrant, restarts_calls }) {
    @handlers.value[signal - 1] = Words { entry, return_address, mask }
    @reentrant = marked(@reentrant, signal, is_reentrant)
    @restarting = marked(@restarting, signal, restarts_calls)
  }
}

fn marked(set: SignalSet, signal: Signal, is_member: Bool) -> SignalSet {
  if is_member { set.plus(signal) } else { set.minus(signal) }
}
