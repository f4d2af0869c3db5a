// The signal subsystem of a kernel, for simulated threads. This file has the types that its calls
// take and return.
//
// The kernel runs the threads' code. Before it lets a thread go on, it asks `has_pending`, and if
// so it calls `step`, which may point the thread at a handler. When that handler is done, the
// kernel calls `return_from_handler`.
//
// Sending, stepping and returning are `simd`. That gives them the newer instructions for bits and
// copies, and keeps them from being inlined, where they would crowd the kernel's own loop.

pub module

// Each subject has a part, with its calls and their helpers, and then the spec functions and lemmas
// that are about it. The data structures that they share are in core/.
part process/state             // What a process holds, and what every call keeps true.
part process/threads           // `add_thread`, `has_thread`, `registers` and `stack`.
part process/removal           // `remove_thread`.
part process/alternate_stacks  // `set_alternate_stack` and the calls that go with it.
part process/actions           // `set_action`, `action` and `wants_alternate_stack`.
part process/masks             // `set_mask` and `mask`.
part process/sending           // `send` and `send_to`.
part process/recipients        // Which thread takes a signal that was sent to the process.
part process/waking            // `next_to_wake`.
part process/calls             // `begin_call`, `finish_call` and `call`.
part process/stepping          // `has_pending` and `step`.
part process/faults            // `report_fault`.
part process/handlers          // Entering a handler, and `return_from_handler`.
part laws                      // What follows for every process.

import ./core/acceptors { Acceptors }
import ./core/actions { Actions }
import ./core/backlogs { Backlog }
import ./core/calls
import ./core/frames
import ./core/nodes
import ./core/pending { Pending, Pool, process_row, row_of }
import ./core/sets
import ./core/stacks { Place, Stacks }
import ./core/statuses { Status, Wait }
import ./core/wake_list { WakeList, is_listed_if_due, links_of, lists_all_due }

pub type Signal = sets.Signal
pub type SignalSet = sets.SignalSet
pub type Handler = actions.Handler
pub type Action = actions.Action
pub type Registers = frames.Registers
pub type Stack = frames.Stack
pub type StackRefusal = stacks.Refusal
pub type Call = calls.Call
pub type CallPolicy = calls.Policy
pub type CallOutcome = calls.Outcome
pub type QueueFull = nodes.QueueFull

pub const first_queued = sets.first_queued

// SIGKILL and SIGSTOP, as Linux numbers them.
pub const kill_and_stop: SignalSet = SignalSet.of([9, 19])

// The size of a frame, and where a handler or a debugger finds the saved state in one.
pub const frame_size = frames.size
pub const frame_mask_offset = frames.mask_offset
pub const frame_pc_offset = frames.pc_offset
pub const frame_sp_offset = frames.sp_offset
pub const frame_flags_offset = frames.flags_offset
pub const frame_general_offset = frames.general_offset

// The general registers in which a handler gets its arguments and its return address.
pub const signal_register = 0
pub const value_register = 1
pub const frame_register = 2
pub const link_register = 15

// A call that a handler makes fail has -EINTR as its result.
pub const result_register = calls.result_register
pub const interrupted_result: u64 = calls.interrupted_result

// Threads are numbered from 0, so `Int(id)` can index a table of the kernel's own. Like a file
// descriptor, a removed thread's id is given out again, and until then it's a bug to use it.
pub type ThreadId = distinct u32

pub type Sent = added | merged | ignored

pub data Delivery { signal: Signal, value: u64 }

pub type Step =
  | idle  // There was no signal to take.
  | entered_handler(Delivery, CallOutcome?)  // There's an outcome if the thread was in a call.
  | default_action(Delivery)  // The signal has been taken, and the kernel should now act on it.
  | discarded(Delivery)  // It's ignored, but had to wait since it was blocked when it was sent.

// What came of a fault. As with a step, there's an outcome if the thread was in a call.
pub type Settled = entered_handler(CallOutcome?) | fatal(FatalReason)

// The first that applies is given. A signal that's ignored has no handler.
pub type FatalReason = blocked | no_handler | no_room

pub data Uncatchable { signal: Signal }

Uncatchable is Shown {
  fn text(self) -> Text { "signal {@signal} can't be ignored or handled" }
}

// The frame doesn't fit on the stack where it should go, as when sp is outside that or near its
// base.
pub data NoRoomForFrame { signal: Signal }

NoRoomForFrame is Shown {
  fn text(self) -> Text { "the stack has no room for the frame of signal {@signal}" }
}

pub data BadFrame { address: u64 }

BadFrame is Shown {
  fn text(self) -> Text { "there's no signal frame at 0x{@address.hex(1)}" }
}
