// The signal subsystem of a kernel, for simulated threads.
//
// The kernel runs the threads' code. Before it lets a thread go on, it asks `has_pending`, and if
// so it calls `step`, which may point the thread at a handler. When that handler is done, the
// kernel calls `return_from_handler`.
//
// Sending, stepping and returning are `simd`. That gives them the newer instructions for bits and
// copies, and keeps them from being inlined, where they would crowd the kernel's own loop.

pub module

part process/threads
part process/removal
part process/alternate_stacks
part process/actions
part process/masks
part process/recipients
part process/sending
part process/waking
part process/calls
part laws
part proofs/signals

import ./core/acceptors { Acceptors }
import ./core/actions { Actions }
import ./core/backlogs { Backlog }
import ./core/calls
import ./core/frames
import ./core/nodes
import ./core/pending { Pending, Pool }
import ./core/sets
import ./core/stacks { Place, Stacks }
import ./core/statuses { Status }
import ./core/wake_list { WakeList, has_woken, links_of }

pub type Signal = sets.Signal
pub type SignalSet = sets.SignalSet
pub type Handler = actions.Handler
pub type Action = actions.Action
pub type Registers = frames.Registers
pub type Stack = frames.Stack
pub type StackRefusal = stacks.Refusal
pub type Call = calls.Call
pub type CallPolicy = calls.Policy
pub type CallOutcome = calls.Outcome
pub type QueueFull = nodes.QueueFull

pub const first_queued = sets.first_queued

// SIGKILL and SIGSTOP, as Linux numbers them.
pub const kill_and_stop: SignalSet = SignalSet.of([9, 19])

// The size of a frame, and where a handler or a debugger finds the saved state in one.
pub const frame_size = frames.size
pub const frame_mask_offset = frames.mask_offset
pub const frame_pc_offset = frames.pc_offset
pub const frame_sp_offset = frames.sp_offset
pub const frame_flags_offset = frames.flags_offset
pub const frame_general_offset = frames.general_offset

// The general registers in which a handler gets its arguments and its return address.
pub const signal_register = 0
pub const value_register = 1
pub const frame_register = 2
pub const link_register = 15

// A call that a handler makes fail has -EINTR as its result.
pub const result_register = calls.result_register
pub const interrupted_result: u64 = calls.interrupted_result

// Threads are numbered from 0, so `Int(id)` can index a table of the kernel's own. Like a file
// descriptor, a removed thread's id is given out again, and until then it's a bug to use it.
pub type ThreadId = distinct u32

pub type Sent = added | merged | ignored

pub data Delivery { signal: Signal, value: u64 }

pub type Step =
  | idle  // There was no signal to take.
  | entered_handler(Delivery, CallOutcome?)  // There's an outcome if the thread was in a call.
  | default_action(Delivery)  // The signal has been taken, and the kernel should now act on it.
  | discarded(Delivery)  // It's ignored, but had to wait since it was blocked when it was sent.

// What came of a fault. As with a step, there's an outcome if the thread was in a call.
pub type Settled = entered_handler(CallOutcome?) | fatal(FatalReason)

// The first that applies is given. A signal that's ignored has no handler.
pub type FatalReason = blocked | no_handler | no_room

pub data Uncatchable { signal: Signal }

Uncatchable is Shown {
  fn text(self) -> Text { "signal {@signal} can't be ignored or handled" }
}

// The frame doesn't fit on the stack where it should go, as when sp is outside that or near its
// base.
pub data NoRoomForFrame { signal: Signal }

NoRoomForFrame is Shown {
  fn text(self) -> Text { "the stack has no room for the frame of signal {@signal}" }
}

pub data BadFrame { address: u64 }

BadFrame is Shown {
  fn text(self) -> Text { "there's no signal frame at 0x{@address.hex(1)}" }
}

// The rest of a thread is in its Status.
type Thread {
  registers: Registers,
  stacks: Stacks,

  // The signals that were sent to this thread in particular.
  pending: Pending,

  // The process's pending signals for which this thread is the recipient. Each of those has one
  // recipient, which doesn't block it, unless every thread blocks it.
  assigned: SignalSet = SignalSet {},

  // The thread's own mask, while it's in a wait that has another. At other times it isn't read.
  // It's here since a larger Status slows down every call of a kernel with many threads.
  saved_mask: SignalSet = SignalSet {},
}

// The fields that an ordinary system call reads come first, so that they're near each other.
pub type Process {
  statuses: List<Status> = [],
  threads: List<Thread> = [],
  pub readonly uncatchable: SignalSet,

  // The process's pending signals that have no recipient, since every thread blocks them.
  unassigned: SignalSet = SignalSet {},
  acceptors: Acceptors = Acceptors(),
  actions: Actions = Actions(),

  // The signals that were sent to the process as a whole.
  pending: Pending,
  pool: Pool,
  to_wake: WakeList = WakeList(),
  free_ids: List<ThreadId> = [],
}
  claim @statuses.size == @threads.size
  claim are_ordinary(@uncatchable)

  // The three that are left out lend a thread's registers and stacks, which have no mask in them.
  claim every pub method except [registers, stack, alternate_stack] {
    if (old self).masks_are_legal() { @masks_are_legal() }
  }

  // The marks, the queues, the tree and the wake list stay right. laws.stet says what follows.
  claim every pub method except [registers, stack, alternate_stack] {
    if (old self).is_sound() { @is_sound() }
  }

  claim every pub method except [registers, stack, alternate_stack] {
    if (old self).is_sound() { @chose_recipients(old self) }
  }

  // A thread that's given a signal joins the wake list, and only leaves it by `next_to_wake` or
  // `remove_thread`. Those two say who leaves, and that the rest stay in order.
  claim every pub method except [registers, stack, alternate_stack, next_to_wake, remove_thread] {
    if (old self).is_sound() { has_woken(@statuses, old @statuses) }
  }

  // A waiting thread that has a signal to take is in the wake list, unless it has been named. Then
  // `step` claims to put it back.
  claim every pub method except [registers, stack, alternate_stack, next_to_wake] {
    if (old self).is_sound() {
      every id: ThreadId { not @is_overlooked(id) or (old self).is_overlooked(id) }
    }
  }

  // Claims that read a thread say nothing if it's gone, so this says that it isn't.
  claim every pub method except [registers, stack, alternate_stack, remove_thread] {
    every id: ThreadId { not (old self).has_thread(id) or @has_thread(id) }
  }

  // Nobody jumps the wake list.
  claim every pub method except [registers, stack, alternate_stack, next_to_wake, remove_thread] {
    @to_wake.continues(old @to_wake)
  }

  // No other call loses a pending send, or makes one up. These five say what they do to them.
  claim every pub method except [
    registers,
    stack,
    alternate_stack,
    send,
    send_to,
    step,
    set_action,
    remove_thread,
  ] {
    if (old self).is_sound() { @backlog().has_sends_of((old self).backlog()) }
  }

  // An uncatchable signal stays pending until a step takes it.
  claim every pub method except [registers, stack, alternate_stack, step] {
    if (old self).is_sound() and (old self).actions_are_legal() { @keeps_uncatchable(old self) }
  }

  claim every pub method except [registers, stack, alternate_stack] {
    @uncatchable == old @uncatchable and @pool.capacity() == old @pool.capacity()
  }

  // These eight change one thread's mask, and say how. Nothing else changes any.
  claim every pub method except [
    registers,
    stack,
    alternate_stack,
    add_thread,
    remove_thread,
    set_mask,
    begin_call,
    finish_call,
    step,
    report_fault,
    return_from_handler,
  ] { @has_masks_of(old self, but: -1) }

  // These nine change one thread's registers, stacks or wait, and say how. Nothing else changes
  // any.
  claim every pub method except [
    registers,
    stack,
    alternate_stack,
    add_thread,
    remove_thread,
    set_alternate_stack,
    remove_alternate_stack,
    begin_call,
    finish_call,
    step,
    report_fault,
    return_from_handler,
  ] { @has_threads_of(old self, but: -1) }

  // However long a wait lasts, and whatever its mask is set to, the thread's own is kept for it.
  claim every pub method except [registers, stack, alternate_stack] {
    every id: ThreadId {
      if (old self).is_waiting(id) and @is_waiting(id) {
        @mask_set_aside(id) == (old self).mask_set_aside(id)
      }
    }
  }

  claim every pub method except [registers, stack, alternate_stack] {
    if (old self).actions_are_legal() { @actions_are_legal() }
  }

  // Only the kernel's own edits can bring a thread's two stacks together.
  claim every pub method except [registers, stack, alternate_stack] {
    if (old self).stacks_are_apart() { @stacks_are_apart() }
  }

  // A signal keeps its action until it's given another.
  claim every pub method except [registers, stack, alternate_stack, set_action] {
    identical(@actions, old @actions)
  }

// The process and its threads can hold `queue_capacity` queued signals between them. The memory for
// those is allocated here, so that a send never has to.
//
// The `uncatchable` signals can't be blocked, ignored or handled, and are taken ahead of all
// others. They have to be ordinary, or a thread could hold one off by filling the queue.
pub fn Process.new(queue_capacity: u32, uncatchable: SignalSet = kill_and_stop) -> Process {
  require are_ordinary(uncatchable), "only signals 1 to 31 may be uncatchable"
  claim result.is_sound()
  claim every id: ThreadId { not result.is_overlooked(id) }
  claim result.pool.capacity() == queue_capacity
  claim every signal: Signal { result.backlog().sends(process_row, signal).is_empty() }
  claim result.masks_are_legal() and result.actions_are_legal() and result.stacks_are_apart()
  claim result.uncatchable == uncatchable
  claim every signal: Signal { result.action(signal) is :default }

  var pool = Pool(queue_capacity)
  pending = pool.new_pending(row: 0)
  process = Process { uncatchable, pending, pool }
  proof backlogs.starts_sound(process.backlog())
  process
}

fn are_ordinary(signals: SignalSet) -> Bool { signals.bits >> (first_queued - 1) == 0 }

// Whether `step` has a signal to take. This is the check to make after every system call.
pub fn Process.has_pending(self, id: ThreadId) -> Bool {
  claim never allocates
  claim terminates
  claim result == any signal in 1..=64 { @can_take(Int(id), signal) }

  not @statuses[Int(id)].ready().is_empty()
}

// Takes one signal that's ready for a thread, and acts on it. Uncatchable signals come first, and
// then the lowest. A failure changes nothing, so the signal is still pending.
pub simd fn Process.step(edit self, id: ThreadId) -> Step fails NoRoomForFrame {
  spec before = old self
  claim never allocates
  claim terminates
  claim (succeeds and result == :idle) == (not (old self).has_pending(id))
  claim if succeeds and delivery_of(result) is some(taken) { not before.mask(id).has(taken.signal) }
  claim if succeeds and delivery_of(result) is some(taken) { before.is_next(id, taken.signal) }
  claim if succeeds and result == :idle { identical(self, before) }
  claim @has_masks_of(before, but: Int(id)) and @has_threads_of(before, but: Int(id))
  claim if succeeds and delivery_of(result) is some(taken) and before.is_sound() {
    @has_taken(before, id, taken)
  }

  claim if succeeds { not @is_overlooked(id) }
  claim if fails { identical(self, old self) }
  claim if fails NoRoomForFrame(refused) { not before.has_room(id, refused.signal) }

  // Only a handler needs a frame, so the stack can't hold up a signal that has none.
  claim if fails NoRoomForFrame(refused) {
    before.is_next(id, refused.signal) and before.action(refused.signal) is :handle(_)
  }

  claim if succeeds and result is :entered_handler(delivery, outcome) {
    @has_saved(old self, id, delivery, outcome)
  } else {
    @registers(id) == (old self).registers(id)
      and @stacks(id) == (old self).stacks(id)
      and @call(id) == (old self).call(id)
      and @mask(id) == (old self).mask(id)
      and @mask_set_aside(id) == (old self).mask_set_aside(id)
  }

  claim if succeeds and result is :entered_handler(delivery, outcome) {
    (old self).action(delivery.signal) is :handle(handler)
      and outcome == expected_outcome((old self).call(id), handler)
      and @has_started(old self, id, handler, delivery)
  }

  claim if succeeds and result is :discarded(taken) { (old self).action(taken.signal) is :ignore }
  claim if succeeds and result is :default_action(taken) {
    (old self).action(taken.signal) is :default
  }

  ready = @status(id).ready()
  signal = ready.intersection(@uncatchable).lowest() else ready.lowest() else return :idle
  if not @actions.handled.has(signal) {
    delivery = @take_first(id, signal)

    // Only a handler ends a wait, so the kernel may put this thread back to sleep.
    if @call(id) is not none and @has_pending(id) { @wake(id) }
    return if @actions.ignored.has(signal) {
      :discarded(delivery)
    } else {
      :default_action(delivery)
    }
  }

  // Finding room comes first, as it's the only part that can fail. The mask comes last, so that
  // only later sends of the signal are passed to another thread.
  frame = @place_frame(id, signal) else fail NoRoomForFrame { signal }
  handler = @actions.handler(signal)
  delivery = @take_first(id, signal)
  :entered_handler(delivery, @start_handler(id, frame, handler, delivery))
}

// Reports that a thread can't go on from where it is, with a value such as the bad address. Its
// handler is entered at once, ahead of all that's pending. Otherwise the fault is fatal, and
// nothing changes.
pub simd fn Process.report_fault(
  edit self,
  id: ThreadId,
  signal: Signal,
  value: u64 = 0,
) -> Settled {
  require signal < first_queued, "only signals 1 to 31 may be faults"
  spec before = old self
  spec delivery = Delivery { signal, value }
  claim never allocates
  claim terminates
  claim @has_masks_of(before, but: Int(id)) and @has_threads_of(before, but: Int(id))
  claim match result {
    :fatal(reason) => before.fatal_reason(id, signal) == reason and identical(self, before)
    :entered_handler(_) => before.fatal_reason(id, signal) is none
  }

  claim if result is :entered_handler(outcome) { @has_saved(before, id, delivery, outcome) }
  claim if result is :entered_handler(outcome) {
    before.action(signal) is :handle(handler)
      and outcome == expected_outcome(before.call(id), handler)
      and @has_started(before, id, handler, delivery)
  }

  if @mask(id).has(signal) { return :fatal(:blocked) }
  if not @actions.handled.has(signal) { return :fatal(:no_handler) }
  frame = @place_frame(id, signal) else return :fatal(:no_room)
  :entered_handler(@start_handler(id, frame, @actions.handler(signal), Delivery { signal, value }))
}

inline fn Process.place_frame(self, id: ThreadId, signal: Signal) -> Place? {
  thread = @threads[Int(id)]
  thread.stacks.place_frame(thread.registers.sp, @wants_alternate_stack(signal))
}

inline fn Process.start_handler(
  edit self,
  id: ThreadId,
  frame: Place,
  handler: Handler,
  delivery: Delivery,
) -> CallOutcome? {
  require @has_thread(id)
  require frames.fits(@threads[Int(id)].stacks.get(frame.is_alternate), frame.address)
  spec before = old self
  claim if before.is_sound() { @is_sound() and @chose_recipients(before) }
  claim if before.is_sound() { has_woken(@statuses, before.statuses) }
  claim @has_masks_of(before, but: Int(id))
  claim identical(@pending, before.pending) and identical(@backlog(), before.backlog())

  edit status = @statuses[Int(id)]
  outcome = @threads[Int(id)].enter_handler(edit status, frame, handler, delivery)
  mask = status.mask.union(handler.mask)
  spec entered = self
  proof if before.is_sound() { running_moves_nothing(before, entered, id) }
  @set_mask(id, if handler.is_reentrant { mask } else { mask.plus(delivery.signal) })
  outcome
}

// Whom a signal was sent to.
type Source = thread | process

// Says where a signal that's ready for a thread should be taken from. If it's been sent to both,
// queued signals still have to keep their order.
fn Process.source(self, id: ThreadId, signal: Signal) -> Source {
  claim if @is_sound() {
    (result == :process) == (@row_to_take(id, signal) == process_row)
  }

  proof if @is_sound() and signal >= first_queued and Int(id) < @threads.size {
    backlogs.stamps_tell_order(@backlog(), row_of(id), signal)
  }

  thread = @threads[Int(id)]
  if not thread.assigned.has(signal) { return :thread }
  if not thread.pending.set.has(signal) { return :process }
  if @pending.was_sent_before(thread.pending, @pool, signal) { :process } else { :thread }
}

inline fn Process.take_first(edit self, id: ThreadId, signal: Signal) -> Delivery {
  spec before = old self
  claim @has_masks_of(before, but: -1)
  claim result.signal == signal
  claim before.is_recipient(Int(id), signal) or @pending.set == before.pending.set
  claim if before.is_sound() { has_woken(@statuses, before.statuses) }
  claim if before.is_sound() {
    @is_sound() and @kept_recipients(before) and @has_taken(before, id, result)
  }

  source = @source(id, signal)
  edit thread = @threads[Int(id)]
  value = match source {
    :thread => thread.pending.remove_first(edit @pool, signal)
    :process => @pending.remove_first(edit @pool, signal)
  }

  thread.assigned = thread.assigned.intersection(@pending.set)
  @statuses[Int(id)].marked = thread.pending.set.union(thread.assigned)
  proof if before.is_sound() {
    spec row = if source == :thread { row_of(id) } else { process_row }
    backlogs.removes(before.backlog(), @backlog(), row, signal, value)
    recipients_are_alone(before)
  }

  // Only a mark has changed in the statuses, so the wake list is still sound.
  prove links_of(@statuses) == links_of(before.statuses)
  Delivery { signal, value }
}

// Saves the thread's state in a frame, and sets its registers to run a handler. The outcome of a
// call is saved as part of that state, so a nested handler can't decide it again. The frame gets
// the thread's own mask, and a wait's is left in the status for the handler's to build on.
inline fn Thread.enter_handler(
  edit self,
  edit status: Status,
  frame: Place,
  handler: Handler,
  delivery: Delivery,
) -> CallOutcome? {
  Delivery { signal, value } = delivery
  var outcome: CallOutcome? = none, own_mask = status.mask
  if status.activity is :waiting(call, has_mask) {
    decided = calls.outcome(call.policy, handler.restarts_calls)
    @registers = call.interrupt(@registers, decided)
    outcome = decided
    if has_mask { own_mask = @saved_mask }
  }

  Place { is_alternate, address } = frame
  frames.save(edit @stacks.get(is_alternate), address, @registers, own_mask, signal, value)
  status.activity = :running
  @registers.pc = handler.entry
  @registers.sp = address
  @registers.general[signal_register] = u64(signal)
  @registers.general[value_register] = value
  @registers.general[frame_register] = address
  @registers.general[link_register] = handler.return_address
  outcome
}

// Restores the registers and the mask from the frame at sp, on the stack that the thread is on,
// with any changes that the handler made to it. A failure changes nothing.
pub simd fn Process.return_from_handler(edit self, id: ThreadId) fails BadFrame {
  require @statuses[Int(id)].activity is :running
  spec before = old self
  spec sp = before.registers(id).sp
  claim never allocates
  claim terminates
  claim succeeds == before.stacks(id).current(sp).has_frame(sp)
  claim if fails { identical(self, old self) }
  claim if fails BadFrame(bad) { bad.address == sp }
  claim @has_masks_of(before, but: Int(id)) and @has_threads_of(before, but: Int(id))

  // The frames of the handlers that this one nested in are still to be used.
  claim @stacks(id) == before.stacks(id) and @call(id) is none
  claim every registers: Registers {
    every mask: SignalSet {
      if before.stacks(id).current(sp).holds(sp, registers, mask) {
        @registers(id) == registers and @mask(id) == mask.difference(@uncatchable)
      }
    }
  }

  edit thread = @threads[Int(id)]
  is_alternate = thread.stacks.is_on_alternate(thread.registers.sp)
  mask = frames.restore(thread.stacks.get(is_alternate), edit thread.registers)
    else fail BadFrame { address: thread.registers.sp }

  spec restored = self
  proof if before.is_sound() { running_moves_nothing(before, restored, id) }
  @set_mask(id, mask)
}

// The claims are written in terms of these definitions, which are never compiled.

// A new process is sound, and every call keeps it so.
pub spec fn Process.is_sound(self) -> Bool {
  @has_sound_ids()
    and @has_sound_marks()
    and @has_each_placed()
    and @backlog().is_sound()
    and @actions.is_valid()
    and @has_sound_wake_list()
}

// Of the sends of a signal that a thread could take, it has to take the oldest. If the signal is
// ordinary, its own comes first.
spec fn Process.row_to_take(self, id: ThreadId, signal: Signal) -> Int {
  if not @is_recipient(Int(id), signal) { return row_of(id) }
  own = @backlog().sends(row_of(id), signal).first() else return process_row
  common = @backlog().sends(process_row, signal).first() else return row_of(id)
  if signal >= 32 and common.number < own.number { process_row } else { row_of(id) }
}

spec fn Process.has_taken(self, before: Process, id: ThreadId, taken: Delivery) -> Bool {
  row = before.row_to_take(id, taken.signal)
  @backlog().has_removed(before.backlog(), row, taken.signal, taken.value)
}

pub spec fn Process.can_take(self, thread: Int, signal: Signal) -> Bool {
  not @blocks(thread, signal) and @statuses[thread].marked.has(signal)
}

// Whether this is the signal for a thread to take now: uncatchable ones first, and then the lowest.
spec fn Process.is_next(self, id: ThreadId, signal: Signal) -> Bool {
  @can_take(Int(id), signal) and every other in 1..=64 {
    if @can_take(Int(id), other) {
      if @uncatchable.has(other) == @uncatchable.has(signal) {
        signal <= other
      } else {
        @uncatchable.has(signal)
      }
    }
  }
}

// Whether the frame of a signal's handler fits where it should go.
spec fn Process.has_room(self, id: ThreadId, signal: Signal) -> Bool {
  @stacks(id).has_room(@registers(id).sp, @wants_alternate_stack(signal))
}

// This is none if a fault of the signal should enter its handler.
spec fn Process.fatal_reason(self, id: ThreadId, signal: Signal) -> FatalReason? {
  if @blocks(Int(id), signal) { return :blocked }
  if @action(signal) is not :handle(_) { return :no_handler }
  if @has_room(id, signal) { none } else { :no_room }
}

spec fn delivery_of(step: Step) -> Delivery? {
  match step {
    :idle => none
    :entered_handler(taken, _) | :default_action(taken) | :discarded(taken) => taken
  }
}

spec fn expected_outcome(waiting_in: Call?, handler: Handler) -> CallOutcome? {
  call = try waiting_in
  if call.policy == :always_restart or (call.policy == :ask_handler and handler.restarts_calls) {
    :restarted
  } else {
    :failed
  }
}

// The registers that a thread should go on with, after a handler that starts now has returned.
spec fn Process.resumed(self, id: ThreadId, outcome: CallOutcome?) -> Registers {
  var registers = @registers(id)
  if outcome == :restarted and @call(id) is some(call) { registers.pc = call.address }
  if outcome == :failed { registers.general[0] = 0xffff_ffff_ffff_fffc }
  registers
}

// Whether the thread is on a new frame, in the right place, that has its earlier state.
spec fn Process.has_saved(
  self,
  before: Process,
  id: ThreadId,
  delivery: Delivery,
  outcome: CallOutcome?,
) -> Bool {
  (address, old_sp) = (@registers(id).sp, before.registers(id).sp)
  wants_alternate = before.wants_alternate_stack(delivery.signal)
  is_alternate = before.stacks(id).uses_alternate(old_sp, wants_alternate)
  ceiling = before.stacks(id).ceiling(old_sp, wants_alternate)
  own_mask = before.mask_set_aside(id) else before.mask(id)
  @call(id) is none
    and before.has_room(id, delivery.signal)
    and address + frame_size <= ceiling < address + frame_size + 16
    and @stacks(id).changed_only_frame(before.stacks(id), Place { is_alternate, address })
    and @stacks(id).get(is_alternate).holds(address, before.resumed(id, outcome), own_mask)
    and @stacks(id).get(is_alternate).shows(address, delivery.signal, delivery.value)
}

// Whether the thread has the registers and the mask that a handler should start with.
spec fn Process.has_started(
  self,
  before: Process,
  id: ThreadId,
  handler: Handler,
  delivery: Delivery,
) -> Bool {
  var registers = before.registers(id)
  registers.pc = handler.entry
  registers.sp = @registers(id).sp
  registers.general[0] = u64(delivery.signal)
  registers.general[1] = delivery.value
  registers.general[2] = registers.sp
  registers.general[15] = handler.return_address
  @registers(id) == registers and every signal in 1..=64 {
    is_own = signal == delivery.signal and not handler.is_reentrant
    is_named = before.mask(id).has(signal) or handler.mask.has(signal) or is_own
    @mask(id).has(signal) == (is_named and not @uncatchable.has(signal))
  }
}
