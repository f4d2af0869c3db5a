import signals {
  Call, CallOutcome, Delivery, Handler, Process, Registers, Signal, SignalSet, Stack, Step,
  ThreadId,
}

pub const stack_base: u64 = 0x7000
pub const plain_handler = Handler { entry: 0x2000, return_address: 0x3000 }
pub const read_call = Call { address: 0x1000 }
pub const sleep_call = Call { address: 0x1000, policy: :always_fail }

// A process in which these signals have a handler. Those in `on_alternate` have one too, which asks
// for the alternate stack.
pub fn handling(
  handled: [Signal],
  handler: Handler = plain_handler,
  on_alternate: [Signal] = [],
) -> Process {
  var process = Process(queue_capacity: 8)
  for signal in handled { process.set_action(signal, :handle(handler)) }
  for signal in on_alternate {
    process.set_action(signal, :handle(handler), wants_alternate_stack: true)
  }

  process
}

pub fn stack_at(base: u64, size: Size = 512) -> Stack {
  Stack { base, bytes: List.filled(size, u8(0)) }
}

// Adds a thread whose sp is at the top of its stack. By default that's 0x7200, so its first frame
// goes at 0x7140. No register is 0, so one that's lost will show.
pub fn spawn(
  edit process: Process,
  blocked: [Signal] = [],
  stack_size: Size = 512,
  base: u64 = stack_base,
) -> ThreadId {
  process.add_thread(
    Registers { general: [9; 16], pc: 0x1004, sp: base + u64(stack_size), flags: 1 },
    stack_at(base, stack_size),
    SignalSet.of(blocked),
  )
}

// The same, with an alternate stack of 512 bytes. By default, the first frame there goes at 0x5140.
pub fn spawn_with_alternate(
  edit process: Process,
  alternate_base: u64 = 0x5000,
  sp: u64 = 0x7200,
) -> ThreadId {
  id = spawn(edit process)
  process.registers(id).sp = sp
  process.set_alternate_stack(id, stack_at(alternate_base))
  id
}

// Expects a step to enter the signal's handler, and returns the address of its frame.
pub fn step_into(
  edit process: Process,
  id: ThreadId,
  signal: Signal,
  value: u64 = 0,
  outcome: CallOutcome? = none,
) -> u64 {
  expect process.step(id) == :entered_handler(Delivery { signal, value }, outcome)
  process.registers(id).sp
}

// The same for a fault, of a thread that isn't in a call.
pub fn fault_into(edit process: Process, id: ThreadId, signal: Signal, value: u64 = 0) -> u64 {
  expect process.report_fault(id, signal, value) == :entered_handler(none)
  expect process.registers(id).pc == plain_handler.entry
  expect process.registers(id).general[..2] == [u64(signal), value]
  process.registers(id).sp
}

// Reads a word of the frame at sp, from the thread's alternate stack.
pub fn alternate_frame_word(process: Process, id: ThreadId, offset: Int) -> u64 {
  stack = process.alternate_stack(id) else panic("it has one")
  stack.bytes.load_le64(Int(process.registers(id).sp - stack.base) + offset)
}

// What a step returns for a signal that has no handler.
pub fn to_kernel(signal: Signal, value: u64 = 0) -> Step {
  :default_action(Delivery { signal, value })
}

// Returns from each handler before it enters the next, so none nests. It goes on until a step
// enters none, and gives the signals that were handled, with their values.
pub fn handle_in_turn(edit process: Process, id: ThreadId) -> List<(Int, u64)> {
  var taken = List<(Int, u64)>()
  while process.step(id) is :entered_handler(Delivery { signal, value }, _) {
    taken.push((signal, value))
    process.return_from_handler(id)
  }

  taken
}

// Asks who's to wake until there are none.
pub fn woken(edit process: Process) -> List<ThreadId> {
  var ids = List<ThreadId>()
  while process.next_to_wake() is some(id) { ids.push(id) }
  ids
}
