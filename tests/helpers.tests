import signals { Call, Delivery, Handler, Process, Registers, Signal, SignalSet, Stack, ThreadId }

pub const stack_base: u64 = 0x7000
pub const plain_handler = Handler { entry: 0x2000, return_address: 0x3000 }
pub const read_call = Call { address: 0x1000 }

// A process in which these signals have a handler.
pub fn handling(handled: [Signal], handler: Handler = plain_handler) -> Process {
  var process = Process(queue_capacity: 8)
  for signal in handled { process.set_action(signal, :handle(handler)) }
  process
}

pub fn stack_at(base: u64, size: Size = 512) -> Stack {
  Stack { base, bytes: List.filled(size, u8(0)) }
}

// Adds a thread whose sp is at the top of its stack, which is 0x7200 unless the size is given. Its
// first frame then goes at 0x7140. No register is 0, so one that's lost will show.
pub fn spawn(edit process: Process, blocked: [Signal] = [], stack_size: Size = 512) -> ThreadId {
  process.add_thread(
    Registers { general: [9; 16], pc: 0x1004, sp: stack_base + u64(stack_size), flags: 1 },
    stack_at(stack_base, stack_size),
    SignalSet.of(blocked),
  )
}

// Returns from each handler before it enters the next, so none nests. It goes on until a step
// enters none, and gives the signals that were handled, with their values.
pub fn handle_in_turn(edit process: Process, id: ThreadId) -> List<(Int, u64)> {
  var taken = List<(Int, u64)>()
  while process.step(id) is :entered_handler(Delivery { signal, value }, _) {
    taken.push((signal, value))
    process.return_from_handler(id)
  }

  taken
}

pub fn woken(edit process: Process) -> List<ThreadId> {
  var ids = List<ThreadId>()
  while process.next_to_wake() is some(id) { ids.push(id) }
  ids
}
