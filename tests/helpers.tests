import signals { Delivery, Handler, Process, Registers, Signal, SignalSet, Stack, ThreadId }

pub const stack_base: u64 = 0x7000
pub const plain_handler = Handler { entry: 0x500, return_address: 0x600 }

// A process in which these signals have a handler.
pub fn handling(handled: [Signal], handler: Handler = plain_handler) -> Process {
  var process = Process(queue_capacity: 8)
  for signal in handled { process.set_action(signal, :handle(handler)) }
  process
}

pub fn stack_at(base: u64, size: Size = 512) -> Stack {
  Stack { base, bytes: List.filled(size, u8(0)) }
}

pub fn spawn(edit process: Process, blocked: [Signal] = [], stack_size: Size = 1024) -> ThreadId {
  process.add_thread(
    Registers { general: [9; 16], pc: 0x104, sp: stack_base + u64(stack_size), flags: 1 },
    stack_at(stack_base, stack_size),
    SignalSet.of(blocked),
  )
}

// Runs each handler to its end, until nothing is left, and returns the signals and their values.
pub fn run_handlers(edit process: Process, id: ThreadId) -> List<(Int, u64)> {
  var taken = List<(Int, u64)>()
  while process.step(id) is :entered_handler(Delivery { signal, value }, _) {
    taken.push((signal, value))
    process.return_from_handler(id)
  }

  taken
}

pub fn woken(edit process: Process) -> List<ThreadId> {
  var ids = List<ThreadId>()
  while process.next_to_wake() is some(id) { ids.push(id) }
  ids
}
