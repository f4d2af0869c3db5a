// A toy kernel with two threads. It prints what happens as signals interrupt them.
import signals { Call, Delivery, Handler, Process, Registers, Signal, SignalSet, Stack, ThreadId }

const interrupt: Signal = 2
const alarm: Signal = 14
const terminate: Signal = 15
const job_done: Signal = 34

// Each thread's program makes its system calls at this address.
const call_address: u64 = 0x1000

fn spawn(edit process: Process, base: u64, blocked: [Signal]) -> ThreadId {
  stack = Stack { base, bytes: List.filled(512, u8(0)) }
  process.add_thread(Registers { pc: call_address, sp: base + 512 }, stack, SignalSet.of(blocked))
}

fn report(process: Process, id: ThreadId, event: Str) {
  registers = process.registers(id)
  state = "pc={registers.pc.hex(4)} sp={registers.sp.hex(4)} r0={Int.wrap(registers.general[0])}"
  Console.print("  thread {Int(id)}  {state.pad_end(21)}  {event}")
}

fn begin_read(edit process: Process, id: ThreadId) {
  edit registers = process.registers(id)
  registers.general[0] = 3  // This is the call's argument.
  registers.pc = call_address + 4
  process.begin_call(id, Call { address: call_address, policy: :ask_handler })
  report(process, id, "waits in a read")
}

// This is the path from the kernel back to a thread's own code. A real kernel would go on to run
// that code, but the handlers here return at once.
fn resume(edit process: Process, id: ThreadId) {
  var depth = 0
  loop {
    while process.has_pending(id) {
      step = process.step(id) catch e {
        // The signal stays pending, and a handler's return may make room for it.
        if depth > 0 { break }
        fail e
      }

      match step {
        :entered_handler(Delivery { signal, value }, outcome) => {
          depth += 1
          call = if outcome is some(decided) { " (the read {decided})" } else { "" }
          report(process, id, "handles signal {signal} with value {value}{call}")
        }
        :default_action(delivery) => {
          report(process, id, "takes signal {delivery.signal}, which is left to the kernel")
        }
        :discarded(_) | :idle => {}
      }
    }

    if depth == 0 { return }
    process.return_from_handler(id)
    depth -= 1
    report(process, id, "returns from a handler")
  }
}

fn schedule(edit process: Process) {
  while process.next_to_wake() is some(id) { resume(edit process, id) }
}

fn main() {
  var process = Process(queue_capacity: 16)
  handler = Handler { entry: 0x2000, return_address: 0x3000 }
  process.set_action(interrupt, :handle(handler))
  process.set_action(alarm, :handle(Handler { ..handler, restarts_calls: true }))
  process.set_action(job_done, :handle(handler))
  reader = spawn(edit process, 0x7000, blocked: [job_done])
  worker = spawn(edit process, 0x8000, blocked: [job_done])

  Console.print("An alarm's handler asks for a read to restart.")
  begin_read(edit process, reader)
  _ = process.send(alarm)
  schedule(edit process)

  Console.print("Two interrupts merge and make the read fail, and an alarm nests in their handler.")
  begin_read(edit process, reader)
  for signal in [interrupt, interrupt, alarm] { _ = process.send(signal) }
  schedule(edit process)

  Console.print("Both threads block a queued signal, so its three values wait.")
  for job in [u64(30), 10, 20] { _ = process.send(job_done, job) }
  schedule(edit process)

  Console.print("Thread 1 unblocks it.")
  process.set_mask(worker, process.mask(worker).minus(job_done))
  schedule(edit process)

  Console.print("Signal 15 has no handler.")
  _ = process.send_to(worker, terminate)
  schedule(edit process)
}
