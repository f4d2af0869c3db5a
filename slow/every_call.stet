// A kernel that makes every public call of the package. as_a_user.sh releases it from outside.
import signals { Call, Handler, Process, Registers, SignalSet, Stack, ThreadId }

fn main() {
  var process = Process(queue_capacity: 1, uncatchable: signals.kill_and_stop.plus(31))
  process.set_action(40, :handle(Handler { entry: 0x2000, return_address: 0x3000 }))
  process.set_action(31, :ignore) catch e { Console.print("{e}") }
  Console.print("31 is left to the kernel: {process.action(31) is :default}")

  stack = Stack { base: 0x7000, bytes: List.filled(512, u8(0)) }
  id = process.add_thread(Registers { pc: 0x1004, sp: 0x7200 }, stack, SignalSet.all())
  open = SignalSet.all().difference(process.mask(id)).intersection(SignalSet.of([19, 40]))
  Console.print("the lowest that's open is {open.union(SignalSet.of([64])).lowest() else 0}")

  interrupt_a_call(edit process, id)
  Console.print("a fault is {process.report_fault(id, 11, 0x6fe8)}")
  lend_an_alternate_stack(edit process, id)
  process.remove_thread(id)
  Console.print("the thread is there: {process.has_thread(id)}")
}

fn interrupt_a_call(edit process: Process, id: ThreadId) {
  call = Call { address: 0x1000, policy: :always_restart }
  restarted = call.interrupt(process.registers(id), :restarted)
  process.begin_call(id, call)
  _ = process.send_to(id, 40, 7)
  _ = process.send(40, 8) catch e { Console.print("{e}") }
  mask = process.mask(id)
  if not mask.is_empty() and mask.has(40) { process.set_mask(id, mask.minus(40)) }
  Console.print("it's woken: {process.next_to_wake() == id and process.has_pending(id)}")

  process.stack(id).base = 0x8000
  _ = process.step(id) catch e { Console.print("{e}") }
  process.stack(id).base = 0x7000
  _ = process.step(id)
  Console.print("the handler gets {process.registers(id).general[signals.value_register]}")

  process.return_from_handler(id)
  process.return_from_handler(id) catch e { Console.print("{e}") }
  Console.print("the call restarts: {process.registers(id) == restarted}")
  process.begin_call(id, call, mask: SignalSet.all())
  process.finish_call(id, 0)
  Console.print("the call is over: {process.call(id) is none}")
}

fn lend_an_alternate_stack(edit process: Process, id: ThreadId) {
  stack = Stack { base: 0x5000, bytes: List.filled(512, u8(0)) }
  process.set_alternate_stack(id, stack)
  process.set_action(11, process.action(40), wants_alternate_stack: true)
  process.set_mask(id, SignalSet {})
  if process.wants_alternate_stack(11) { _ = process.report_fault(id, 11) }
  Console.print("it's on the alternate stack: {process.is_on_alternate_stack(id)}")
  process.set_alternate_stack(id, stack) catch e { Console.print("{e}") }
  process.return_from_handler(id)
  process.remove_alternate_stack(id)
  Console.print("the alternate stack is gone: {process.alternate_stack(id) is none}")
}
