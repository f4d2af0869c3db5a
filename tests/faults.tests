import signals { Call, Handler, NoRoomForFrame, SignalSet }
import ./helpers {
  alternate_frame_word, fault_into, handle_in_turn, handling, plain_handler, read_call, spawn,
  spawn_with_alternate, step_into, to_kernel, woken,
}

test "a fault enters its handler just as a step does" (handler: Handler, call: Call?, value: u64) {
  var faulted = handling([11], handler)
  id = spawn(edit faulted, blocked: [3])
  if call is some(waiting_in) { faulted.begin_call(id, waiting_in) }

  var stepped = copy faulted
  _ = stepped.send_to(id, 11, value)
  :entered_handler(_, outcome) = stepped.step(id) else panic("it has a handler")
  expect faulted.report_fault(id, 11, value) == :entered_handler(outcome)
  expect faulted.registers(id) == stepped.registers(id) and faulted.stack(id) == stepped.stack(id)
  expect faulted.mask(id) == stepped.mask(id) and faulted.call(id) is none
}

test "a fault neither merges with nor uses up the sends of its signal" {
  var process = handling([11])
  id = spawn(edit process)
  _ = process.send(11, 1)
  _ = process.send_to(id, 11, 2)
  expect process.report_fault(id, 11, 3) == :entered_handler(none)
  expect process.registers(id).general[signals.value_register] == 3
  process.return_from_handler(id)
  expect handle_in_turn(edit process, id) == [(11, 2), (11, 1)]
}

test "a fault goes ahead of pending signals, which are taken afterward" {
  var process = handling([10], on_alternate: [11, 12])
  id = spawn_with_alternate(edit process)
  _ = process.send_to(id, 10)
  _ = process.send_to(id, 11, 5)
  expect fault_into(edit process, id, 11, 0x99) == 0x5140
  expect alternate_frame_word(process, id, signals.frame_pc_offset) == 0x1004
  expect step_into(edit process, id, 10) == 0x5080
  for _ in 0..2 { process.return_from_handler(id) }
  expect step_into(edit process, id, 11, 5) == 0x5140
}

test "a fault goes ahead of a kill, which the next step takes" {
  var process = handling([11], Handler { ..plain_handler, mask: SignalSet.all() })
  id = spawn(edit process)
  _ = process.send(9)
  expect process.report_fault(id, 11) == :entered_handler(none)
  expect process.step(id) == to_kernel(9)
}

test "a fault may be reported after a step has found no room, and interrupts the call" {
  var process = handling([10], on_alternate: [11, 12])
  id = spawn_with_alternate(edit process, sp: 0x7010)
  process.begin_call(id, read_call)
  _ = process.send(10)
  expect process.step(id) fails NoRoomForFrame { signal: 10 }
  expect process.report_fault(id, 11) == :entered_handler(:failed)
  expect process.registers(id).sp == 0x5140
  expect step_into(edit process, id, 10) == 0x5080

  for _ in 0..2 { process.return_from_handler(id) }
  registers = process.registers(id)
  expect registers.pc == 0x1004 and registers.sp == 0x7010 and Int.wrap(registers.general[0]) == -4
}

test "a fault's handler blocks its signal, so the process's send goes to another thread" {
  var process = handling([10], on_alternate: [11, 12])
  id = spawn_with_alternate(edit process)
  other = spawn(edit process, base: 0x8000)
  _ = process.send(11, 5)
  expect woken(edit process) == [id]
  expect fault_into(edit process, id, 11) == 0x5140
  expect woken(edit process) == [other]
  expect step_into(edit process, other, 11, 5) == 0x8140

  process.remove_thread(id)
  expect spawn(edit process) == id
  expect process.alternate_stack(id) is none
}

test "a fault is fatal if it's blocked, even by its own handler, or has no handler" {
  var process = handling([10], on_alternate: [11, 12])
  id = spawn_with_alternate(edit process)
  process.set_action(8, :ignore)
  for signal in [4, 8, 9] {
    expect process.report_fault(id, signal) == :fatal(:no_handler)
    expect not process.has_pending(id)
  }

  process.set_mask(id, SignalSet.of([4]))
  expect process.report_fault(id, 4) == :fatal(:blocked)
  expect fault_into(edit process, id, 11) == 0x5140
  expect process.report_fault(id, 11) == :fatal(:blocked)
}

test "a fatal fault gives the first reason that applies, and leaves a call waiting" {
  var process = handling([10, 11])
  id = spawn(edit process, blocked: [4, 10], stack_size: 183)
  process.begin_call(id, read_call)
  before = (process.registers(id), process.stack(id), process.mask(id), process.call(id))
  expect process.report_fault(id, 4) == :fatal(:blocked)
  expect process.report_fault(id, 10) == :fatal(:blocked)
  expect process.report_fault(id, 5) == :fatal(:no_handler)
  expect process.report_fault(id, 11) == :fatal(:no_room)
  expect (process.registers(id), process.stack(id), process.mask(id), process.call(id)) == before

  process.set_mask(id, SignalSet {})
  expect not process.has_pending(id) and woken(edit process).is_empty()
}
