import signals { Call, CallOutcome, CallPolicy, Handler, NoRoomForFrame, Registers }
import ./helpers { handle_in_turn, handling, plain_handler, read_call, spawn, woken }

const restarting_handler = Handler { ..plain_handler, restarts_calls: true }

// Returns what a step says of the call, and the pc and r0 that the thread goes on with.
fn interrupt(policy: CallPolicy, restarts_calls: Bool) -> (CallOutcome?, u64, Int) {
  var process = handling([10], Handler { ..plain_handler, restarts_calls })
  id = spawn(edit process)
  process.begin_call(id, Call { ..read_call, policy })
  _ = process.send(10)
  :entered_handler(_, outcome) = process.step(id) else panic("the signal has a handler")
  process.return_from_handler(id)
  (outcome, process.registers(id).pc, Int.wrap(process.registers(id).general[0]))
}

test interrupt {
  :always_restart, false => (:restarted, 0x1000, 9)
  :always_restart, true  => (:restarted, 0x1000, 9)
  :ask_handler, false    => (:failed, 0x1004, -4)
  :ask_handler, true     => (:restarted, 0x1000, 9)
  :always_fail, false    => (:failed, 0x1004, -4)
  :always_fail, true     => (:failed, 0x1004, -4)
}

test "the handler that interrupts a call decides, and not one that nests in it" {
  var process = handling([11])
  process.set_action(10, :handle(restarting_handler))
  id = spawn(edit process)
  before = process.registers(id)
  process.begin_call(id, read_call)
  _ = process.send(10)
  _ = process.send(11)
  expect process.step(id) is :entered_handler(_, some(:restarted)) and process.call(id) is none
  expect process.step(id) is :entered_handler(_, none)
  process.return_from_handler(id)
  process.return_from_handler(id)
  expect process.registers(id) == Registers { ..before, pc: 0x1000 }
}

test "a call goes on waiting if no handler runs" {
  var process = handling([10])
  id = spawn(edit process, blocked: [10])
  before = process.registers(id)
  process.set_action(11, :ignore)
  process.begin_call(id, read_call)
  for signal in [10, 11, 19] { _ = process.send(signal) }
  expect process.step(id) is :default_action(_) and process.step(id) == :idle
  expect process.call(id) == read_call and process.registers(id) == before
}

test "a call that finishes keeps its result, though a signal was already pending" {
  var process = handling([10], restarting_handler)
  id = spawn(edit process)
  process.begin_call(id, read_call)
  _ = process.send(10)
  process.finish_call(id, 512)
  expect handle_in_turn(edit process, id) == [(10, 0)]
  expect process.registers(id).general[0] == 512 and process.registers(id).pc == 0x1004
}

test "a thread doesn't sleep through a signal that came just before its call" {
  var process = handling([10])
  id = spawn(edit process)
  _ = process.send(10)
  expect woken(edit process) == [id]
  process.begin_call(id, read_call)
  expect woken(edit process) == [id]
}

test "a call isn't disturbed by a handler whose frame doesn't fit" {
  var process = handling([10], each(plain_handler, restarting_handler))
  id = spawn(edit process, stack_size: 64)
  before = process.registers(id)
  process.begin_call(id, read_call)
  _ = process.send(10)
  expect process.step(id) fails NoRoomForFrame { signal: 10 }
  expect process.call(id) == read_call and process.registers(id) == before
}
