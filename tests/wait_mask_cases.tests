// The owner's worked cases for a wait that has a mask of its own.
import signals {
  Call, CallOutcome, Delivery, NoRoomForFrame, Process, Registers, Signal, SignalSet, ThreadId,
}
import ./helpers { handling, stack_at, woken }

const first = ThreadId(0)
const own_mask: SignalSet = SignalSet.of([10, 14, 40])
const sleep = Call { address: 0x1000, policy: :always_fail }

fn add_thread(edit process: Process, base: u64) -> ThreadId {
  process.add_thread(Registers { pc: 0x1004, sp: base + 512 }, stack_at(base), own_mask)
}

fn start() -> Process {
  var process = handling([10, 12, 40])
  _ = add_thread(edit process, 0x7000)
  process
}

fn blocks(process: Process, blocked: [Signal]) -> Bool {
  process.mask(first) == SignalSet.of(blocked)
}

fn waits_with(process: Process, blocked: [Signal]) -> Bool {
  process.call(first) == sleep and blocks(process, blocked)
}

// Expects a step to enter the signal's handler, and returns the handler's sp.
fn step(
  edit process: Process,
  signal: Signal,
  outcome: CallOutcome?,
  value: u64 = 0,
  id: ThreadId = first,
) -> u64 {
  expect process.step(id) == :entered_handler(Delivery { signal, value }, outcome)
  process.registers(id).sp
}

test "already pending" {
  var process = start()
  _ = process.send(10)
  expect woken(edit process).is_empty()
  process.begin_call(first, sleep, mask: SignalSet.of([12]))
  expect woken(edit process) == [first]
  expect step(edit process, 10, :failed) == 0x7140 and blocks(process, [10, 12])
  expect process.stack(first).bytes.load_le64(0x140 + signals.frame_mask_offset) == own_mask.bits
  process.return_from_handler(first)
  expect process.mask(first) == own_mask and Int.wrap(process.registers(first).general[0]) == -4
}

test "the call finishes" {
  var process = start()
  process.begin_call(first, sleep, mask: SignalSet.of([12]))
  expect waits_with(process, [12])
  _ = process.send_to(first, 12)
  expect woken(edit process).is_empty() and not process.has_pending(first)
  process.finish_call(first, 7)
  expect process.registers(first).general[0] == 7 and process.mask(first) == own_mask
  expect woken(edit process) == [first]
  _ = step(edit process, 12, outcome: none)
  expect blocks(process, [10, 12, 14, 40])
}

test "nesting" {
  var process = start()
  process.begin_call(first, sleep, mask: SignalSet {})
  _ = process.send_to(first, 40, 5)
  _ = process.send_to(first, 10)
  expect step(edit process, 10, :failed) == 0x7140 and blocks(process, [10])
  expect step(edit process, 40, outcome: none, value: 5) == 0x7080 and blocks(process, [10, 40])
  process.return_from_handler(first)
  expect blocks(process, [10])
  process.return_from_handler(first)
  expect process.mask(first) == own_mask
}

test "still waiting" {
  var process = start()
  process.begin_call(first, sleep, mask: SignalSet.of([12]))
  _ = process.send(15)
  expect process.step(first) == :default_action(Delivery { signal: 15, value: 0 })
  expect waits_with(process, [12])

  process.registers(first).sp = 0x7010
  _ = process.send(10)
  expect process.step(first) fails NoRoomForFrame { signal: 10 }
  expect waits_with(process, [12])

  process.registers(first).sp = 0x7200
  _ = step(edit process, 10, :failed)
  process.return_from_handler(first)
  expect process.mask(first) == own_mask
}

test "a restart" {
  var process = start()
  call = Call { ..sleep, policy: :always_restart }
  process.begin_call(first, call, mask: SignalSet {})
  _ = process.send(10)
  _ = step(edit process, 10, :restarted)
  process.return_from_handler(first)
  expect process.registers(first).pc == 0x1000 and process.mask(first) == own_mask
  process.begin_call(first, call)
  _ = process.send(10)
  expect not process.has_pending(first)
}

test "faults" {
  var process = start()
  process.begin_call(first, sleep, mask: SignalSet.of([12]))
  expect process.report_fault(first, 4) == :fatal(:no_handler) and waits_with(process, [12])
  expect process.report_fault(first, 10) == :entered_handler(:failed) and blocks(process, [10, 12])
  process.return_from_handler(first)
  expect process.mask(first) == own_mask
}

test "setting the mask" {
  var process = start()
  process.begin_call(first, sleep, mask: SignalSet.of([12]))
  process.set_mask(first, SignalSet.of([15]))
  expect waits_with(process, [15])
  process.finish_call(first, 0)
  expect process.mask(first) == own_mask

  process.begin_call(first, sleep)
  process.set_mask(first, SignalSet.of([15]))
  process.finish_call(first, 0)
  expect blocks(process, [15])
}

test "one at a time" {
  var process = start()
  second = add_thread(edit process, 0x8000)
  process.begin_call(second, sleep, mask: SignalSet {})
  _ = process.send(40, 5)
  _ = process.send(40, 6)
  expect woken(edit process) == [second]
  expect step(edit process, 40, :failed, value: 5, id: second) == 0x8140
  process.return_from_handler(second)
  expect not process.has_pending(first) and not process.has_pending(second)

  process.begin_call(second, sleep, mask: SignalSet {})
  expect woken(edit process) == [second]
  expect step(edit process, 40, :failed, value: 6, id: second) == 0x8140
}
