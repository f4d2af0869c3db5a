// The owner's worked cases for faults and the alternate stack.
import signals {
  Call, Delivery, Handler, NoRoomForFrame, Process, Registers, Signal, SignalSet, ThreadId,
}
import ./helpers { plain_handler, stack_at, woken }

const first = ThreadId(0)

fn start(alternate_base: u64 = 0x5000, sp: u64 = 0x7200) -> Process {
  var process = Process(queue_capacity: 8)
  for signal in 10..=12 {
    process.set_action(signal, :handle(plain_handler), wants_alternate_stack: signal != 10)
  }

  id = process.add_thread(Registers { general: [9; 16], pc: 0x1004, sp }, stack_at(0x7000))
  process.set_alternate_stack(id, stack_at(alternate_base))
  process
}

// Expects the handler to be entered with no call to interrupt, and returns its sp.
fn fault(edit process: Process, signal: Signal, value: u64 = 0) -> u64 {
  expect process.report_fault(first, signal, value) == :entered_handler(none)
  expect process.registers(first).pc == plain_handler.entry
  expect process.registers(first).general[..2] == [u64(signal), value]
  process.registers(first).sp
}

// The same, for a step.
fn step(edit process: Process, signal: Signal, value: u64 = 0, id: ThreadId = first) -> u64 {
  expect process.step(id) == :entered_handler(Delivery { signal, value }, none)
  process.registers(id).sp
}

fn saved_word(process: Process, offset: Int) -> u64 {
  stack = process.alternate_stack(first) else panic("it has one")
  stack.bytes.load_le64(Int(process.registers(first).sp - stack.base) + offset)
}

test "an overflow" {
  var process = start(sp: 0x6ff0)
  before = process.registers(first)
  expect fault(edit process, 11, 0x6fe8) == 0x5140
  expect saved_word(process, signals.frame_pc_offset) == 0x1004
  expect saved_word(process, signals.frame_sp_offset) == 0x6ff0
  expect process.stack(first) == stack_at(0x7000)
  expect process.set_alternate_stack(first, stack_at(0x9000)) fails :in_use
  expect process.remove_alternate_stack(first) fails :in_use

  process.return_from_handler(first)
  expect process.registers(first) == before and process.mask(first).is_empty()
  process.remove_alternate_stack(first)
  expect process.report_fault(first, 11, 0x6fe8) == :fatal(:no_room)
  process.registers(first).sp = 0x7200
  expect fault(edit process, 11, 0x6fe8) == 0x7140
}

test "ahead of what's pending" {
  var process = start()
  _ = process.send_to(first, 10)
  _ = process.send_to(first, 11, 5)
  expect fault(edit process, 11, 0x99) == 0x5140
  expect saved_word(process, signals.frame_pc_offset) == 0x1004
  expect step(edit process, 10) == 0x5080
  for _ in 0..2 { process.return_from_handler(first) }
  expect step(edit process, 11, 5) == 0x5140
}

test "the alternate stack fills" {
  var process = start()
  _ = process.send(12)
  expect step(edit process, 12) == 0x5140
  _ = process.send(10)
  expect step(edit process, 10) == 0x5080
  _ = process.send(11)
  full = copy process.alternate_stack(first)
  expect process.step(first) fails NoRoomForFrame { signal: 11 }

  process.registers(first).sp = 0x4ff0
  expect process.is_on_alternate_stack(first)
  expect process.step(first) fails NoRoomForFrame { signal: 11 }
  expect process.report_fault(first, 11) == :fatal(:no_room)
  expect process.alternate_stack(first) == full and process.stack(first) == stack_at(0x7000)
}

// tests/faults.tests has the fault of 32, which panics.
test "fatal faults" {
  var process = start()
  process.set_action(8, :ignore)
  for signal in [4, 8, 9] {
    expect process.report_fault(first, signal) == :fatal(:no_handler)
    expect not process.has_pending(first)
  }

  process.set_mask(first, SignalSet.of([4]))
  expect process.report_fault(first, 4) == :fatal(:blocked)
  expect fault(edit process, 11) == 0x5140
  expect process.report_fault(first, 11) == :fatal(:blocked)
}

test "after a failed step" {
  var process = start(sp: 0x7010)
  process.begin_call(first, Call { address: 0x1000, policy: :ask_handler })
  _ = process.send(10)
  expect process.step(first) fails NoRoomForFrame { signal: 10 }
  expect process.report_fault(first, 11) == :entered_handler(:failed)
  expect process.registers(first).sp == 0x5140
  expect step(edit process, 10) == 0x5080

  for _ in 0..2 { process.return_from_handler(first) }
  registers = process.registers(first)
  expect registers.pc == 0x1004 and registers.sp == 0x7010 and Int.wrap(registers.general[0]) == -4
}

test "jumping out" {
  var process = start(alternate_base: 0x9000, sp: 0x6ff0)
  expect fault(edit process, 11) == 0x9140
  process.registers(first).sp = 0x7100
  process.set_mask(first, SignalSet {})
  expect not process.is_on_alternate_stack(first)
  _ = process.send(10)
  expect step(edit process, 10) == 0x7040

  process.registers(first).sp = 0x6ff0
  expect fault(edit process, 11) == 0x9140
  process.registers(first).sp = 0x8ff0
  expect process.report_fault(first, 12) == :fatal(:no_room)
}

test "refusals" {
  var process = start()
  for base in [u64(0x6e00), 0x7100, 0x7200] {
    expect process.set_alternate_stack(first, stack_at(base)) fails :meets_ordinary
  }

  for stack in [stack_at(0x5000, 183), stack_at(0x5008, 184), stack_at(u64.wrap(-256))] {
    expect process.set_alternate_stack(first, stack) fails :unusable
  }

  process.set_alternate_stack(first, stack_at(0x5000, 184))
  expect fault(edit process, 11) == 0x5000
  process.return_from_handler(first)
  process.set_alternate_stack(first, stack_at(u64.wrap(-512)))
  expect fault(edit process, 11) == u64.wrap(-192)
  process.return_from_handler(first)
  expect process.registers(first).sp == 0x7200
}

test "two threads" {
  var process = start()
  second = process.add_thread(Registers { sp: 0x8200 }, stack_at(0x8000))
  _ = process.send(11, 5)
  expect woken(edit process) == [first]
  expect fault(edit process, 11) == 0x5140
  expect woken(edit process) == [second]
  expect step(edit process, 11, 5, second) == 0x8140

  process.remove_thread(first)
  expect process.add_thread(Registers { sp: 0x7200 }, stack_at(0x7000)) == first
  expect process.alternate_stack(first) is none
}
