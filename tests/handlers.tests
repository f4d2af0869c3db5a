import signals { BadFrame, Delivery, Handler, NoRoomForFrame, Registers, Signal, SignalSet }
import ./helpers {
  handle_in_turn, handling, plain_handler, spawn, stack_base, step_into, to_kernel,
}

test "a handler starts with its arguments, on a frame, with more blocked" {
  var process = handling([10], Handler { ..plain_handler, mask: SignalSet.of([12]) })
  id = spawn(edit process, blocked: [3])
  expect not process.has_pending(id) and process.step(id) == :idle
  expect process.send_to(id, 10, 77) == :added and process.has_pending(id)
  expect process.step(id) == :entered_handler(Delivery { signal: 10, value: 77 }, none)

  registers = process.registers(id)
  expect registers.pc == 0x2000 and registers.sp == 0x7140
  expect registers.general[..4] == [10, 77, 0x7140, 9] and registers.general[15] == 0x3000
  expect process.mask(id) == SignalSet.of([3, 10, 12]) and not process.has_pending(id)
}

test "a signal with no handler is left to the kernel" {
  var process = handling([])
  id = spawn(edit process)
  before = process.registers(id)
  _ = process.send_to(id, 15, 4)
  expect process.step(id) == to_kernel(15, 4)
  expect process.registers(id) == before and not process.has_pending(id)
}

test "blocked signals wait, and then come lowest first, merged or in order" {
  var process = handling([2, 40, 41])
  id = spawn(edit process, blocked: [2, 40, 41])
  sends: List<(Signal, u64)> = [(41, 1), (40, 2), (2, 3), (40, 4), (2, 5), (40, 6)]
  for (signal, value) in sends {
    expect process.send_to(id, signal, value) == if value == 5 { :merged } else { :added }
  }

  expect not process.has_pending(id) and process.step(id) == :idle
  process.set_mask(id, SignalSet {})
  expect handle_in_turn(edit process, id) == [(2, 3), (40, 2), (40, 4), (40, 6), (41, 1)]
}

test "a handler is interrupted by its own signal only if it's reentrant" {
  is_reentrant = each(false, true)
  var process = handling([10], Handler { ..plain_handler, is_reentrant })
  id = spawn(edit process)
  _ = process.send_to(id, 10)
  _ = process.step(id)
  _ = process.send_to(id, 10)
  expect process.has_pending(id) == is_reentrant
}

// At each level the thread scrambles its registers and its mask, and uses some more of its stack.
test "nested handlers unwind bit for bit" (levels: List<(Registers, SignalSet, u8)>) {
  var process = handling([10]), expected = List<(Registers, SignalSet, u64)>()
  id = spawn(edit process, stack_size: 512 * levels.size)
  for (registers, mask, used) in levels {
    sp = process.registers(id).sp - u64(used)
    start = Int(sp - stack_base)
    process.stack(id).bytes[start..start + used].fill(0xff)
    process.registers(id) = Registers { ..registers, sp }
    process.set_mask(id, mask.minus(10))
    before = (process.registers(id), process.mask(id))

    _ = process.send_to(id, 10)
    expect process.step(id) is :entered_handler(_, _)
    expected.push((before.0, before.1, process.registers(id).sp))
  }

  for (registers, mask, frame) in reverse expected {
    process.registers(id).sp = frame
    process.return_from_handler(id)
    expect process.registers(id) == registers and process.mask(id) == mask
  }
}

test "a handler can change what it returns to" {
  var process = handling([10])
  id = spawn(edit process)
  _ = process.send_to(id, 10)
  _ = process.step(id)

  frame = Int(process.registers(id).general[signals.frame_register] - stack_base)
  process.stack(id).bytes.store_le64(frame + signals.frame_pc_offset, 0x200)
  process.stack(id).bytes.store_le64(frame + signals.frame_general_offset + 8 * 3, 42)
  process.stack(id).bytes.store_le64(frame + signals.frame_mask_offset, 0b10)
  process.return_from_handler(id)
  expect process.registers(id).pc == 0x200 and process.registers(id).general[3] == 42
  expect process.mask(id) == SignalSet.of([2])
}

test "a return leaves its frame on the stack, where it can be used again" {
  var process = handling([10])
  id = spawn(edit process)
  before = process.registers(id)
  _ = process.send(10)
  expect step_into(edit process, id, 10) == 0x7140
  expect process.registers(id).general[signals.link_register] == 0x3000
  expect signals.frame_flags_offset == 48
  process.stack(id).bytes.store_le64(0x140 + signals.frame_flags_offset, 3)
  restored = Registers { ..before, pc: 0x1004, sp: 0x7200, flags: 3 }
  process.return_from_handler(id)
  expect process.registers(id) == restored and process.mask(id).is_empty()

  process.registers(id) = Registers { ..restored, pc: 0x1008, sp: 0x7140, flags: 0 }
  process.set_mask(id, SignalSet.of([12]))
  process.return_from_handler(id)
  expect process.registers(id) == restored and process.mask(id).is_empty()
}

test "a signal whose frame doesn't fit can still be taken once the stack has grown" {
  var process = handling([40])
  id = spawn(edit process, stack_size: 183)
  before = (process.registers(id), process.stack(id), process.mask(id))
  _ = process.send_to(id, 40, 7)
  expect process.step(id) fails NoRoomForFrame { signal: 40 }
  expect (process.registers(id), process.stack(id), process.mask(id)) == before

  edit stack = process.stack(id)
  stack.base -= 16
  stack.bytes = List.filled(16, u8(0)) + stack.bytes
  expect handle_in_turn(edit process, id) == [(40, 7)]
}

test "a return with the wrong stack pointer is refused, and changes nothing" {
  var process = handling([10])
  id = spawn(edit process)
  _ = process.send_to(id, 10)
  _ = process.step(id)

  sp = each(u64(0), 0x7130, 0x7141, 0x7200, u64.max_value() - 15)
  process.registers(id).sp = sp
  before = (process.registers(id), process.mask(id))
  expect process.return_from_handler(id) fails BadFrame { .. }
  expect (process.registers(id), process.mask(id)) == before
}

test "a burst of a reentrant signal is taken in order, so the newest handler runs first" {
  var process = handling([40], Handler { ..plain_handler, is_reentrant: true })
  id = spawn(edit process, stack_size: 3 * 192)
  for value in u64(1)..=3 { _ = process.send(40, value) }
  while process.has_pending(id) { _ = process.step(id) }
  for value in [u64(3), 2, 1] {
    expect process.registers(id).general[signals.value_register] == value
    process.return_from_handler(id)
  }
}

test "sp doesn't wrap, so 0 isn't the top of a stack that ends with the address space" {
  var process = handling([10])
  id = spawn(edit process)
  process.stack(id).base = u64.max_value() - 511
  process.registers(id).sp = 0
  _ = process.send(10)
  expect process.step(id) fails NoRoomForFrame { signal: 10 }
  process.registers(id).sp = u64.max_value() - 15
  expect handle_in_turn(edit process, id) == [(10, 0)]
}
