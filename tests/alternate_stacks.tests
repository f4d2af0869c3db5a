// The ordinary stack is from 0x7000 to 0x7200.
import signals {
  BadFrame, Handler, NoRoomForFrame, Process, SignalSet, Stack, StackRefusal, ThreadId,
}
import ./helpers {
  alternate_frame_word, fault_into, handling, plain_handler, spawn, spawn_with_alternate, stack_at,
  step_into,
}

test "an alternate stack is given, edited in place, replaced and taken away" {
  var process = handling([])
  (id, other) = (spawn(edit process), spawn(edit process))
  expect process.alternate_stack(id) is none
  expect process.remove_alternate_stack(id) succeeds

  process.set_alternate_stack(id, stack_at(0x5000))
  if edit process.alternate_stack(id) is some(stack) { stack.bytes[3] = 7 }
  expect process.alternate_stack(id) is some(edited) and edited.bytes[..4] == [0, 0, 0, 7]
  expect process.alternate_stack(other) is none and process.stack(id) == stack_at(0x7000)

  process.set_alternate_stack(id, stack_at(0x5100))
  expect process.alternate_stack(id) == stack_at(0x5100)
  process.remove_alternate_stack(id)
  expect process.alternate_stack(id) is none
}

fn is_on_it_at(edit process: Process, id: ThreadId, sp: u64) -> Bool {
  process.registers(id).sp = sp
  process.is_on_alternate_stack(id)
}

test "a thread is on the lowest stack whose top is at or above sp, or else on the ordinary one" {
  // Each row has the alternate stack's base, and the first and last sp that count as on it.
  highest = u64.max_value()
  rows: [(u64, u64, u64); 3] = [
    (0x5000, 0, 0x5200),
    (0x9000, 0x7201, 0x9200),
    (highest - 511, 0x7201, highest),
  ]
  for (base, first, last) in rows {
    var process = handling([])
    id = spawn(edit process)
    process.set_alternate_stack(id, stack_at(base))
    for sp in [0, 0x5000, 0x5200, 0x5201, 0x7000, 0x7200, 0x7201, 0x9200, 0x9201, highest] {
      expect is_on_it_at(edit process, id, sp) == (first <= sp <= last)
    }
  }
}

// Returns none if the stack is accepted.
fn refusal_of(edit process: Process, id: ThreadId, stack: Stack) -> StackRefusal? {
  before = copy process.alternate_stack(id)
  process.set_alternate_stack(id, stack) catch refusal {
    expect process.alternate_stack(id) == before
    return refusal
  }

  none
}

test "the first refusal that applies is given, and changes nothing" {
  var process = handling([])
  id = spawn(edit process)
  process.registers(id).sp = 0x5100
  expect refusal_of(edit process, id, stack_at(0x5000)) is none
  expect refusal_of(edit process, id, stack_at(0x7100, 8)) == :in_use
  expect process.remove_alternate_stack(id) fails :in_use
  expect process.alternate_stack(id) == stack_at(0x5000)

  process.registers(id).sp = 0x7200
  expect refusal_of(edit process, id, stack_at(0x7100, 8)) == :unusable
  expect refusal_of(edit process, id, stack_at(0x7100)) == :meets_ordinary
}

test "a new stack has to hold an aligned frame, end by 2^64 and not meet the ordinary one" {
  var process = handling([10], on_alternate: [11, 12])
  id = spawn_with_alternate(edit process)
  for base in [u64(0x6e00), 0x7100, 0x7200] {
    expect process.set_alternate_stack(id, stack_at(base)) fails :meets_ordinary
  }

  for stack in [stack_at(0x5000, 183), stack_at(0x5008, 184), stack_at(u64.wrap(-256))] {
    expect process.set_alternate_stack(id, stack) fails :unusable
  }

  process.set_alternate_stack(id, stack_at(0x5000, 184))
  expect fault_into(edit process, id, 11) == 0x5000
  process.return_from_handler(id)
  process.set_alternate_stack(id, stack_at(u64.wrap(-512)))
  expect fault_into(edit process, id, 11) == u64.wrap(-192)
  process.return_from_handler(id)
  expect process.registers(id).sp == 0x7200
}

test "a refusal says why in words" {
  var process = handling([])
  id = spawn(edit process)
  expect refusal_of(edit process, id, stack_at(0x5000, 183)) is some(small)
    and "{small}" == "the alternate stack can't hold a frame, or ends beyond 2^64"
  expect refusal_of(edit process, id, stack_at(0x7200)) is some(near)
    and "{near}" == "the alternate stack overlaps or touches the ordinary one"
}

test "one byte between the stacks is enough, and addresses don't wrap" {
  var process = handling([])
  id = spawn(edit process)
  expect refusal_of(edit process, id, stack_at(0x6dff)) is none
  expect refusal_of(edit process, id, stack_at(0x7201)) is none
  expect refusal_of(edit process, id, stack_at(0x6000, 0x2000)) == :meets_ordinary
  expect refusal_of(edit process, id, stack_at(0, 0)) == :unusable
  expect refusal_of(edit process, id, stack_at(u64.max_value() - 510)) == :unusable

  process.stack(id).base = 0
  process.registers(id).sp = 512
  expect refusal_of(edit process, id, stack_at(u64.max_value() - 511)) is none

  // Nothing stops an ordinary stack from ending beyond 2^64.
  process.remove_alternate_stack(id)
  process.stack(id).base = u64.max_value() - 99
  expect refusal_of(edit process, id, stack_at(u64.max_value() - 511)) == :meets_ordinary
  expect refusal_of(edit process, id, stack_at(0)) is none
}

test "only a handler that asks goes on the alternate stack, and each has to ask for itself" {
  var process = handling([10], on_alternate: [11])
  id = spawn_with_alternate(edit process)
  for (signal, frame) in [(10, 0x7140), (11, 0x5140)] {
    _ = process.send(signal)
    _ = process.step(id)
    expect process.registers(id).sp == frame
    process.return_from_handler(id)
    expect process.registers(id).sp == 0x7200
  }

  expect process.wants_alternate_stack(11) and not process.wants_alternate_stack(10)
  process.set_action(11, :handle(plain_handler))
  expect not process.wants_alternate_stack(11)
  process.set_action(11, :ignore, wants_alternate_stack: true)
  expect not process.wants_alternate_stack(11)
}

test "an overflow is handled on the alternate stack, which can't be changed while in use" {
  var process = handling([10], on_alternate: [11, 12])
  id = spawn_with_alternate(edit process, sp: 0x6ff0)
  before = process.registers(id)
  expect fault_into(edit process, id, 11, 0x6fe8) == 0x5140
  expect alternate_frame_word(process, id, signals.frame_pc_offset) == 0x1004
  expect alternate_frame_word(process, id, signals.frame_sp_offset) == 0x6ff0
  expect process.stack(id) == stack_at(0x7000)
  expect process.set_alternate_stack(id, stack_at(0x9000)) fails :in_use
  expect process.remove_alternate_stack(id) fails :in_use

  process.return_from_handler(id)
  expect process.registers(id) == before and process.mask(id).is_empty()
  process.remove_alternate_stack(id)
  expect process.report_fault(id, 11, 0x6fe8) == :fatal(:no_room)
  process.registers(id).sp = 0x7200
  expect fault_into(edit process, id, 11, 0x6fe8) == 0x7140
}

test "once the alternate stack is full, no frame goes on either stack" {
  var process = handling([10], on_alternate: [11, 12])
  id = spawn_with_alternate(edit process)
  _ = process.send(12)
  expect step_into(edit process, id, 12) == 0x5140
  _ = process.send(10)
  expect step_into(edit process, id, 10) == 0x5080
  _ = process.send(11)
  full = copy process.alternate_stack(id)
  expect process.step(id) fails NoRoomForFrame { signal: 11 }

  process.registers(id).sp = 0x4ff0
  expect process.is_on_alternate_stack(id)
  expect process.step(id) fails NoRoomForFrame { signal: 11 }
  expect process.report_fault(id, 11) == :fatal(:no_room)
  expect process.alternate_stack(id) == full and process.stack(id) == stack_at(0x7000)
}

test "a handler may jump out of the alternate stack, which is then free for the next" {
  var process = handling([10], on_alternate: [11, 12])
  id = spawn_with_alternate(edit process, alternate_base: 0x9000, sp: 0x6ff0)
  expect fault_into(edit process, id, 11) == 0x9140
  process.registers(id).sp = 0x7100
  process.set_mask(id, SignalSet {})
  expect not process.is_on_alternate_stack(id)
  _ = process.send(10)
  expect step_into(edit process, id, 10) == 0x7040

  process.registers(id).sp = 0x6ff0
  expect fault_into(edit process, id, 11) == 0x9140
  process.registers(id).sp = 0x8ff0
  expect process.report_fault(id, 12) == :fatal(:no_room)
}

test "a handler that overflows into the ordinary stack has its frame overwritten by the next" {
  var process = handling([], on_alternate: [10, 11])
  id = spawn_with_alternate(edit process, alternate_base: 0x7210)
  _ = process.send(10)
  expect step_into(edit process, id, 10) == 0x7350
  process.registers(id).sp = 0x71f0
  expect not process.is_on_alternate_stack(id)
  expect fault_into(edit process, id, 11) == 0x7350
}

test "a return reads only the stack that the thread is on" {
  var process = handling([10], on_alternate: [11])
  id = spawn_with_alternate(edit process)
  _ = process.report_fault(id, 11)

  // The ordinary stack now has the same frame at the same address, and wins the tie.
  process.stack(id) = process.alternate_stack(id) else panic("it has one")
  process.stack(id).bytes[0x140] = 0
  expect process.return_from_handler(id) fails BadFrame { address: 0x5140 }
  process.stack(id).base = 0x7000
  expect process.return_from_handler(id) succeeds
}

test "an alternate stack that the kernel has spoiled has no room, and the other isn't tried" {
  var process = handling([10], on_alternate: [11])
  id = spawn_with_alternate(edit process)
  spoiled = each(stack_at(0x5000, 183), stack_at(0, 0), stack_at(u64.max_value() - 510))
  if edit process.alternate_stack(id) is some(stack) { stack = spoiled }
  expect process.report_fault(id, 11) == :fatal(:no_room)
  _ = process.send(11)
  expect process.step(id) fails NoRoomForFrame { signal: 11 }
}

test "a signal that has no room holds up a higher one that would fit on the alternate stack" {
  var process = handling([10], on_alternate: [11])
  id = spawn_with_alternate(edit process)
  process.registers(id).sp = 0x7010
  for signal in [11, 10] { _ = process.send(signal) }
  expect process.step(id) fails NoRoomForFrame { signal: 10 }
}

// The pattern stops compiling if Handler gains a field, and so would a kernel that has one like it.
test "a kernel can take a handler apart by its five fields" {
  Handler { entry, return_address: _, mask: _, is_reentrant: _, restarts_calls: _ } = plain_handler
  expect entry == 0x2000
}
