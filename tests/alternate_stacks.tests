// The ordinary stack is from 0x7000 to 0x7400.
import signals { Process, Stack, StackRefusal, ThreadId }
import ./helpers { handling, spawn, stack_at }

test "an alternate stack is given, edited in place, replaced and taken away" {
  var process = handling([])
  (id, other) = (spawn(edit process), spawn(edit process))
  expect process.alternate_stack(id) is none
  expect process.remove_alternate_stack(id) succeeds

  process.set_alternate_stack(id, stack_at(0x5000))
  if edit process.alternate_stack(id) is some(stack) { stack.bytes[3] = 7 }
  expect process.alternate_stack(id) is some(edited) and edited.bytes[..4] == [0, 0, 0, 7]
  expect process.alternate_stack(other) is none and process.stack(id) == stack_at(0x7000, 1024)

  process.set_alternate_stack(id, stack_at(0x5100))
  expect process.alternate_stack(id) == stack_at(0x5100)
  process.remove_alternate_stack(id)
  expect process.alternate_stack(id) is none
}

fn is_on_it_at(edit process: Process, id: ThreadId, sp: u64) -> Bool {
  process.registers(id).sp = sp
  process.is_on_alternate_stack(id)
}

test "a thread is on the lowest stack whose top is at or above sp, or else on the ordinary one" {
  // Each row has the alternate stack's base, and the first and last sp that count as on it.
  highest = u64.max_value()
  rows: [(u64, u64, u64); 3] = [
    (0x5000, 0, 0x5200),
    (0x9000, 0x7401, 0x9200),
    (highest - 511, 0x7401, highest),
  ]
  for (base, first, last) in rows {
    var process = handling([])
    id = spawn(edit process)
    process.set_alternate_stack(id, stack_at(base))
    for sp in [0, 0x5000, 0x5200, 0x5201, 0x7000, 0x7400, 0x7401, 0x9200, 0x9201, highest] {
      expect is_on_it_at(edit process, id, sp) == (first <= sp <= last)
    }
  }
}

// Returns none if the stack is accepted.
fn refusal_of(edit process: Process, id: ThreadId, stack: Stack) -> StackRefusal? {
  before = copy process.alternate_stack(id)
  process.set_alternate_stack(id, stack) catch refusal {
    expect process.alternate_stack(id) == before
    return refusal
  }

  none
}

test "the first refusal that applies is given, and changes nothing" {
  var process = handling([])
  id = spawn(edit process)
  process.registers(id).sp = 0x5100
  expect refusal_of(edit process, id, stack_at(0x5000)) is none
  expect refusal_of(edit process, id, stack_at(0x7100, 8)) == :in_use
  expect process.remove_alternate_stack(id) fails :in_use
  expect process.alternate_stack(id) == stack_at(0x5000)

  process.registers(id).sp = 0x7400
  expect refusal_of(edit process, id, stack_at(0x7100, 8)) == :unusable
  expect refusal_of(edit process, id, stack_at(0x7100)) == :meets_ordinary
}

test "one byte between the stacks is enough, and addresses don't wrap" {
  var process = handling([])
  id = spawn(edit process)
  expect refusal_of(edit process, id, stack_at(0x6dff)) is none
  expect refusal_of(edit process, id, stack_at(0x7401)) is none
  expect refusal_of(edit process, id, stack_at(0x6000, 0x2000)) == :meets_ordinary
  expect refusal_of(edit process, id, stack_at(0, 0)) == :unusable
  expect refusal_of(edit process, id, stack_at(u64.max_value() - 510)) == :unusable

  process.stack(id).base = 0
  process.registers(id).sp = 1024
  expect refusal_of(edit process, id, stack_at(u64.max_value() - 511)) is none

  // Nothing stops an ordinary stack from ending beyond 2^64.
  process.remove_alternate_stack(id)
  process.stack(id).base = u64.max_value() - 99
  expect refusal_of(edit process, id, stack_at(u64.max_value() - 511)) == :meets_ordinary
  expect refusal_of(edit process, id, stack_at(0)) is none
}
