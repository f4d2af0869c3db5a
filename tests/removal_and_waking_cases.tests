// The owner's worked cases for removing a thread, and for naming threads to wake.
import signals {
  Call, Delivery, NoRoomForFrame, Process, Registers, Signal, SignalSet, Step, ThreadId,
}
import ./helpers { handling, stack_at, woken }

const sleep = Call { address: 0x1000, policy: :always_fail }

fn add_thread(edit process: Process, mask: SignalSet = SignalSet {}) -> ThreadId {
  process.add_thread(Registers { pc: 0x1004, sp: 0x7200 }, stack_at(0x7000), mask)
}

fn to_kernel(signal: Signal, value: u64 = 0) -> Step { :default_action(Delivery { signal, value }) }

test "a kill is passed on" {
  var process = Process(queue_capacity: 1)
  ids = List.filled_by(3, _ => add_thread(edit process))
  for (signal, value) in [(19, 4), (9, 7), (10, 0), (40, 0)] {
    expect process.send_to(ids[0], signal, u64(value)) == :added
  }

  process.remove_thread(ids[0])
  expect woken(edit process) == [ids[1]]
  expect process.step(ids[1]) == to_kernel(9, 7)
  expect process.step(ids[1]) == to_kernel(19, 4)
  expect process.step(ids[1]) == :idle
  expect not process.has_pending(ids[2]) and process.send_to(ids[2], 40) == :added
}

test "it merges" {
  var process = Process(queue_capacity: 1)
  ids = List.filled_by(2, _ => add_thread(edit process))
  _ = process.send_to(ids[1], 9, 7)
  _ = process.send(9, 8)
  process.remove_thread(ids[1])
  expect woken(edit process) == [ids[0]]
  expect process.step(ids[0]) == to_kernel(9, 8)
  expect process.step(ids[0]) == :idle
}

test "no thread is left" {
  var process = Process(queue_capacity: 1, uncatchable: SignalSet.of([31]))
  only = add_thread(edit process)
  _ = process.send_to(only, 31, 7)
  _ = process.send_to(only, 9)
  process.remove_thread(only)
  expect woken(edit process).is_empty()

  next = add_thread(edit process, SignalSet.all())
  expect woken(edit process) == [next]
  expect process.step(next) == to_kernel(31, 7)
  process.set_mask(next, SignalSet {})
  expect not process.has_pending(next)
}

test "one step at a time" {
  var process = handling([12])
  process.set_action(10, :ignore)
  id = add_thread(edit process, SignalSet.of([10, 12]))
  for signal in [10, 12] { _ = process.send_to(id, signal) }
  process.begin_call(id, sleep, mask: SignalSet {})
  expect woken(edit process) == [id]
  expect process.step(id) == :discarded(Delivery { signal: 10, value: 0 })
  expect woken(edit process) == [id]
  expect process.step(id) == :entered_handler(Delivery { signal: 12, value: 0 }, :failed)
  expect process.registers(id).sp == 0x7140 and woken(edit process).is_empty()
  process.return_from_handler(id)
  expect Int.wrap(process.registers(id).general[0]) == -4
  expect process.mask(id) == SignalSet.of([10, 12])
}

test "a wait with no mask, and a step that fails" {
  var process = handling([20])
  id = add_thread(edit process)
  process.registers(id).sp = 0x7010
  process.begin_call(id, sleep)
  for signal in [17, 18, 20] { _ = process.send_to(id, signal) }
  expect woken(edit process) == [id]
  expect process.step(id) == to_kernel(17) and woken(edit process) == [id]
  expect process.step(id) == to_kernel(18) and woken(edit process) == [id]
  expect process.step(id) fails NoRoomForFrame { signal: 20 }
  expect woken(edit process).is_empty() and process.has_pending(id)
}

test "a reused id" {
  var process = Process(queue_capacity: 1)
  ids = List.filled_by(3, _ => add_thread(edit process))
  for id in ids { _ = process.send_to(id, 10) }
  process.remove_thread(ids[1])
  expect add_thread(edit process) == ThreadId(1)
  _ = process.send_to(ids[1], 10)
  expect woken(edit process) == [ids[0], ids[2], ids[1]]
}

test "a new thread isn't woken ahead of one that got its signal first" {
  var process = Process(queue_capacity: 1)
  ids = List.filled_by(2, _ => add_thread(edit process))
  _ = process.send_to(ids[0], 10)
  process.remove_thread(ids[0])
  _ = process.send_to(ids[1], 10)
  expect add_thread(edit process) == ThreadId(0)
  _ = process.send_to(ids[0], 10)
  expect woken(edit process) == [ids[1], ids[0]]
}

// A search of the wake list at each removal would take 20 billion steps.
test "many reused ids" {
  count = 200_000
  var process = Process(queue_capacity: 1)
  ids = List.filled_by(count, _ => add_thread(edit process))
  for id in ids { _ = process.send_to(id, 10) }
  for id in reverse ids {
    process.remove_thread(id)
    expect add_thread(edit process) == id
    _ = process.send_to(id, 10)
  }

  expect woken(edit process) == ids.reversed()
}
