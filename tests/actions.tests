import signals { Action, Delivery, Handler, Process, QueueFull, SignalSet, Uncatchable }
import ./helpers { handle_in_turn, handling, plain_handler, spawn, stack_base, to_kernel }

test "an ignored signal is dropped as it's sent" {
  var process = handling([])
  id = spawn(edit process)
  process.set_action(40, :ignore)
  expect process.send(40) == :ignored and process.send_to(id, 40) == :ignored
  expect not process.has_pending(id)
}

test "an ignored signal that's blocked waits, and gets the action that it has when it's taken" {
  var process = handling([])
  id = spawn(edit process, blocked: [10, 11])
  process.set_action(10, :ignore)
  process.set_action(11, :ignore)
  expect process.send(10, 1) == :added and process.send_to(id, 11, 2) == :added
  process.set_action(11, :handle(plain_handler))
  process.set_mask(id, SignalSet {})
  expect process.step(id) == :discarded(Delivery { signal: 10, value: 1 })
  expect handle_in_turn(edit process, id) == [(11, 2)]
}

test "ignoring a signal discards it everywhere, and frees its room in the queue" {
  var process = handling([40, 41])
  (open, closed) = (spawn(edit process), spawn(edit process, blocked: [40]))
  for _ in 0..4 {
    expect process.send(40) == :added and process.send_to(closed, 40) == :added
  }

  expect process.send(41) fails QueueFull {}

  process.set_action(40, :ignore)
  process.set_mask(closed, SignalSet {})
  expect not process.has_pending(open) and not process.has_pending(closed)
  for _ in 0..8 { expect process.send(41) == :added }
}

test "kill and stop can't be ignored or handled" {
  var process = handling([])
  signal = each(9, 19)
  expect process.set_action(signal, each(Action.ignore, :handle(plain_handler))) fails Uncatchable {
    ..,
  }

  expect process.action(signal) == :default
  expect process.set_action(signal, :default) succeeds
}

test "kill and stop can't be blocked by a new thread, a handler or a forged frame" {
  most = SignalSet.all().minus(9).minus(19)
  var process = handling([10], Handler { ..plain_handler, mask: SignalSet.all() })
  id = spawn(edit process, blocked: [9, 19])
  expect process.mask(id).is_empty()

  _ = process.send(10)
  _ = process.step(id)
  expect process.mask(id) == most

  frame = Int(process.registers(id).sp - stack_base)
  process.stack(id).bytes.store_le64(frame + signals.frame_mask_offset, u64.max_value())
  process.return_from_handler(id)
  expect process.mask(id) == most
}

test "a kill isn't held up by a lower signal whose frame doesn't fit" {
  var process = handling([1])
  id = spawn(edit process, stack_size: 0)
  _ = process.send(1)
  _ = process.send(9)
  expect process.step(id) == to_kernel(9)
}

test "a kernel can choose its own uncatchable signals" {
  var process = Process(queue_capacity: 0, uncatchable: SignalSet.of([17]))
  id = spawn(edit process, blocked: [9, 17])
  expect process.mask(id) == SignalSet.of([9])
  expect process.set_action(9, :ignore) succeeds
}

test "it's the kernel's own uncatchable signals that are taken first" {
  var process = Process(queue_capacity: 0, uncatchable: SignalSet.of([30]))
  id = spawn(edit process)
  for signal in [2, 9, 19, 30] { _ = process.send(signal) }
  for signal in [30, 2, 9, 19] { expect process.step(id) == to_kernel(signal) }
}

test "a full queue can't hold off an uncatchable signal" {
  var process = Process(queue_capacity: 1, uncatchable: SignalSet.of([1, 31]))
  id = spawn(edit process)
  process.set_mask(id, SignalSet.all())
  expect process.send(41) == :added
  expect process.send(40) fails QueueFull {}
  expect process.send(31, 7) == :added
  expect process.step(id) == to_kernel(31, 7)
}

test "any ordinary signal may be uncatchable, and needs no room in the queue" {
  signal = each(1..=31)
  var process = Process(queue_capacity: 0, uncatchable: SignalSet.of([signal]))
  id = spawn(edit process, blocked: [signal])
  expect process.send(signal, 1) == :added and process.send_to(id, signal, 2) == :added
  expect process.step(id) == to_kernel(signal, 2)
  expect process.step(id) == to_kernel(signal, 1)
}

test "with no uncatchable signals, 9 can be handled and blocked" {
  var process = Process(queue_capacity: 0, uncatchable: SignalSet {})
  expect process.set_action(9, :handle(plain_handler)) succeeds
  id = spawn(edit process, blocked: [9])
  expect process.send(9) == :added
  expect not process.has_pending(id)
}
