import signals { Delivery, Process, SignalSet, ThreadId }
import ./helpers { handle_in_turn, handling, sleep_call, spawn, step_into, to_kernel, woken }

fn recipients(process: Process, ids: [ThreadId]) -> List<ThreadId> {
  ids.filter(id => process.has_pending(id))
}

test "the first thread that doesn't block a signal is its only recipient" {
  var process = handling([10])
  ids = [spawn(edit process, blocked: [10]), spawn(edit process), spawn(edit process)]
  expect process.send(10, 1) == :added and process.send(10, 2) == :merged
  expect recipients(process, ids) == [ids[1]] and process.step(ids[2]) == :idle
  expect handle_in_turn(edit process, ids[1]) == [(10, 1)]
  expect recipients(process, ids).is_empty()
}

test "a signal that everyone blocks goes to the first thread to unblock it" {
  var process = handling([10])
  ids = [spawn(edit process, blocked: [10]), spawn(edit process, blocked: [10])]
  _ = process.send(10)
  expect recipients(process, ids).is_empty()
  process.set_mask(ids[1], SignalSet {})
  process.set_mask(ids[0], SignalSet {})
  expect recipients(process, ids) == [ids[1]]
}

test "a signal waits for a thread that doesn't exist yet" {
  var process = handling([10])
  _ = process.send(10, 5)
  id = spawn(edit process)
  expect handle_in_turn(edit process, id) == [(10, 5)]
}

test "a recipient that blocks a signal passes it on, unless it was sent to that thread" {
  var process = handling([10, 11, 12])
  (first, second) = (spawn(edit process), spawn(edit process))
  _ = process.send(10)
  _ = process.send_to(first, 11)
  _ = process.send(12)
  process.set_mask(first, SignalSet.all())
  expect handle_in_turn(edit process, second) == [(10, 0), (12, 0)]
  process.set_mask(first, SignalSet {})
  expect handle_in_turn(edit process, first) == [(11, 0)]
}

test "while one thread handles a queued signal, the next in line goes to another" {
  var process = handling([40])
  ids = [spawn(edit process), spawn(edit process)]
  for value in u64(1)..=3 { _ = process.send(40, value) }
  expect process.step(ids[0]) == :entered_handler(Delivery { signal: 40, value: 1 }, none)
  expect process.step(ids[1]) == :entered_handler(Delivery { signal: 40, value: 2 }, none)
  expect recipients(process, ids).is_empty()
  process.return_from_handler(ids[1])
  expect handle_in_turn(edit process, ids[1]) == [(40, 3)]
}

test "a queued signal keeps its order, whether it's sent to the thread or the process" {
  var process = handling([40])
  id = spawn(edit process)
  _ = process.send(40, 1)
  _ = process.send_to(id, 40, 2)
  _ = process.send_to(id, 40, 3)
  _ = process.send(40, 4)
  expect handle_in_turn(edit process, id) == [(40, 1), (40, 2), (40, 3), (40, 4)]
}

test "an ordinary signal for a thread doesn't merge with one for the process" {
  var process = handling([10])
  id = spawn(edit process)
  expect process.send(10, 1) == :added and process.send_to(id, 10, 2) == :added
  expect handle_in_turn(edit process, id) == [(10, 2), (10, 1)]
}

test "a thread's own send doesn't wait for an older one that has another recipient" {
  var process = handling([40])
  (first, second) = (spawn(edit process), spawn(edit process))
  _ = process.send(40, 1)
  _ = process.send_to(second, 40, 2)
  expect handle_in_turn(edit process, second) == [(40, 2)]
  process.set_mask(first, SignalSet.all())
  expect handle_in_turn(edit process, second) == [(40, 1)]
}

test "a slow recipient keeps the process's signal from a thread that waits for it" {
  var process = handling([10])
  (slow, waiter) = (spawn(edit process), spawn(edit process, blocked: [10]))
  _ = process.send(10, 1)
  expect woken(edit process) == [slow]
  process.begin_call(waiter, sleep_call, mask: SignalSet {})
  expect process.send(10, 2) == :merged and woken(edit process).is_empty()
  process.set_mask(slow, SignalSet.of([10]))
  expect woken(edit process) == [waiter]
  _ = step_into(edit process, waiter, 10, value: 1, outcome: :failed)
}

test "a recipient with no room for a frame keeps its signals, until the kernel acts" {
  var process = handling([1])
  (full, roomy) = (spawn(edit process, stack_size: 0), spawn(edit process))
  expect process.send(1) == :added and process.send(15) == :added
  expect process.step(full) fails signals.NoRoomForFrame { signal: 1 }
  expect not process.has_pending(roomy)
  process.remove_thread(full)
  expect process.step(roomy) == :entered_handler(Delivery { signal: 1, value: 0 }, none)
  expect process.step(roomy) == to_kernel(15)
}
