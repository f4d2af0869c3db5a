import signals { Delivery, NoRoomForFrame, Process, SignalSet, ThreadId }
import ./helpers { handle_in_turn, handling, read_call, sleep_call, spawn, to_kernel, woken }

test "each recipient is named once, in the order it got a signal" {
  var process = handling([10, 11])
  ids = [spawn(edit process), spawn(edit process), spawn(edit process)]
  _ = process.send_to(ids[2], 10)
  _ = process.send(10)
  _ = process.send_to(ids[2], 11)
  expect woken(edit process) == [ids[2], ids[0]]
  expect woken(edit process).is_empty()
}

test "a blocked signal wakes nobody until it's unblocked" {
  var process = handling([10])
  id = spawn(edit process, blocked: [10])
  _ = if each(false, true) { process.send(10) } else { process.send_to(id, 10) }
  expect woken(edit process).is_empty()
  process.set_mask(id, SignalSet {})
  expect woken(edit process) == [id]
}

test "when a recipient blocks its signals, the threads that get them are woken" {
  var process = handling([10, 11])
  ids = [spawn(edit process), spawn(edit process, blocked: [10]), spawn(edit process)]
  _ = process.send(10)
  _ = process.send(11)
  expect woken(edit process) == [ids[0]]
  process.set_mask(ids[0], SignalSet.all())
  expect woken(edit process) == [ids[2], ids[1]]
}

test "a thread that has already taken its signal isn't woken" {
  var process = handling([10])
  id = spawn(edit process)
  _ = process.send(10)
  expect handle_in_turn(edit process, id) == [(10, 0)]
  expect woken(edit process).is_empty()
}

test "a thread keeps its place, even if a step has taken the signal that it joined for" {
  var process = handling([])
  ids = [spawn(edit process), spawn(edit process)]
  for id in ids { _ = process.send_to(id, 17) }
  expect process.step(ids[0]) == to_kernel(17)
  _ = process.send_to(ids[0], 18)
  expect woken(edit process) == [ids[0], ids[1]]
}

test "a waiting thread is named again after a step discards one of its two signals" {
  var process = handling([12])
  process.set_action(10, :ignore)
  id = spawn(edit process, blocked: [10, 12])
  for signal in [10, 12] { _ = process.send_to(id, signal) }
  process.begin_call(id, sleep_call, mask: SignalSet {})
  expect woken(edit process) == [id]
  expect process.step(id) == :discarded(Delivery { signal: 10, value: 0 })
  expect woken(edit process) == [id]
  expect process.step(id) == :entered_handler(Delivery { signal: 12, value: 0 }, :failed)
  expect process.registers(id).sp == 0x7140 and woken(edit process).is_empty()
  process.return_from_handler(id)
  expect Int.wrap(process.registers(id).general[0]) == -4
  expect process.mask(id) == SignalSet.of([10, 12])
}

test "a waiting thread is named again for each signal, but not after a step that fails" {
  var process = handling([20])
  id = spawn(edit process)
  process.registers(id).sp = 0x7010
  process.begin_call(id, sleep_call)
  for signal in [17, 18, 20] { _ = process.send_to(id, signal) }
  expect woken(edit process) == [id]
  expect process.step(id) == to_kernel(17) and woken(edit process) == [id]
  expect process.step(id) == to_kernel(18) and woken(edit process) == [id]
  expect process.step(id) fails NoRoomForFrame { signal: 20 }
  expect woken(edit process).is_empty() and process.has_pending(id)
}

test "a waiting thread that's named again goes behind the others" {
  var process = handling([])
  ids = [spawn(edit process), spawn(edit process)]
  process.begin_call(ids[0], read_call)
  for (id, signal) in [(ids[0], 17), (ids[0], 18), (ids[1], 17)] { _ = process.send_to(id, signal) }
  expect process.next_to_wake() == ids[0] and process.step(ids[0]) is :default_action(_)
  expect woken(edit process) == [ids[1], ids[0]]
}

test "a thread that reuses an id doesn't get the removed one's place in the wake list" {
  var process = Process(queue_capacity: 1)
  ids = List.filled_by(3, _ => spawn(edit process))
  for id in ids { _ = process.send_to(id, 10) }
  process.remove_thread(ids[1])
  expect spawn(edit process) == ThreadId(1)
  _ = process.send_to(ids[1], 10)
  expect woken(edit process) == [ids[0], ids[2], ids[1]]
}

test "a new thread isn't woken ahead of one that got its signal first" {
  var process = Process(queue_capacity: 1)
  ids = List.filled_by(2, _ => spawn(edit process))
  _ = process.send_to(ids[0], 10)
  process.remove_thread(ids[0])
  _ = process.send_to(ids[1], 10)
  expect spawn(edit process) == ThreadId(0)
  _ = process.send_to(ids[0], 10)
  expect woken(edit process) == [ids[1], ids[0]]
}
