import signals { Process, Signal, SignalSet, ThreadId }
import ./helpers { handle_in_turn, handling, read_call, spawn, to_kernel, woken }

test "a removed thread's own signals go with it, and the process's are passed on" {
  var process = handling([10, 11])
  (first, second) = (spawn(edit process), spawn(edit process))
  _ = process.send(10, 1)
  _ = process.send_to(first, 11, 2)
  process.remove_thread(first)
  expect not process.has_thread(first) and process.has_thread(second)
  expect woken(edit process) == [second]
  expect handle_in_turn(edit process, second) == [(10, 1)]
}

test "a removed thread's uncatchable signals pass to the process, with their values" {
  var process = Process(queue_capacity: 1)
  ids = List.filled_by(3, _ => spawn(edit process))
  for (signal, value) in [(19, 4), (9, 7), (10, 0), (40, 0)] {
    expect process.send_to(ids[0], signal, u64(value)) == :added
  }

  process.remove_thread(ids[0])
  expect woken(edit process) == [ids[1]]
  expect process.step(ids[1]) == to_kernel(9, 7)
  expect process.step(ids[1]) == to_kernel(19, 4)
  expect process.step(ids[1]) == :idle
  expect not process.has_pending(ids[2]) and process.send_to(ids[2], 40) == :added
}

test "a removal passes on the process's signals first, and then the thread's uncatchable ones" {
  var process = handling([])
  ids = [spawn(edit process), spawn(edit process, blocked: [10]), spawn(edit process)]
  _ = process.send_to(ids[0], 9, 7)
  _ = process.send(10, 5)
  process.remove_thread(ids[0])
  expect woken(edit process) == [ids[2], ids[1]]
  expect process.step(ids[1]) == to_kernel(9, 7) and process.step(ids[2]) == to_kernel(10, 5)
  expect not process.has_pending(ids[0])
}

test "a kill that's passed on merges with the process's, which keeps its value" {
  var process = Process(queue_capacity: 1)
  ids = List.filled_by(2, _ => spawn(edit process))
  _ = process.send_to(ids[1], 9, 7)
  _ = process.send(9, 8)
  process.remove_thread(ids[1])
  expect woken(edit process) == [ids[0]]
  expect process.step(ids[0]) == to_kernel(9, 8)
  expect process.step(ids[0]) == :idle
}

test "a kill is passed from thread to thread, for as long as they're removed" {
  var process = handling([])
  ids = List.filled_by(6, _ => spawn(edit process))
  _ = process.send_to(ids[0], 9, 7)
  for id in ids[..5] { process.remove_thread(id) }
  expect woken(edit process) == [ids[5]]
  expect process.step(ids[5]) == to_kernel(9, 7)
}

test "the last thread's uncatchable signals wait for a new thread" {
  var process = Process(queue_capacity: 1, uncatchable: SignalSet.of([31]))
  only = spawn(edit process)
  _ = process.send_to(only, 31, 7)
  _ = process.send_to(only, 9)
  process.remove_thread(only)
  expect woken(edit process).is_empty()

  next = spawn(edit process, blocked: List.filled_by(64, n => Signal(n + 1)))
  expect woken(edit process) == [next]
  expect process.step(next) == to_kernel(31, 7)
  process.set_mask(next, SignalSet {})
  expect not process.has_pending(next)
}

test "even a kill waits, while there's no thread to take it" {
  var process = handling([])
  process.remove_thread(spawn(edit process))
  _ = process.send(9)
  expect woken(edit process).is_empty()
  expect process.step(spawn(edit process)) is :default_action(_)
}

test "a thread that reuses an id starts afresh, and the old one's room in the queue is free" {
  var process = handling([40])
  for _ in 0..3 {
    id = spawn(edit process)
    expect id == ThreadId(0) and not process.has_pending(id) and process.call(id) is none
    for _ in 0..8 { expect process.send_to(id, 40) == :added }
    process.begin_call(id, read_call)
    process.remove_thread(id)
  }

  expect not process.has_thread(ThreadId(1))
}
