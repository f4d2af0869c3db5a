import signals { Call, Delivery, ThreadId }
import ./helpers { handle_in_turn, handling, read_call, spawn, woken }

test "a removed thread's own signals go with it, and the process's are passed on" {
  var process = handling([10, 11])
  (first, second) = (spawn(edit process), spawn(edit process))
  _ = process.send(10, 1)
  _ = process.send_to(first, 11, 2)
  process.remove_thread(first)
  expect not process.has_thread(first) and process.has_thread(second)
  expect woken(edit process) == [second]
  expect handle_in_turn(edit process, second) == [(10, 1)]
}

test "a kill is passed from thread to thread, for as long as they're removed" {
  var process = handling([])
  ids = List.filled_by(6, _ => spawn(edit process))
  _ = process.send_to(ids[0], 9, 7)
  for id in ids[..5] { process.remove_thread(id) }
  expect woken(edit process) == [ids[5]]
  expect process.step(ids[5]) == :default_action(Delivery { signal: 9, value: 7 })
}

test "even a kill waits, while there's no thread to take it" {
  var process = handling([])
  process.remove_thread(spawn(edit process))
  _ = process.send(9)
  expect woken(edit process).is_empty()
  expect process.step(spawn(edit process)) is :default_action(_)
}

test "a thread that reuses an id starts afresh, and the old one's room in the queue is free" {
  var process = handling([40])
  for _ in 0..3 {
    id = spawn(edit process)
    expect id == ThreadId(0) and not process.has_pending(id) and process.call(id) is none
    for _ in 0..8 { expect process.send_to(id, 40) == :added }
    process.begin_call(id, read_call)
    process.remove_thread(id)
  }

  expect not process.has_thread(ThreadId(1))
}
