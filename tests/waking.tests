import signals { Call, SignalSet }
import ./helpers { handle_in_turn, handling, read_call, spawn, woken }

test "each recipient is named once, in the order it got a signal" {
  var process = handling([10, 11])
  ids = [spawn(edit process), spawn(edit process), spawn(edit process)]
  _ = process.send_to(ids[2], 10)
  _ = process.send(10)
  _ = process.send_to(ids[2], 11)
  expect woken(edit process) == [ids[2], ids[0]]
  expect woken(edit process).is_empty()
}

test "a blocked signal wakes nobody until it's unblocked" {
  var process = handling([10])
  id = spawn(edit process, blocked: [10])
  _ = if each(false, true) { process.send(10) } else { process.send_to(id, 10) }
  expect woken(edit process).is_empty()
  process.set_mask(id, SignalSet {})
  expect woken(edit process) == [id]
}

test "when a recipient blocks its signals, the threads that get them are woken" {
  var process = handling([10, 11])
  ids = [spawn(edit process), spawn(edit process, blocked: [10]), spawn(edit process)]
  _ = process.send(10)
  _ = process.send(11)
  expect woken(edit process) == [ids[0]]
  process.set_mask(ids[0], SignalSet.all())
  expect woken(edit process) == [ids[2], ids[1]]
}

test "a thread that has already taken its signal isn't woken" {
  var process = handling([10])
  id = spawn(edit process)
  _ = process.send(10)
  expect handle_in_turn(edit process, id) == [(10, 0)]
  expect woken(edit process).is_empty()
}

test "a waiting thread that's named again goes behind the others" {
  var process = handling([])
  ids = [spawn(edit process), spawn(edit process)]
  process.begin_call(ids[0], read_call)
  for (id, signal) in [(ids[0], 17), (ids[0], 18), (ids[1], 17)] { _ = process.send_to(id, signal) }
  expect process.next_to_wake() == ids[0] and process.step(ids[0]) is :default_action(_)
  expect woken(edit process) == [ids[1], ids[0]]
}
