import signals {
  Call, CallPolicy, Delivery, Handler, NoRoomForFrame, Process, Signal, SignalSet, ThreadId,
}
import ./helpers {
  handle_in_turn, handling, plain_handler, read_call, sleep_call, spawn, stack_at, step_into,
  to_kernel, woken,
}

// What a thread blocks outside its wait, in the tests that use this.
const own_signals: List<Signal> = [10, 14, 40]

fn blocks(process: Process, id: ThreadId, blocked: [Signal]) -> Bool {
  process.mask(id) == SignalSet.of(blocked)
}

fn waits_with(process: Process, id: ThreadId, blocked: [Signal]) -> Bool {
  process.call(id) == sleep_call and blocks(process, id, blocked)
}

test "a wait lets in a signal that's already pending, whose frame has the thread's own mask" {
  var process = handling([10, 12, 40])
  id = spawn(edit process, blocked: own_signals)
  _ = process.send(10)
  expect woken(edit process).is_empty()
  process.begin_call(id, sleep_call, mask: SignalSet.of([12]))
  expect woken(edit process) == [id]
  expect step_into(edit process, id, 10, outcome: :failed) == 0x7140
  expect blocks(process, id, [10, 12])
  in_frame = process.stack(id).bytes.load_le64(0x140 + signals.frame_mask_offset)
  expect in_frame == SignalSet.of(own_signals).bits
  process.return_from_handler(id)
  expect blocks(process, id, own_signals) and Int.wrap(process.registers(id).general[0]) == -4
}

test "a call that finishes brings back the thread's own mask, and lets in what the wait held" {
  var process = handling([10, 12, 40])
  id = spawn(edit process, blocked: own_signals)
  process.begin_call(id, sleep_call, mask: SignalSet.of([12]))
  expect waits_with(process, id, [12])
  _ = process.send_to(id, 12)
  expect woken(edit process).is_empty() and not process.has_pending(id)
  process.finish_call(id, 7)
  expect process.registers(id).general[0] == 7 and blocks(process, id, own_signals)
  expect woken(edit process) == [id]
  _ = step_into(edit process, id, 12)
  expect blocks(process, id, [10, 12, 14, 40])
}

test "handlers nest on the wait's mask, and only the last return brings back the thread's own" {
  var process = handling([10, 12, 40])
  id = spawn(edit process, blocked: own_signals)
  process.begin_call(id, sleep_call, mask: SignalSet {})
  _ = process.send_to(id, 40, 5)
  _ = process.send_to(id, 10)
  expect step_into(edit process, id, 10, outcome: :failed) == 0x7140
  expect blocks(process, id, [10])
  expect step_into(edit process, id, 40, value: 5) == 0x7080
  expect blocks(process, id, [10, 40])
  process.return_from_handler(id)
  expect blocks(process, id, [10])
  process.return_from_handler(id)
  expect blocks(process, id, own_signals)
}

test "a step that enters no handler leaves the wait's mask in force" {
  var process = handling([10, 12, 40])
  id = spawn(edit process, blocked: own_signals)
  process.begin_call(id, sleep_call, mask: SignalSet.of([12]))
  _ = process.send(15)
  expect process.step(id) == to_kernel(15)
  expect waits_with(process, id, [12])

  process.registers(id).sp = 0x7010
  _ = process.send(10)
  expect process.step(id) fails NoRoomForFrame { signal: 10 }
  expect waits_with(process, id, [12])

  process.registers(id).sp = 0x7200
  _ = step_into(edit process, id, 10, outcome: :failed)
  process.return_from_handler(id)
  expect blocks(process, id, own_signals)
}

test "a call that restarts has to be given its mask again" {
  var process = handling([10, 12, 40])
  id = spawn(edit process, blocked: own_signals)
  call = Call { ..sleep_call, policy: :always_restart }
  process.begin_call(id, call, mask: SignalSet {})
  _ = process.send(10)
  _ = step_into(edit process, id, 10, outcome: :restarted)
  process.return_from_handler(id)
  expect process.registers(id).pc == 0x1000 and blocks(process, id, own_signals)
  process.begin_call(id, call)
  _ = process.send(10)
  expect not process.has_pending(id)
}

test "a fatal fault leaves the wait's mask in force, and a fault's handler builds on it" {
  var process = handling([10, 12, 40])
  id = spawn(edit process, blocked: own_signals)
  process.begin_call(id, sleep_call, mask: SignalSet.of([12]))
  expect process.report_fault(id, 4) == :fatal(:no_handler) and waits_with(process, id, [12])
  expect process.report_fault(id, 10) == :entered_handler(:failed)
  expect blocks(process, id, [10, 12])
  process.return_from_handler(id)
  expect blocks(process, id, own_signals)
}

test "a mask that's set during a wait outlasts it only if the wait had none of its own" {
  var process = handling([10, 12, 40])
  id = spawn(edit process, blocked: own_signals)
  process.begin_call(id, sleep_call, mask: SignalSet.of([12]))
  process.set_mask(id, SignalSet.of([15]))
  expect waits_with(process, id, [15])
  process.finish_call(id, 0)
  expect blocks(process, id, own_signals)

  process.begin_call(id, sleep_call)
  process.set_mask(id, SignalSet.of([15]))
  process.finish_call(id, 0)
  expect blocks(process, id, [15])
}

test "a thread that blocks a queued signal outside its waits takes one send in each" {
  var process = handling([10, 12, 40])
  id = spawn(edit process, blocked: own_signals)
  other = spawn(edit process, blocked: own_signals, base: 0x8000)
  process.begin_call(other, sleep_call, mask: SignalSet {})
  _ = process.send(40, 5)
  _ = process.send(40, 6)
  expect woken(edit process) == [other]
  expect step_into(edit process, other, 40, value: 5, outcome: :failed) == 0x8140
  process.return_from_handler(other)
  expect not process.has_pending(id) and not process.has_pending(other)

  process.begin_call(other, sleep_call, mask: SignalSet {})
  expect woken(edit process) == [other]
  expect step_into(edit process, other, 40, value: 6, outcome: :failed) == 0x8140
}

test "the thread's own mask comes back, however the wait ends" (own: SignalSet, mask: SignalSet) {
  var process = handling([10], Handler { ..plain_handler, restarts_calls: each(false, true) })
  id = spawn(edit process)
  process.set_mask(id, own)
  before = process.mask(id)
  process.begin_call(id, Call { ..read_call, policy: each(CallPolicy.all) }, mask.minus(10))
  if each(false, true) {
    process.finish_call(id, 0)
  } else {
    _ = process.send_to(id, 10)
    expect handle_in_turn(edit process, id) == [(10, 0)]
  }

  expect process.mask(id) == before
}

test "a wait can't block an uncatchable signal" {
  var process = handling([])
  id = spawn(edit process)
  process.begin_call(id, read_call, mask: SignalSet.all())
  expect process.mask(id) == SignalSet.all().difference(signals.kill_and_stop)
  _ = process.send(9)
  expect woken(edit process) == [id]
  expect process.step(id) == to_kernel(9)
}

test "a signal that the wait blocks is held until the handler that ended it has returned" {
  var process = handling([10, 12])
  id = spawn(edit process)
  process.begin_call(id, read_call, mask: SignalSet.of([10]))
  _ = if each(false, true) { process.send(10) } else { process.send_to(id, 10) }
  _ = process.send(12)
  expect process.step(id) is :entered_handler(Delivery { signal: 12, .. }, some(:failed))
  expect woken(edit process).is_empty() and not process.has_pending(id)
  process.return_from_handler(id)
  expect woken(edit process) == [id] and handle_in_turn(edit process, id) == [(10, 0)]
}

test "the process's signal goes to another thread if the wait blocks it, and stays there" {
  var process = handling([10])
  (waiter, other) = (spawn(edit process), spawn(edit process))
  _ = process.send(10)
  process.begin_call(waiter, read_call, mask: SignalSet.of([10]))
  expect woken(edit process) == [other]
  process.finish_call(waiter, 0)
  process.begin_call(waiter, read_call, mask: SignalSet {})
  expect not process.has_pending(waiter) and handle_in_turn(edit process, other) == [(10, 0)]
}

test "a signal that only the wait let in is passed on, if the call finishes first" {
  var process = handling([40])
  ids = [spawn(edit process, blocked: [40]), spawn(edit process, blocked: [40])]
  for id in ids { process.begin_call(id, read_call, mask: SignalSet {}) }
  _ = process.send(40, 5)
  expect woken(edit process) == [ids[0]]
  process.finish_call(ids[0], 0)
  expect woken(edit process) == [ids[1]] and not process.has_pending(ids[0])
  expect handle_in_turn(edit process, ids[1]) == [(40, 5)]
}

test "a pselect that always finishes before a step never takes what only its wait lets in" {
  var process = handling([10])
  id = spawn(edit process, blocked: [10])
  _ = process.send_to(id, 10, 5)
  for _ in 0..3 {
    process.begin_call(id, sleep_call, mask: SignalSet {})
    process.finish_call(id, 1)
    expect process.registers(id).general[0] == 1 and blocks(process, id, [10])
    expect not process.has_pending(id) and woken(edit process).is_empty()
  }

  process.begin_call(id, sleep_call, mask: SignalSet {})
  expect woken(edit process) == [id]
  _ = step_into(edit process, id, 10, value: 5, outcome: :failed)
}

test "the wait's mask decides about faults and ignored signals" {
  var process = handling([11])
  for signal in [10, 12] { process.set_action(signal, :ignore) }
  id = spawn(edit process, blocked: [10])
  _ = process.send_to(id, 10)
  process.begin_call(id, read_call, mask: SignalSet.of([11, 12]))
  expect process.report_fault(id, 11) == :fatal(:blocked)
  expect process.step(id) == :discarded(Delivery { signal: 10, value: 0 })
  expect process.send_to(id, 10) == :ignored and process.send_to(id, 12) == :added
  expect process.call(id) == read_call and process.mask(id) == SignalSet.of([11, 12])
}

test "a handler may wait with a mask too, on either stack" {
  var process = handling([10])
  process.set_action(12, :handle(plain_handler), wants_alternate_stack: each(false, true))
  id = spawn(edit process, blocked: [10, 12])
  process.set_alternate_stack(id, stack_at(0x5000))
  for signal in [10, 12] { _ = process.send(signal) }
  process.begin_call(id, read_call, mask: SignalSet.of([12, 13]))
  _ = process.step(id)
  process.begin_call(id, read_call, mask: SignalSet {})
  expect handle_in_turn(edit process, id) == [(12, 0)]
  expect process.mask(id) == SignalSet.of([10, 12, 13])
  process.return_from_handler(id)
  expect process.mask(id) == SignalSet.of([10, 12])
}

test "a thread that's removed as it waits leaves no mask to the next with its id" {
  var process = handling([])
  id = spawn(edit process, blocked: [10])
  process.begin_call(id, read_call, mask: SignalSet {})
  process.remove_thread(id)
  expect spawn(edit process, blocked: [12]) == id
  process.begin_call(id, read_call)
  process.finish_call(id, 0)
  expect process.mask(id) == SignalSet.of([12])
}
