// A kernel's own mistakes, which panic.
import signals { Process, Signal, SignalSet, ThreadId }
import sim
import tasks
import ./helpers { handling, sleep_call, spawn, step_into }

// Whether a call panics, on a copy of the process.
fn panics(process: Process, call: concurrent fn(edit Process)) -> Bool {
  sim.allow_panics(1)
  tasks.isolated(() => {
    var copied = copy process
    call(edit copied)
  }) catch stop {
    return stop.reason is :panic
  }

  false
}

test "making a process with a queued signal uncatchable panics, alone or beside an ordinary one" {
  signal = each(32..=64)
  uncatchable = each(SignalSet.of([signal]), SignalSet.of([9, signal]), SignalSet.of([9]))
  expect panics(handling([]), made => { made = Process(queue_capacity: 1, uncatchable) })
    == uncatchable.has(signal)
}

test "a fault panics if its signal is outside 1 to 31" {
  var process = handling([11, 32])
  id = spawn(edit process)
  signal = each(0..=65)
  expect panics(process, copied => { _ = copied.report_fault(id, Signal(signal)) })
    == (signal == 0 or signal >= 32)
}

test "a fault panics if its id isn't a thread's" {
  var process = handling([11])
  _ = spawn(edit process)
  expect panics(process, copied => { _ = copied.report_fault(ThreadId(1), 11) })
}

test "finishing a call that hasn't begun panics" {
  var process = handling([])
  id = spawn(edit process)
  expect panics(process, copied => copied.finish_call(id, 0))
}

test "beginning a call panics while the thread waits in one" {
  var process = handling([])
  id = spawn(edit process)
  process.begin_call(id, sleep_call)
  expect panics(process, copied => copied.begin_call(id, sleep_call))
}

test "returning from a handler panics while that handler waits in a call" {
  var process = handling([10])
  id = spawn(edit process)
  _ = process.send(10)
  _ = step_into(edit process, id, 10)
  process.begin_call(id, sleep_call)
  expect panics(process, copied => {
    copied.return_from_handler(id) catch _ {}
  })
}

test "stepping, sending to or removing a thread that has been removed panics" {
  var process = handling([])
  id = spawn(edit process)
  process.remove_thread(id)
  expect panics(process, copied => {
    _ = copied.step(id) catch _ {}
  })

  expect panics(process, copied => {
    _ = copied.send_to(id, 10) catch _ {}
  })

  expect panics(process, copied => copied.remove_thread(id))
}
