import ./signals { Handler, Registers, Stack }

// The law would be true of anything, if no frame counted as untouched.
test "the law covers a frame that other handlers have nested in, and not one that was edited" {
  var process = Process(queue_capacity: 0)
  process.set_action(10, :handle(Handler { entry: 1, return_address: 2, is_reentrant: true }))
  id = process.add_thread(Registers { sp: 512 }, Stack { base: 0, bytes: List.filled(512, u8(0)) })
  _ = process.send(10)
  _ = process.step(id)

  var later = copy process
  _ = later.send(10)
  _ = later.step(id)
  expect not is_untouched(process, later, id)
  later.return_from_handler(id)
  expect is_untouched(process, later, id)
  later.stack(id).bytes[500] = 1
  expect not is_untouched(process, later, id)
}

test "the law covers a frame on the alternate stack, and not one that was edited there" {
  var process = Process(queue_capacity: 0)
  process.set_action(11, :handle(Handler { entry: 1, return_address: 2 }), true)
  id = process.add_thread(Registers { sp: 0x1000 }, Stack { base: 0x1000, bytes: [] })
  process.set_alternate_stack(id, Stack { base: 0, bytes: List.filled(512, u8(0)) })
  expect enter(edit process, id, fault: 11)

  var later = copy process
  expect is_untouched(process, later, id)
  if edit later.alternate_stack(id) is some(stack) { stack.bytes[500] = 1 }
  expect not is_untouched(process, later, id)
}

test "the law about leaving a wait holds only of the thread's own mask, however the wait ends" {
  (own, for_wait) = (SignalSet.of([10]), SignalSet.of([12]))
  var process = Process(queue_capacity: 0)
  process.set_action(10, :handle(Handler { entry: 1, return_address: 2 }))
  stack = Stack { base: 0, bytes: List.filled(512, u8(0)) }
  id = process.add_thread(Registers { sp: 512 }, stack, own)
  process.begin_call(id, Call { address: 0 }, for_wait)
  _ = process.send(10)

  var later = copy process
  fault: Signal? = each(none, 10)
  expect enter(edit later, id, fault)
  mask = each(own, for_wait)
  expect leave_wait(edit process, edit later, id, mask, each(false, true), fault) == (mask == own)
}
