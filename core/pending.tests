import ./nodes { QueueFull }

fn Pending.drain(edit self, edit pool: Pool, signal: Signal) -> List<u64> {
  var values = List<u64>()
  while @set.has(signal) { values.push(@remove_first(edit pool, signal)) }
  values
}

test "repeats of an ordinary signal merge, keep the first value and need no room" {
  var pool = Pool(0), pending = pool.new_pending(process_row)
  signal = each(1, 31)
  expect pending.add(edit pool, signal, 7)
  expect not pending.add(edit pool, signal, 8)
  expect pending.drain(edit pool, signal) == [7]
}

test "queues that share a pool each keep their values and order" (sends: List<(Bool, u64)>) {
  var pool = Pool(u32(sends.size)), pending = pool.new_pending(process_row)

  // The second round reuses nodes in whatever order the first one freed them.
  for _ in 0..2 {
    for (is_low, value) in sends {
      expect pending.add(edit pool, if is_low { 32 } else { 64 }, value)
    }

    expect pending.drain(edit pool, 32) == sends.filter(send => send.0).map(send => send.1)
    expect pending.drain(edit pool, 64) == sends.filter(send => not send.0).map(send => send.1)
  }
}

test "a full pool refuses a send, until there's room again" {
  var pool = Pool(2), pending = pool.new_pending(process_row)
  expect pending.add(edit pool, 40, 1) and pending.add(edit pool, 40, 2)
  expect pending.add(edit pool, 41, 3) fails QueueFull {}
  expect pending.set == SignalSet.of([40])
  expect pending.remove_first(edit pool, 40) == 1
  expect pending.add(edit pool, 40, 4)
  expect pending.drain(edit pool, 40) == [2, 4]
}

test "discarding frees every send of those signals, and no others" {
  var pool = Pool(3), pending = pool.new_pending(process_row)
  for signal in [2, 40, 41, 40] { expect pending.add(edit pool, signal, 0) }
  pending.discard(edit pool, SignalSet.of([2, 3, 40]))
  expect pending.set == SignalSet.of([41]) and pool.nodes.used == 1
}

test "sends to the process and to a thread can be put in order" {
  var pool = Pool(3)
  var process = pool.new_pending(process_row)
  var thread = pool.new_pending(u32(row_of(0)))
  expect process.add(edit pool, 40, 1) and thread.add(edit pool, 40, 2)
  expect not thread.stamp_after(process, edit pool, 40)
  expect process.add(edit pool, 40, 3) and process.was_sent_before(thread, pool, 40)
  expect process.remove_first(edit pool, 40) == 1
  expect not process.was_sent_before(thread, pool, 40)
}

test "every signal can be pending at once, and keeps its value as the pool gets more rows" {
  var pool = Pool(33), pending = pool.new_pending(each(u32(0), 3, 16, 40))
  for signal in 1..=64 { expect pending.add(edit pool, signal, u64(100 + signal)) }
  _ = pool.new_pending(100)
  for signal in 1..=64 {
    expect pending.drain(edit pool, signal) == [u64(100 + signal)]
  }
}
