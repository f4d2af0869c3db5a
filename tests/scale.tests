import random
import signals { Handler, Process, QueueFull, SignalSet }
import ./helpers { handle_in_turn, plain_handler, spawn, to_kernel, woken }

test "a long queue fills to its capacity, and drains in order" {
  count = 70_000
  var process = Process(queue_capacity: u32(count))
  process.set_action(64, :handle(plain_handler))
  id = spawn(edit process)
  for value in 0..count { _ = process.send(64, u64(value)) }
  expect process.send_to(id, 32) fails QueueFull {}
  expect process.send(31) == :added and process.step(id) is :default_action(_)
  expect handle_in_turn(edit process, id) == List.filled_by(count, value => (64, u64(value)))
}

test "a signal is passed along thousands of threads, as each one blocks it" {
  var process = Process(queue_capacity: 0)
  ids = List.filled_by(5000, _ => spawn(edit process, stack_size: 0))
  _ = process.send(10)
  for id in ids {
    expect woken(edit process) == [id]
    process.set_mask(id, SignalSet.all())
  }

  expect woken(edit process).is_empty()
}

// A search of the wake list at each removal would take 20 billion steps.
test "200,000 threads are replaced while they all wait to be named" {
  count = 200_000
  var process = Process(queue_capacity: 1)
  ids = List.filled_by(count, _ => spawn(edit process))
  for id in ids { _ = process.send_to(id, 10) }
  for id in reverse ids {
    process.remove_thread(id)
    expect spawn(edit process) == id
    _ = process.send_to(id, 10)
  }

  expect woken(edit process) == ids.reversed()
}

test "handlers nest until the stack is full, and then all unwind" {
  var process = Process(queue_capacity: 0)
  process.set_action(10, :handle(Handler { ..plain_handler, is_reentrant: true }))
  id = spawn(edit process, stack_size: 1000 * 192)
  before = process.registers(id)
  for _ in 0..1000 {
    expect process.send(10) == :added and process.step(id) != :idle
  }

  _ = process.send(10)
  expect process.step(id) fails signals.NoRoomForFrame { signal: 10 }
  for _ in 0..1000 { process.return_from_handler(id) }
  expect process.registers(id) == before and process.has_pending(id)
}

// A small pool's stamps run out after 65,535 such pairs, and a large one's need their upper halves.
test "sends to a thread and to the process keep their order, however long they alternate" {
  set_time_limit(120s)
  (capacity, backlog) = each((8, 2), (32_768, 16_000), (32_769, 2))
  var process = Process(queue_capacity: u32(capacity))
  (busy, idle) = (spawn(edit process), spawn(edit process, blocked: [40]))
  rounds = 66_000 + backlog
  for round in 0..rounds {
    _ = process.send(40, u64(2 * round))
    _ = process.send_to(busy, 40, u64(2 * round + 1))
    if round == 1 or round == rounds - 1 { _ = process.send_to(idle, 40, u64(round)) }
    if round < backlog { continue }
    for value in 2 * (round - backlog)..2 * (round - backlog + 1) {
      expect process.step(busy) == to_kernel(40, u64(value))
    }
  }

  // The other thread's first send is now older than all of the process's, and its second is newer.
  process.remove_thread(busy)
  process.set_mask(idle, SignalSet {})
  process.set_action(40, :handle(plain_handler))
  values = [1] + List.filled_by(backlog, i => 2 * (rounds - backlog + i)) + [rounds - 1]
  expect handle_in_turn(edit process, idle) == values.map(value => (40, u64(value)))
}

test "turning back one signal's clock leaves the order of the others alone" {
  set_time_limit(120s)
  var process = Process(queue_capacity: 8)
  process.set_action(41, :handle(plain_handler))
  id = spawn(edit process, blocked: [41])
  expect process.send(41, 1) == :added and process.send_to(id, 41, 2) == :added
  for _ in 0..66_000 {
    expect process.send(40, 1) == :added and process.send_to(id, 40, 2) == :added
    for value in u64(1)..=2 { expect process.step(id) == to_kernel(40, value) }
  }

  expect process.send(41, 3) == :added and process.send_to(id, 41, 4) == :added
  process.set_mask(id, SignalSet {})
  expect handle_in_turn(edit process, id) == [(41, 1), (41, 2), (41, 3), (41, 4)]
}

// The histories are too short for a clock to run out, and no proof says that renumbering ends or
// can't panic. Here it meets whatever the threads' queues hold, as the threads come and go.
test "order is kept as clocks run out among several threads, in any state" {
  set_time_limit(120s)
  capacity = each(6, 40, 32_769)
  var process = Process(queue_capacity: u32(capacity)), rng = random.new(u64(capacity))
  ids = List.filled_by(6, _ => spawn(edit process, blocked: [40, 41], stack_size: 0))
  var taker = 0, to_process = Deque<u64>(), to_thread = List.filled_by(6, _ => Deque<u64>())
  process.set_mask(ids[taker], SignalSet.of([41]))

  // This is never taken, so the pool is never empty, which would start the clock again.
  _ = process.send(41)
  for round in u64(0)..140_000 {
    // Each pair of sends moves the clock on by one.
    target = rng.below(6)
    expect process.send(40, 2 * round) == :added
    expect process.send_to(ids[target], 40, 2 * round + 1) == :added
    to_process.push_back(2 * round)
    to_thread[target].push_back(2 * round + 1)

    most = rng.below(min(capacity, 100) - 2)
    while to_process.size + to_thread.sum(sends => sends.size) > most {
      if rng.below(3) == 0 {
        process.set_mask(ids[taker], SignalSet.all())
        if rng.below(20) == 0 {
          process.remove_thread(ids[taker])
          expect spawn(edit process, blocked: [40, 41], stack_size: 0) == ids[taker]
          to_thread[taker] = Deque()
        }

        taker = rng.below(6)
        process.set_mask(ids[taker], SignalSet.of([41]))
      }

      edit own = to_thread[taker]
      is_own_older = own.first() is some(first) and first < (to_process.first() else first + 1)
      oldest = if is_own_older { own.pop_front() } else { to_process.pop_front() }
      expect process.step(ids[taker]) == match oldest {
        some(value) => to_kernel(40, value)
        none => :idle
      }
    }
  }
}
