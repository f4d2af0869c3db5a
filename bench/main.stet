// Times the calls that a kernel makes most, with few threads and with many. Only the last thread
// accepts signals, which is the slowest case for finding a recipient.
import signals { Handler, Process, Registers, Signal, SignalSet, Stack, ThreadId }

const rounds = 4_000_000
const ordinary: Signal = 10
const queued: Signal = 40

fn crowd(thread_count: Size) -> Process {
  var process = Process(queue_capacity: rounds)
  for signal in [ordinary, queued] {
    process.set_action(signal, :handle(Handler { entry: 0x2000, return_address: 0x3000 }))
  }

  for n in 1..=thread_count {
    mask = if n == thread_count { SignalSet {} } else { SignalSet.all() }
    stack = Stack { base: 0x7000, bytes: List.filled(512, u8(0)) }
    _ = process.add_thread(Registers { sp: 0x7200 }, stack, mask)
  }

  process
}

// Runs a handler, and returns the value that it got.
fn handle(edit process: Process, id: ThreadId) -> u64 {
  :entered_handler(delivery, _) = process.step(id) else panic("a signal was lost")
  process.return_from_handler(id)
  delivery.value
}

fn print_time(title: Str, start: MonotonicTime) {
  nanoseconds = (Clock.monotonic() - start).float_seconds() * 1e9 / F64(rounds)
  Console.print("{nanoseconds.to_fixed(1).pad_start(8)} ns  {title}")
}

fn time_calls(thread_count: Size) {
  Console.print(thread_count.with_noun("thread", "threads"))
  var process = crowd(thread_count)
  last = ThreadId(thread_count - 1)

  // The ids come from a list so that the compiler can't move the check out of the loop.
  ids = List.filled_by(256, i => ThreadId(i * 7919 % thread_count))
  var start = Clock.monotonic()
  for round in 0..rounds {
    if process.has_pending(ids[round % 256]) { panic("nothing has been sent") }
  }

  print_time("check for pending signals", start)

  start = Clock.monotonic()
  for _ in 0..rounds {
    _ = process.send(ordinary)
    _ = handle(edit process, process.next_to_wake() else panic("nobody was woken"))
  }

  print_time("send, wake, enter a handler and return", start)

  start = Clock.monotonic()
  for round in 0..rounds { _ = process.send(queued, u64(round)) }
  for round in 0..rounds {
    if handle(edit process, last) != u64(round) { panic("a value is out of order") }
  }

  print_time("queue one of {rounds.with_commas()}, and later handle it", start)
}

fn main() {
  for thread_count in [1, 64, 100_000] { time_calls(thread_count) }
}
