// A kernel's ordinary run: system calls with a check for signals after each, and now and then a
// wait, a change of mask or a signal. It prints a digest of every answer, to compare builds by.
//
//   kernel PROCESSES THREADS CALLS [blocked]
//
// Each signal is one that the waiting thread accepts. With `blocked` it's any of the eight, so some
// wait for good, and the queues fill up.
import random { Rng }
import signals { Call, Handler, Process, Registers, Signal, SignalSet, Stack, ThreadId }

const ordinary_signals: [Signal; 4] = [2, 10, 14, 17]
const queued_signals: [Signal; 4] = [34, 35, 36, 37]
const queue_capacity = 1024
const stack_size = 2048
const read_call = Call { address: 0x1000 }

data Load { processes: Int, threads: Int, calls: Int, sends_blocked: Bool = false }
data Tally { handlers: Int = 0, nested: Int = 0, refused: Int = 0, digest: u64 = 0 }

fn Tally.note(edit self, word: u64) { @digest = (@digest ^ word) *% 0x100_0000_01b3 }

// Nine threads in ten block two of the ordinary signals and two of the queued ones.
fn starting_mask(edit rng: Rng) -> SignalSet {
  if rng.below(10) == 0 { return SignalSet {} }
  SignalSet.of(rng.sample(ordinary_signals, 2) + rng.sample(queued_signals, 2))
}

fn new_process(edit rng: Rng, thread_count: Int) -> Process {
  var process = Process(queue_capacity)
  for i in 0..4 {
    for signal in [ordinary_signals[i], queued_signals[i]] {
      handler = Handler {
        entry: 0x2000 + 64 * u64(signal),
        return_address: 0x3000,
        is_reentrant: i == 0,  // A burst of this one nests.
        restarts_calls: i % 2 == 0,
      }

      process.set_action(signal, :handle(handler))
    }
  }

  for n in 1..=thread_count {
    stack = Stack { base: u64(n) * 0x1_0000, bytes: List.filled(stack_size, u8(0)) }
    registers = Registers { pc: 0x1004, sp: stack.base + stack_size }
    _ = process.add_thread(registers, stack, starting_mask(edit rng))
  }

  process
}

// Enters every handler that's due, and returns from them all.
fn run_handlers(edit process: Process, id: ThreadId, edit tally: Tally) {
  var depth = 0
  loop {
    while process.has_pending(id) {
      :entered_handler(delivery, _) = process.step(id) else panic("every signal has a handler")
      tally.handlers += 1
      tally.nested += Int(depth > 0)
      tally.note(delivery.value +% process.registers(id).pc +% u64(Int(id)))
      depth += 1
    }

    if depth == 0 { return }
    process.return_from_handler(id)
    tally.note(process.registers(id).pc +% process.registers(id).general[0])
    depth -= 1
  }
}

fn wait_for_signal(
  edit process: Process,
  id: ThreadId,
  sends_blocked: Bool,
  edit rng: Rng,
  edit tally: Tally,
) {
  process.begin_call(id, read_call)
  is_burst = rng.below(2) == 0
  to_thread = rng.below(4) == 0
  choices = if is_burst { queued_signals } else { ordinary_signals }
  var at = rng.below(4)
  while not sends_blocked and process.mask(id).has(choices[at]) { at = (at + 1) % 4 }

  count = if is_burst { 1 + rng.below(8) } else { 1 }
  for _ in 0..count {
    (signal, value) = (choices[at], rng.next())
    {
      _ = if to_thread { process.send_to(id, signal, value) } else { process.send(signal, value) }
    } catch _ {
      tally.refused += 1
    }
  }

  while process.next_to_wake() is some(woken) { run_handlers(edit process, woken, edit tally) }
  if process.call(id) is not none { process.finish_call(id, 1) }
}

fn run(load: Load) -> Tally {
  var rng = random.new(1), tally = Tally {}, calls_left = load.calls
  var processes = List.filled_by(load.processes, _ => new_process(edit rng, load.threads))
  while calls_left > 0 {
    edit process = processes[rng.below(load.processes)]
    id = ThreadId(rng.below(load.threads))
    turn = min(1 + rng.below(19), calls_left)
    calls_left -= turn
    for call in 0..turn {
      kind = rng.below(100)
      if kind >= 13 {
        // Most calls have nothing to do with signals.
      } else if kind < 10 {
        process.begin_call(id, read_call)
        process.finish_call(id, u64(call))
      } else if kind < 12 {
        mask = process.mask(id)
        process.set_mask(id, SignalSet.all())
        process.set_mask(id, mask)
      } else {
        wait_for_signal(edit process, id, load.sends_blocked, edit rng, edit tally)
      }

      if process.has_pending(id) { run_handlers(edit process, id, edit tally) }
    }
  }

  tally
}

fn main() -> u8 {
  args = Env.args()
  [processes, threads, calls] = args.filter_map(arg => arg.to_int()) else {
    Log.line("usage: kernel PROCESSES THREADS CALLS [blocked]")
    return 2
  }

  Console.print("{run(Load { processes, threads, calls, sends_blocked: args.size > 3 })}")
  0
}
