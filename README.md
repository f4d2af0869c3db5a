# signals
This Stet package is the signal subsystem of a kernel, for people who are building one with simulated threads. A signal is a numbered notice that interrupts a thread and runs a handler. The package chooses the thread that gets each signal, saves that thread's state on its stack while the handler runs, and decides whether an interrupted system call restarts or fails. Your kernel runs the threads' code and schedules them.

## How a signal is delivered
A `Process` holds your threads. Each has registers, a stack of bytes and a *mask*, which is the set of signals that it blocks. A signal goes through four stages:

1. **You send it,** to one thread or to the whole process, and it's then *pending*. One that's sent to the process is given to a single thread that doesn't block it, which is called its *recipient*. A blocked signal waits until it's unblocked.
2. **You wake the thread.** The package keeps a list of the threads that have been given a signal, and `next_to_wake` *names* them one at a time. Waking or interrupting them is your job.
3. **You step the thread.** While `has_pending` is true, each `step` takes one signal. If that has a handler, the step saves the registers and the mask in a *frame* on the thread's stack, and points the thread at the handler. Another step may nest a second handler in the first.
4. **The handler returns.** You call `return_from_handler`, which restores what's in the frame.

Signals 1 to 31 are *ordinary*, so a repeat merges with one that's already pending for the same target. Signals 32 to 64 are *queued*, so each send is kept, with its value and in order. 9 and 19 are *uncatchable*, which means that they can't be blocked, ignored or handled. You can pass `Process` another `uncatchable` set, which may be empty and may name only ordinary signals.

## A first kernel
In your kernel's folder, which `stet new kernel tool empty` creates, run `stet add DIR kernel/signals`, where DIR is this folder. `stet prove deps` then proves the package's claims on your own machine, and `stet release` ships your kernel with it.

Save this as src/main.stet, and run it with `stet run src/main.stet`. Its one thread is waiting in a system call when signal 10 comes. The last two functions work for any number of signals, so start your kernel from them.

<!--
test/readme_examples.sh and slow/as_a_user.sh run the examples, and compare what they print with the outputs here. They find each block by the comment above it. The first script also gives them a main of its own, which calls deliver_signals and sigsuspend, and expects the words that they print.
-->

<!-- example: first -->
```stet
import kernel/signals { Call, Handler, Process, Registers, Stack, ThreadId }

fn main() {
  var process = Process(queue_capacity: 64)
  process.set_action(10, :handle(Handler { entry: 0x2000, return_address: 0x3000 }))
  stack = Stack { base: 0x7000, bytes: List.filled(512, u8(0)) }
  thread = process.add_thread(Registers { pc: 0x1004, sp: 0x7200 }, stack)

  // The thread waits in a call that it made at 0x1000, and a signal comes.
  process.begin_call(thread, Call { address: 0x1000 })
  _ = process.send(10)
  deliver_signals(edit process, thread)
}

// Runs the handlers of each thread that's named, and then says what became of a thread's call.
fn deliver_signals(edit process: Process, thread: ThreadId) {
  while process.next_to_wake() is some(id) {
    // The thread chooses its own sp, so a failure mustn't end the kernel.
    run_handlers(edit process, id) catch e {
      Console.print("the process ends, as {e}")
      return
    }
  }

  if process.call(thread) is none {
    // The handler didn't ask for a restart, so the call has failed with -EINTR.
    Console.print("the call returns {Int.wrap(process.registers(thread).general[0])}")
  } else {
    Console.print("the call still waits")
  }
}

// Handlers nest, and each has to return. A real kernel would run their code first.
fn run_handlers(edit process: Process, id: ThreadId) {
  var depth = 0
  loop {
    while process.has_pending(id) {
      step = process.step(id) catch e {
        // The signal stays pending, and a handler's return may make room for it.
        if depth > 0 { break }
        fail e
      }

      match step {
        :entered_handler(_, _) => {
          depth += 1
          Console.print("run from {process.registers(id).pc.hex(4)}")
        }
        :default_action(taken) => Console.print("signal {taken.signal} has no handler")
        :discarded(_) | :idle => {}
      }
    }

    if depth == 0 { return }
    process.return_from_handler(id)
    depth -= 1
  }
}
```
It prints:

<!-- output: first -->
```text
run from 2000
the call returns -4
```

demo/main.stet is a larger toy kernel, with two threads, nested handlers and queued values. Build it with `stet build demo/main.stet -o tmp/demo`, and run `tmp/demo`.

## The calls
| Method of `Process` | What it does |
|-|-|
| `add_thread`, `remove_thread`, `has_thread` | These manage threads. A removed thread's id is given out again. Of the signals that were sent to it, the uncatchable ones pass to the process, as if `send` were called with their values, and the rest are discarded. |
| `registers(id)`, `stack(id)` | These lend a thread's registers or stack, to read or edit in place. |
| `set_alternate_stack(id, stack)`, `remove_alternate_stack(id)` | These give a thread an alternate stack, replace it or take it away. A new thread has none. |
| `alternate_stack(id)`, `is_on_alternate_stack(id)` | These lend that stack, if there is one, and say whether the thread is on it. |
| `set_action`, `action`, `wants_alternate_stack` | These set and read whether a signal is handled, ignored or left to the kernel (`:default`), as each is at first. |
| `set_mask`, `mask` | These set and read the mask that's in force. |
| `send(signal, value)` | This sends to the process. The recipient is the lowest-numbered thread that doesn't block the signal, or else the first to unblock it. It keeps the signal unless it blocks it or is removed. |
| `send_to(id, signal, value)` | This sends to one thread. |
| `next_to_wake()` | This names a thread that has been given a signal and has yet to take it. After any change, ask until there are none. If a step takes a signal and leaves a thread waiting in a call with another to take, it's named again. |
| `has_pending(id)` | This says whether the thread has a signal to take. Check it after every system call. |
| `step(id)` | This takes one signal. Uncatchable ones come first, and then the lowest. **A running thread needn't be named again for signals that it could already take,** so step it for as long as it `has_pending`. |
| `report_fault(id, signal, value)` | This enters a fault's handler at once, or says why the fault is fatal. |
| `return_from_handler(id)` | This restores the registers and the mask from the frame at sp. |
| `begin_call`, `finish_call`, `call` | These begin, end and read a wait that a handler may interrupt. Finish a call that has done part of its work before you step its thread, or a restart would repeat that part. |

Five things can fail, and each leaves the process as it was. A thread can cause any of them, so your kernel should catch them all.

| Failure | When |
|-|-|
| `QueueFull` | A queued signal is sent while `queue_capacity` of them are pending. |
| `NoRoomForFrame` | A step's frame doesn't fit on the stack. |
| `BadFrame` | A return finds no frame at sp. |
| `Uncatchable` | An uncatchable signal is set to be ignored or handled. |
| `StackRefusal` | A change of alternate stack is refused. |

**End a process for lack of room only when none of the handlers that you entered is left to return.** A few signals at once can fill a healthy thread's stack with frames. After `NoRoomForFrame` the signal stays pending, so let the innermost handler run and return, and then check `has_pending` again, as the example does. The step that failed doesn't have the thread named again.

Your kernel's own mistakes panic, so check numbers that come from a thread with `Signal.of(n)`, `ThreadId.of(n)` and `has_thread(id)`. It's a mistake to:
- use a signal outside 1 to 64, or an id that isn't a thread's
- report a fault of a queued signal, or make one uncatchable
- finish a call that hasn't begun
- begin a call, or return from a handler, while the thread waits in a call

## Handlers and interrupted calls
A thread has 16 general registers, pc, sp and flags, all of 64 bits. Its stacks grow down, and nothing below sp is preserved.

A handler starts at its `entry`, with the signal in r0, its value in r1, the frame's address in r2 and sp, and its `return_address` in r15. It blocks what was blocked already, what's in its own `mask`, and its own signal unless it `is_reentrant`.

A frame is 184 bytes at a multiple of 16, laid out as at the top of core/frames.stet. A handler may edit it to change what's restored, so keep privileged state out of `Registers`.

When a handler interrupts a call, the call's `policy` decides what becomes of it. A restart puts pc back at the call's `address`, and a failure puts -4 (-EINTR) in r0. Either takes effect as the handler returns.

| Policy | Handler with `restarts_calls` | Other handler | No handler |
|-|-|-|-|
| `:always_restart` | restarts | restarts | goes on waiting |
| `:ask_handler` | restarts | fails | goes on waiting |
| `:always_fail` | fails | fails | goes on waiting |

## Faults and the alternate stack
Report a bad address or a stack overflow with `report_fault`, and not with a send. It enters the handler just as a step would, but ahead of everything pending, and takes no send. Or else it changes nothing and returns `:fatal` with the first reason that applies: `:blocked`, `:no_handler` (which covers an ignored signal) or `:no_room`. You may report one after a step has found no room. Afterward, ask `next_to_wake` and `has_pending` as after any other change.

An overflow's handler needs another stack to run on, and asks for it by an argument of `set_action`:

<!-- example: overflow -->
```stet
import kernel/signals { Handler, Process, Registers, Stack }

fn main() {
  var process = Process(queue_capacity: 64)
  handler = Handler { entry: 0x2000, return_address: 0x3000 }
  process.set_action(11, :handle(handler), wants_alternate_stack: true)
  stack = Stack { base: 0x7000, bytes: List.filled(512, u8(0)) }
  thread = process.add_thread(Registers { pc: 0x1004, sp: 0x7200 }, stack)

  // The thread asks for this stack, so a refusal mustn't end the kernel.
  alternate = Stack { base: 0x5000, bytes: List.filled(512, u8(0)) }
  process.set_alternate_stack(thread, alternate) catch e { Console.print("refused, as {e}") }

  // The thread runs off the base of its stack, and tries to write at 0x6fe8.
  process.registers(thread).sp = 0x6ff0
  match process.report_fault(thread, 11, 0x6fe8) {
    :entered_handler(_) => {
      registers = process.registers(thread)
      address = registers.general[signals.value_register]
      Console.print("handle a fault at {address.hex(4)}, with sp {registers.sp.hex(4)}")
    }
    :fatal(reason) => Console.print("the process ends: {reason}")
  }
}
```
It prints:

<!-- output: overflow -->
```text
handle a fault at 6fe8, with sp 5140
```

If the handler asks, and the thread has an alternate stack and isn't on it, the frame goes at that stack's top, and saves the true sp. Otherwise it goes below sp, on the stack that the thread is on. If it doesn't fit, the other stack isn't tried. That goes for sent signals and faults alike, and a return reads the stack that the thread is on.

Only sp decides which that is, so a handler may jump out without returning. A thread is on the lowest of its stacks whose top (base plus size) is at or above sp, even if it has run off that stack's base. If there's no such stack, it's on the ordinary one.

A `StackRefusal` is the first of these that applies:

| Refusal | When |
|-|-|
| `:in_use` | The thread is on the alternate stack that would be replaced or taken away. |
| `:unusable` | The new stack can't hold an aligned frame, or its top is beyond 2^64. |
| `:meets_ordinary` | It overlaps or touches the ordinary stack. |

## A wait with a mask of its own
`sigsuspend` and `pselect` replace a thread's mask for as long as they wait. To do that, pass the mask to `begin_call`, with any policy. **An empty mask lets everything in,** while giving none leaves the thread's own in force.

For `sigsuspend`, use the policy `:always_fail`, and never finish the call. Let the thread sleep until `next_to_wake` names it, which may be at once, and then step it. If `call(id)` shows that it's still waiting, it can go back to sleep. Otherwise a handler has ended the wait, so go on stepping while it `has_pending`, and return from every handler that you enter. To try it, put these two functions in place of the first example's `main`:

<!-- example: sigsuspend -->
```stet
fn main() {
  var process = Process(queue_capacity: 64)
  process.set_action(10, :handle(Handler { entry: 0x2000, return_address: 0x3000 }))
  stack = Stack { base: 0x7000, bytes: List.filled(512, u8(0)) }
  thread = process.add_thread(Registers { pc: 0x1004, sp: 0x7200 }, stack)

  // The signal comes while the thread works with it blocked. Then the thread waits for it.
  process.set_mask(thread, signals.SignalSet.of([10]))
  _ = process.send(10)
  sigsuspend(edit process, thread, signals.SignalSet {})
  Console.print("10 is blocked again: {process.mask(thread).has(10)}")
}

fn sigsuspend(edit process: Process, thread: ThreadId, mask: signals.SignalSet) {
  process.begin_call(thread, Call { address: 0x1000, policy: :always_fail }, mask)
  deliver_signals(edit process, thread)
}
```
It prints:

<!-- output: sigsuspend -->
```text
run from 2000
the call returns -4
10 is blocked again: true
```

For `pselect`, do the same, but call `finish_call` when a descriptor is ready or the time is up.

The wait's mask stays in force even after a step that enters no handler, or a fatal fault, and `set_mask` changes only the wait's. The thread's own is set aside, and comes back in one of two ways:
- `finish_call` puts it back. That may let in a signal that the wait held, or pass one of the process's to another thread, so **ask `next_to_wake` and `has_pending` after finishing such a call.**
- A handler that interrupts the wait, for a sent signal or a fault, builds its mask on the wait's. Its frame holds the thread's own, which comes back as it returns. If the call restarts, give the mask again.

## Known limits
- **A busy `pselect` can starve a signal.** If it always finishes before a step, it never takes a signal that only its wait lets in. That signal is blocked again, and stays pending.
- **A recipient that's slow, or has no room for a frame, keeps the process's signals from other threads.** That's so even if another thread is waiting for them, and a slow one keeps uncatchable signals too.
- **One thread's sends can use up all of `queue_capacity`,** which the process and its threads share. Ordinary signals don't count toward it.
- **A frame that doesn't fit holds up the thread's higher signals,** even those that ask for the alternate stack. Only uncatchable ones get past it.
- **Reentrant handlers run newest first.** Queued signals keep the order in which their handlers start, but each nests in the one before. So a burst of the values 1, 2 and 3 runs as 3, 2 and 1.
- **With room for just one frame, `sigsuspend` runs just one handler.** Its return brings back the thread's own mask, so the other signals that this blocks stay pending.
- **A wild sp is taken for an overflow of the stack above it.** If that's the alternate stack, no frame fits and a fault is fatal.
- **A thread that overflows one stack all the way into the other is taken to be on the other.** If a handler does that from the alternate stack, the next frame can overwrite that handler's.
- **Nothing checks a stack that you move or resize in place.** Keeping it apart from the other is your job.
- **An action doesn't hold its choice of stack.** To save one and put it back, save `wants_alternate_stack(signal)` too.
- **There's no job control or `sigwait`,** and a `Process` has no lock of its own.

## What's proved
These hold after any sequence of calls on a new process, whatever its threads put in their registers and stacks. All but the last two are about calls that return. The claims are in process/, laws.stet and proved.stet, and `stet prove --list-claims` lists them.

- **No signal is lost or made up.** A send is added unless its signal is ignored, it's an ordinary repeat, or the queue is full. It then stays pending, with its value, until one step takes it, its signal is set to `:ignore` or the thread that it was sent to is removed. An uncatchable signal outlives that thread.
- **A signal reaches one thread that doesn't block it.** Recipients are chosen, and steps take signals, in the order given under "The calls". Of a queued signal, a step takes the oldest send that's for that thread. `has_pending` is true exactly when there's a signal to take.
- **No thread sleeps through a signal.** If you ask who's to wake until there are none, and step each thread once whenever it's named, none is left waiting with a signal to take, unless a step has failed. Threads are named in the order in which they joined the list.
- **A handler starts as described, and its return restores the thread.** Entering one changes no byte outside its frame, and none at or above sp on the stack that the thread is on. Returning through an untouched frame restores the registers and the thread's own mask bit for bit, but for an interrupted call's restart or failure. That needs the two stacks to be apart, as they are unless you edit them in place.
- **Faults, stacks and waits follow their rules.** That covers when a fault is fatal, where a frame goes, when an alternate stack is refused, and that a wait's mask is in force until the thread's own comes back.
- **No thread escapes an uncatchable signal.** One is never blocked, ignored, handled or refused, even if a thread forges a frame or fills the queue.
- **Threads don't disturb each other.** A call changes no other thread's mask, registers, stacks or wait, and one that fails changes nothing.
- **The common calls never allocate, and never loop forever.** They are checking, sending, waking, stepping, reporting a fault, returning, beginning or finishing a call, and setting a mask or an action. That `send_to` ends is only tested.
- **Placing, writing and reading a frame can't panic,** and nor can a change of alternate stack.

## What's only tested
- **That the rest of the package panics only at a kernel's mistakes.** Indexes into its queues and tables are checked as the code runs. A step, a fault and a return are proved not to panic outside 17 functions, which proved.stet lists. Those read no registers and no stack, but no claim holds them to that.
- **The order among threads that one call wakes, and the offsets in a frame.** tests/histories.tests compares every answer with a plain model's, over random histories with up to 20 threads, some of which forge frames.
- **That `send_to` ends when it renumbers sends,** as described under "Speed". tests/scale.tests does that among six threads.
- **That any of 1 to 31 may be uncatchable or a fault,** and that a kernel's mistakes panic (tests/actions.tests and tests/mistakes.tests).
- **That `has_pending` takes a few word operations.** test/has_pending.sh reads its machine code. Other speeds are only measured.
- **That the examples print what's shown.** test/readme_examples.sh also runs the first and the last with up to 60 signals, on stacks that have room for all of their frames, a few or none.
- **That a new program can add the package, prove its claims and be released with it** (slow/as_a_user.sh).

## Speed
`has_pending` combines two words of one thread, with no loop. A send or a change of mask, including one at the start or end of a wait, takes at most time that's logarithmic in the number of threads, with one exception. When a queued signal is sent to threads while it's also pending for the process, those sends are numbered, and at most one in 32,768 of them renumbers the rest and visits every thread. Setting a signal to `:ignore` visits every thread too. Removing a thread takes no longer for the number that are waiting to be named.

bench/kernel.stet is a kernel's ordinary run of 200 million system calls, each followed by a check. One in ten waits, one in fifty changes its mask, and one in a hundred is sent signals. Build it with `stet build bench/kernel.stet -o tmp/kernel`, and run `tmp/kernel 2000 4 200000000`. These times are from one noisy x86-64 core, and about 1.0 s of each is the benchmark's own random choices.

| Processes | Threads in each | Time | Memory | Of that, stacks |
|-:|-:|-:|-:|-:|
| 1 | 4 | 1.4 s | 0.5 MB | 8 KB |
| 2,000 | 4 | 2.0 s | 51 MB | 16 MB |
| 1 | 10,000 | 1.7 s | 24 MB | 20 MB |

So that a send never allocates, a process sets aside 12 bytes for each of its `queue_capacity`, or 16 if that's over 32,768.

bench/main.stet times the slowest cases, in which only the last thread accepts signals.

| Threads | `has_pending` | Send, wake, enter a handler and return | Queue one of four million, and handle it |
|-:|-:|-:|-:|
| 1 | 0.6 ns | 30 ns | 35 to 55 ns |
| 64 | 0.6 ns | 40 ns | 40 to 50 ns |
| 100,000 | 0.6 ns | 80 ns | 40 to 50 ns |

## Changing the package
signals.stet has the public types, and lists the files in process/, each of which has the calls and the claims about one subject. core/ has the data structures. The tests in tests/ are filed by subject too, and NOTES.md has the rules that a change has to keep.

Run `stet prove --thorough`, and then `stet test --thorough --scripts`. Those use the proofs in proofs/found, which a kernel builder doesn't get, so they can pass when no kernel could use the package.

So **run `slow/as_a_user.sh` too, before you hand on any change to the package's code, claims or proofs, to the examples above, or to the version of Stet.** It takes about two minutes on four cores. If it finds a claim that isn't proved, give that claim a step, with a comment so that `stet prove --prune` keeps it.
