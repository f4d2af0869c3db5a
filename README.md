# signals
The signal subsystem of a kernel, as a Stet package. It chooses the thread that receives a signal, builds handler frames on that thread's byte stack, and decides whether an interrupted call restarts or fails. Your kernel runs the threads' code and schedules them.

Add it with `stet add DIR kernel/signals`, where DIR is this folder. `stet prove deps` then proves its claims on your own machine, and `stet release` ships your kernel with it.

<!--
test/readme_examples.sh and slow/as_a_user.sh run the examples, and compare what they print with the outputs here. They find each block by the comment above it. The first script also gives them a main of its own, which calls deliver_signals and sigsuspend, and expects the words that they print.
-->

<!-- example: first -->
```stet
import kernel/signals { Call, Handler, Process, Registers, Stack, ThreadId }

fn main() {
  var process = Process(queue_capacity: 64)
  process.set_action(10, :handle(Handler { entry: 0x2000, return_address: 0x3000 }))
  stack = Stack { base: 0x7000, bytes: List.filled(512, u8(0)) }
  thread = process.add_thread(Registers { pc: 0x1004, sp: 0x7200 }, stack)

  // The thread waits in a call that it made at 0x1000, and a signal comes.
  process.begin_call(thread, Call { address: 0x1000 })
  _ = process.send(10)
  deliver_signals(edit process, thread)
}

// Runs the handlers of each thread that's named, and then says what became of a thread's call.
fn deliver_signals(edit process: Process, thread: ThreadId) {
  while process.next_to_wake() is some(id) {
    // The thread chooses its own sp, so a failure mustn't end the kernel.
    run_handlers(edit process, id) catch e {
      Console.print("the process ends, as {e}")
      return
    }
  }

  if process.call(thread) is none {
    // The handler didn't ask for a restart, so the call has failed with -EINTR.
    Console.print("the call returns {Int.wrap(process.registers(thread).general[0])}")
  } else {
    Console.print("the call still waits")
  }
}

// Handlers nest, and each has to return. A real kernel would run their code first.
fn run_handlers(edit process: Process, id: ThreadId) {
  var depth = 0
  loop {
    while process.has_pending(id) {
      step = process.step(id) catch e {
        // The signal stays pending, and a handler's return may make room for it.
        if depth > 0 { break }
        fail e
      }

      match step {
        :entered_handler(_, _) => {
          depth += 1
          Console.print("run from {process.registers(id).pc.hex(4)}")
        }
        :default_action(taken) => Console.print("signal {taken.signal} has no handler")
        :discarded(_) | :idle => {}
      }
    }

    if depth == 0 { return }
    process.return_from_handler(id)
    depth -= 1
  }
}
```
It prints:

<!-- output: first -->
```text
run from 2000
the call returns -4
```
demo/main.stet is a toy kernel with two threads, nested handlers and queued values. Build it with `stet build demo/main.stet -o tmp/demo`, and run `tmp/demo`.

## The calls
| Method of `Process` | What it does |
|-|-|
| `add_thread`, `remove_thread`, `has_thread` | Manage threads. A removed thread's id is given out again. Of the signals that were sent to it, the uncatchable ones pass to the process, as if `send` were called with their values, and the rest are discarded. |
| `registers(id)`, `stack(id)` | Lend a thread's registers or stack, to read or edit in place. |
| `set_alternate_stack(id, stack)`, `remove_alternate_stack(id)` | Give a thread an alternate stack, replace it or take it away. A new thread has none. |
| `alternate_stack(id)`, `is_on_alternate_stack(id)` | Lend that stack, if there is one, and say whether the thread is on it. |
| `set_action`, `action`, `wants_alternate_stack` | A signal is handled, ignored, or at first left to the kernel (`:default`). |
| `set_mask`, `mask` | The signals that a thread blocks. During a wait that has a mask, they set and read the wait's. |
| `send(signal, value)` | Sends to the process. The recipient is the lowest-numbered thread that doesn't block the signal, or else the first to unblock it. If the recipient blocks it or is removed, it's passed on. |
| `send_to(id, signal, value)` | Sends to one thread. |
| `next_to_wake()` | Names a thread that has been given a signal. After any change, ask until there are none. If a step takes a signal and leaves a thread waiting in a call with another to take, it's named again. |
| `has_pending(id)` | The check to make after every system call. |
| `step(id)` | Takes one signal: uncatchable ones first, and then the lowest. Repeat it while `has_pending`. |
| `report_fault(id, signal, value)` | Enters the fault's handler at once, or says why the fault is fatal. |
| `return_from_handler(id)` | Restores the registers and mask from the frame at sp. |
| `begin_call`, `finish_call`, `call` | Mark a wait that a handler may interrupt, which may have a mask of its own. Finish a call that has done part of its work before you step its thread, or a restart would repeat that part. |

Signals 1 to 31 are ordinary, and 32 to 64 are queued. 9 and 19 can't be blocked, ignored or handled, unless you pass `Process` another `uncatchable` set. That may be empty, and may name only ordinary signals.

Queued signals keep the order in which their handlers start. **If the handler `is_reentrant`, a burst's handlers run newest first.** Stepping while `has_pending` nests each in the one before, so values 1, 2 and 3 run as 3, 2 and 1.

Five things can fail, and each leaves the process as it was: a queued send beyond `queue_capacity` (`QueueFull`), a step whose frame doesn't fit (`NoRoomForFrame`), a return with no frame at sp (`BadFrame`), an action for an uncatchable signal (`Uncatchable`), and a change of alternate stack (`StackRefusal`). A thread can cause all five, so a kernel should catch them.

**End a process for lack of room only when none of the handlers that you entered is left to return.** A few signals at once can fill a healthy thread's stack with frames. After `NoRoomForFrame` the signal stays pending, so let the innermost handler run and return, and then check `has_pending` again, as the example does. The step that failed doesn't have the thread named again.

A kernel's own mistakes panic: a signal outside 1 to 64, a fault's outside 1 to 31, making a process with any of 32 to 64 uncatchable, an id that isn't a thread's, finishing a call that hasn't begun, or beginning a call or returning from a handler while the thread waits in a call. So check numbers from a thread with `Signal.of(n)`, `ThreadId.of(n)` and `has_thread(id)`. A `Process` has no lock of its own.

## The machine
A thread has 16 general registers, pc, sp and flags, all of 64 bits. Its stacks grow down, and nothing below sp is preserved. A handler starts with the signal in r0, its value in r1, the frame's address in r2 and sp, and its `return_address` in r15.

A frame is 184 bytes at a multiple of 16, laid out as at the top of core/frames.stet. A handler may edit it to change what's restored, so keep privileged state out of `Registers`.

When a handler interrupts a call, the call's `policy` decides. A restart puts pc back at the call's `address`, and a failure puts -4 (-EINTR) in r0. Either takes effect as the handler returns.

| Policy | Handler with `restarts_calls` | Other handler | No handler |
|-|-|-|-|
| `:always_restart` | restarts | restarts | goes on waiting |
| `:ask_handler` | restarts | fails | goes on waiting |
| `:always_fail` | fails | fails | goes on waiting |

There's no job control or `sigwait`.

## Faults and the alternate stack
Report a bad address or a stack overflow with `report_fault`, and not with a send. It enters the handler just as a step would, but ahead of everything pending, and takes no send. Or else it changes nothing and returns `:fatal` with the first reason that applies: `:blocked`, `:no_handler` (which covers an ignored signal) or `:no_room`. You may report one after a step has found no room. Afterward, ask `next_to_wake` and `has_pending` as after any other change.

An overflow's handler needs another stack to run on:

<!-- example: overflow -->
```stet
import kernel/signals { Handler, Process, Registers, Stack }

fn main() {
  var process = Process(queue_capacity: 64)
  handler = Handler { entry: 0x2000, return_address: 0x3000 }
  process.set_action(11, :handle(handler), wants_alternate_stack: true)
  stack = Stack { base: 0x7000, bytes: List.filled(512, u8(0)) }
  thread = process.add_thread(Registers { pc: 0x1004, sp: 0x7200 }, stack)

  // The thread asks for this stack, so a refusal mustn't end the kernel.
  alternate = Stack { base: 0x5000, bytes: List.filled(512, u8(0)) }
  process.set_alternate_stack(thread, alternate) catch e { Console.print("refused, as {e}") }

  // The thread runs off the base of its stack, and tries to write at 0x6fe8.
  process.registers(thread).sp = 0x6ff0
  match process.report_fault(thread, 11, 0x6fe8) {
    :entered_handler(_) => {
      registers = process.registers(thread)
      address = registers.general[signals.value_register]
      Console.print("handle a fault at {address.hex(4)}, with sp {registers.sp.hex(4)}")
    }
    :fatal(reason) => Console.print("the process ends: {reason}")
  }
}
```
It prints:

<!-- output: overflow -->
```text
handle a fault at 6fe8, with sp 5140
```

A handler asks for the alternate stack by that argument of `set_action`, which is false by default. It isn't part of the `Handler`, so **to save an action and put it back, save `wants_alternate_stack(signal)` too.**

If the handler asks, and the thread has an alternate stack and isn't on it, the frame goes at that stack's top, and saves the true sp. Otherwise it goes below sp, on the stack that the thread is on. If it doesn't fit, the other stack isn't tried. That goes for sent signals and faults alike, and a return reads the stack that the thread is on.

Only sp decides which that is, so a handler may jump out without returning. A thread is on the lowest of its stacks whose top (base plus size) is at or above sp, even if it has run off that stack's base, and on the ordinary one if there's no such stack. The limit of this is that **a wild sp is taken for an overflow of the stack above it.** If that's the alternate stack, no frame fits and a fault is fatal. And a thread that overflows one stack all the way into the other is taken to be on the other.

A `StackRefusal` is the first of these that applies:

| Refusal | When |
|-|-|
| `:in_use` | The thread is on the alternate stack that would be replaced or taken away. |
| `:unusable` | The new stack can't hold an aligned frame, or its top is beyond 2^64. |
| `:meets_ordinary` | It overlaps or touches the ordinary stack. |

If you later move or resize either stack, keeping them apart is your job.

## A wait with a mask of its own
For `sigsuspend`, pass the mask to `begin_call`, with the policy `:always_fail`, and never finish the call. Let the thread sleep until `next_to_wake` names it, which may be at once, and then step it. If `call(id)` then shows that it's still waiting, it can go back to sleep, and is named again if it has another signal to take. Otherwise a handler has ended the wait, so go on stepping while it `has_pending`, and return from every handler that you enter.

To try it, put these two functions in place of the first example's `main`:

<!-- example: sigsuspend -->
```stet
fn main() {
  var process = Process(queue_capacity: 64)
  process.set_action(10, :handle(Handler { entry: 0x2000, return_address: 0x3000 }))
  stack = Stack { base: 0x7000, bytes: List.filled(512, u8(0)) }
  thread = process.add_thread(Registers { pc: 0x1004, sp: 0x7200 }, stack)

  // The signal comes while the thread works with it blocked. Then the thread waits for it.
  process.set_mask(thread, signals.SignalSet.of([10]))
  _ = process.send(10)
  sigsuspend(edit process, thread, signals.SignalSet {})
  Console.print("10 is blocked again: {process.mask(thread).has(10)}")
}

fn sigsuspend(edit process: Process, thread: ThreadId, mask: signals.SignalSet) {
  process.begin_call(thread, Call { address: 0x1000, policy: :always_fail }, mask)
  deliver_signals(edit process, thread)
}
```
It prints:

<!-- output: sigsuspend -->
```text
run from 2000
the call returns -4
10 is blocked again: true
```
For `pselect`, do the same, but call `finish_call` when a descriptor is ready or the time is up. A mask works with any policy. **An empty mask lets everything in,** while giving none leaves the thread's own in force.

The wait's mask replaces the thread's for as long as the call waits, even after a step that enters no handler or a fatal fault. `set_mask` then changes only the wait's. The thread's own comes back in one of two ways:
- `finish_call` puts it back. That may let in a signal that the wait held, or pass one of the process's to another thread, so **ask `next_to_wake` and `has_pending` after finishing such a call.**
- A handler that interrupts the wait, for a sent signal or a fault, builds its mask on the wait's. Its frame holds the thread's own, which comes back as it returns. If the call restarts, give the mask again.

## Speed
`has_pending` combines two words of one thread, with no loop. A send or a change of mask, including one at the start or end of a wait, takes at most time that's logarithmic in the number of threads, with one exception. When a queued signal is sent to threads while it's also pending for the process, those sends are numbered, and at most one in 32,768 of them renumbers the rest and visits every thread. Setting a signal to `:ignore` visits every thread too. Removing a thread takes no longer for the number that are waiting to be named.

bench/kernel.stet is a kernel's ordinary run of 200 million system calls, each followed by a check. One in ten waits, one in fifty changes its mask, and one in a hundred is sent signals. Build it with `stet build bench/kernel.stet -o tmp/kernel`, and run `tmp/kernel 2000 4 200000000`. These times are from one noisy x86-64 core, and about 1.0 s of each is the benchmark's own random choices.

| Processes | Threads in each | Time | Memory | Of that, stacks |
|-:|-:|-:|-:|-:|
| 1 | 4 | 1.4 s | 0.5 MB | 8 KB |
| 2,000 | 4 | 2.0 s | 51 MB | 16 MB |
| 1 | 10,000 | 1.7 s | 24 MB | 20 MB |

So that a send never allocates, a process sets aside 12 bytes for each of its `queue_capacity`, or 16 if that's over 32,768.

bench/main.stet times the slowest cases, in which only the last thread accepts signals.

| Threads | `has_pending` | Send, wake, enter a handler and return | Queue one of four million, and handle it |
|-:|-:|-:|-:|
| 1 | 0.6 ns | 30 ns | 35 to 55 ns |
| 64 | 0.6 ns | 40 ns | 40 to 50 ns |
| 100,000 | 0.6 ns | 80 ns | 40 to 50 ns |

## What's proved
These hold after any sequence of calls on a new process, whatever its threads put in their registers and stacks. Unless they say otherwise, they're about calls that return, so see below for panics. The rules about returning through a frame need the thread's two stacks to be apart, as they are unless the kernel edits them in place. The claims are in signals.stet, laws.stet and proved.stet, and `stet prove --list-claims` lists them.

**No signal is lost or stranded.**
- A send that's `:added` joins the end of its signal's queue, with its value. It leaves only when one step takes it, its signal is set to `:ignore`, or the thread that it was sent to is removed. No call makes one up.
- An uncatchable signal stays pending until a step takes it. If its thread is removed, it's then pending for the process, with its value unless the process had it already.
- `has_pending` is true exactly when a signal that the thread doesn't block has been sent to it, or to the process with it as the recipient.
- A signal that's pending for the process has exactly one recipient, unless every thread blocks it. That's the lowest thread that didn't block it when the choice was made. The signal stays with that thread until the thread blocks it or is removed, or no send of it is left.
- A thread is put in the wake list when it can take a signal that it couldn't before, or begins a call with one to take. As long as it has one to take, `next_to_wake` names it before returning none. **A thread that's running needn't be named again for signals that it could already take,** so step it for as long as it `has_pending`.
- A thread that waits in a call with a signal to take is in the wake list, unless it has been named and no step of it has succeeded since. So a kernel that steps each thread once whenever it's named leaves none waiting with a signal to take, unless a step has failed.
- `next_to_wake` names the first thread in that list that has a signal to take, and asking until there are none comes to an end. A thread joins the list at its end, unless it's there already. One that's removed leaves it, and the others keep their order, so a new thread never has a removed one's place.

**Repeats merge, and queued signals keep their values and order.**
- A send is `:ignored` exactly when its signal is ignored and a thread that it could go to doesn't block it. Otherwise an ordinary one is `:merged` exactly when it's already pending for the same target, and a queued one fails exactly when `queue_capacity` are pending. None of those changes anything.
- A step takes a signal exactly when `has_pending` says so, unless that signal has a handler whose frame doesn't fit where it should go. It never takes one that the thread blocks. Uncatchable signals come first, and then the lowest.
- Of a queued signal, a step delivers the value of the oldest send among the thread's own and, if it's the recipient, the process's. Of an ordinary one, it takes the thread's own first. That's the order in which handlers start, and nested ones run newest first.

**Handlers.**
- A signal keeps the action that it was given, with its choice of stack, and a step follows that action.
- A handler starts with the registers given under "The machine", and the others intact. Its frame shows the same signal and value. Its mask is the one that was in force, plus the handler's and its own signal unless it's reentrant, less the uncatchable ones.
- Returning through an untouched frame restores the registers and the thread's own mask bit for bit, whatever happened in between. That's so for a step's frame and a fault's, on either stack.
- If the handler interrupted a call, pc or r0 comes back with the restart or the failure that the table of policies gives, and every other register is intact. A step that enters no handler leaves the call waiting.
- Entering a handler changes no byte of either stack outside the new frame, and none at or above sp on the stack that the thread is on. If a handler overflows the alternate stack into the ordinary one, though, the next frame can overwrite that handler's.
- Whatever is in the stacks and the registers, placing, writing and reading a frame can't panic. The rest of a step, a fault or a return can panic only in 17 functions that keep the queues, the recipients and the wake list. proved.stet lists them.

**Faults and the alternate stack.**
- A fault is fatal exactly when one of the three reasons applies. It gives the first, and changes nothing. Otherwise its handler starts, with the frame, registers, mask and outcome that a step would give it. Either way, the pending sends stay as they were.
- Which stack a thread is on, where a frame goes, and which stack a return reads are as given above.
- A change of alternate stack is refused exactly as the table says, and then changes nothing. Otherwise it changes that stack, and no registers, wait or other stack. No stack that a thread asks for can make it panic.
- No call makes a thread's stacks overlap or touch.

**A wait's mask.**
- A mask that's given to `begin_call` is in force from then on, less the uncatchable signals, so the rules above apply to it. While the call waits, only `set_mask` changes it. If none is given, neither beginning nor finishing the call changes the mask.
- The thread's own mask is kept for as long as the call waits. It comes back bit for bit when the call finishes, or when the handler that interrupted it returns through an untouched frame.
- If a signal is sent to a thread just before or after it begins a wait whose mask lets that in, `next_to_wake` names the thread, unless the send failed or was `:ignored`. With other calls in between, the rules above about the wake list apply.

**Other rules.**
- No thread ever blocks an uncatchable signal, even by forging a frame, and none is ever ignored or handled. A send of one never fails, whatever is queued. Once one is sent to a thread, its next step hands the kernel an uncatchable signal, whatever its stacks and sp.
- A call changes no mask, registers, stacks or wait but those of the thread that it's about. A thread goes only when it's named to `remove_thread`. Sending, waking, and setting a mask or an action change no registers, stacks or wait at all.
- A new thread has the registers and stack that it was given, and no alternate stack. Beginning a call changes no register, and finishing one changes only r0, to the call's result. Neither changes the stacks, and nor does a return.
- A send, a step, a return or a change of action that fails changes nothing. `NoRoomForFrame` names the signal that was due, and `BadFrame` gives sp.
- Checking, sending, waking, stepping, reporting a fault, returning, beginning or finishing a call, and setting a mask or an action never allocate.
- Those calls come to an end, and so does adding or removing a thread or an alternate stack. For `send_to`, that's only tested.

## What's checked at run time
Of the calls that change a process, only a change of alternate stack is proved never to panic. A step, a fault and a return are proved not to outside the 17 functions above. Those read no registers and no stack, but no claim holds them to that. Indexes into the queues and the tables, the range of the numbers that keep sends in order, and a kernel's own mistakes are all checked as the code runs.

## What's only tested
- The order among threads that one call wakes, and that a frame's words are at the offsets that core/frames.stet draws. So is that `send_to` ends when it renumbers, and that none of the checks above fails unless the kernel has made a mistake. These are compared with a plain model over random histories (tests/histories.tests). Those have up to 20 threads, any signals, up to three ordinary ones uncatchable, ordinary and alternate stacks at any base, faults, waits with masks, reused ids, edited and forged frames, and wild stack pointers. They're too short to renumber, so tests/scale.tests does that among six threads with random queues.
- That `Process` accepts each of 1 to 31 as uncatchable, and the empty set (tests/actions.tests). So is that a fault may be any of those, and panics otherwise (tests/faults.tests).
- That `has_pending` takes a few word operations. test/has_pending.sh reads its machine code, and fails on a loop, a call or more than 24 instructions. Other speeds are only measured.
- That the three examples above print what they're said to, and that the first and the last are right with up to 60 signals, on stacks that have room for all of their frames, a few or none (test/readme_examples.sh).
- That a new program can add the package, prove its claims and be released with it. slow/as_a_user.sh does that with no saved proof and no cache, for the three examples above and for a program that makes every public call.

## Changing the package
Run `stet prove --thorough`, and then `stet test --thorough --scripts`. Those use the proofs in proofs/found, which a kernel builder doesn't get, so they can pass when no kernel could use the package.

So **run `slow/as_a_user.sh` too, before you hand on any change to the package's code, claims or proofs, to the examples above, or to the version of Stet.** It takes about two minutes on four cores. If it finds a claim that isn't proved, give that claim a step, with a comment so that `stet prove --prune` keeps it.
