# Reviews

## 2027-01-07, at 39bc584
One small bug, in the order of waking. I found no lost signal, wrong frame, wrong mask or panic that a thread could cause.

### What I tried
All of it was through a new program that added the package, in an optimized build.
- 252 million random moves against a model of my own, with 1 to 300 threads, 2 to 50 signals and capacities of 0, 1, 8, 9, 32,768, 32,769 and 70,000. They mixed sends, masks, waits with masks, faults, nesting on both stacks, and threads that come and go. Every answer agreed. That model checks who is woken, but not in what order.
- A million threads that all wait, take a signal, are removed and are added again, two million alternating sends among them, and stacks of 64 MB. No run took over 3 s. A capacity of 200 million works, and one of 2^32 - 1 asks for 64 GB and stops at once, out of memory.
- Eleven of a kernel's own mistakes, such as using a removed thread. Each panics, as README.md says.
- The gaps that README.md and NOTES.md name, the demo, the benchmarks and slow/as_a_user.sh, which passes.

### Bugs
**1. A new thread that reuses an id is woken ahead of threads that got their signals first.** It's minor, since every thread is still named.

```stet
var process = Process(queue_capacity: 8)
a = process.add_thread(registers, stack)  // 0
b = process.add_thread(registers, stack)  // 1
_ = process.send_to(a, 10)
process.remove_thread(a)
_ = process.send_to(b, 10)
c = process.add_thread(registers, stack)  // 0 again
_ = process.send_to(c, 10)
// Now ask next_to_wake until there are none.
```
- **Right answer:** b and then c, which is 1, 0. NOTES.md says that threads are woken in the order they joined the wake list, and README.md called it proved that they join at its end. c didn't exist when b got its signal.
- **What it did:** it named 0, 1. It gives 1, 0 if the kernel also asks `next_to_wake` just after the removal, so a kernel that asks after every single call won't see this. One that asks after a batch of calls can.

### For the owner to decide
Each is as README.md or NOTES.md describes it, but could hurt a user. Unless it says otherwise, the thread has pc 0x1004, sp 0x7200 and 512 bytes at 0x7000.
1. **A handler that overflows the alternate stack into the ordinary one loses its frame, with no warning.** Give the thread 512 alternate bytes at 0x7210, and have 10 and 11 ask for them. 10's frame goes at 0x7350. Its handler runs on to pc 0x2040 and sp 0x71f0, and has a fault of 11, whose frame goes at 0x7350 too. Both returns succeed, but the second gives pc 0x2040, sp 0x71f0 and 10 still blocked. The thread's first state is gone. Should stacks need more than a byte between them?
2. **A thread that's stepped just once can sleep through a signal.** It blocks 10, which is ignored, and 12, which is handled, and both are sent to it. It waits with an empty mask and is named. One step discards 10, and the call is still waiting. It isn't named again, even when 12 is sent again. Stepping while `has_pending` avoids this, but README.md's words on `sigsuspend` said only "step it". Should such a step put the thread back in the wake list?
3. **Saving an action and putting it back loses its alternate stack.** After `set_action(11, process.action(11))`, `wants_alternate_stack(11)` is false, so the next overflow is fatal.
4. **A reentrant handler runs queued values newest first.** 1, 2 and 3 ran as 3, 2 and 1, where SPEC.md says that queued signals keep their order.
5. **One thread can hold up the others' signals.** With sp 0x7010, thread 0 has no room for the process's 10, and a healthy thread 1 gets neither that nor the process's 15. And a thread that blocks 40 can have all of `queue_capacity` sent to it, after which a queued send to another thread fails. A send of 9 is still accepted.
6. **Whether a wild sp can be handled depends on where it points.** With the alternate stack at 0x5000, a fault with sp 0 or 0x4000 is fatal, though that stack is empty. With sp 0x6000 or 0x9000 its handler runs.

## 2027-01-07, a second review, at 2d8fce5
I found no new bug. The code is as it was for the review above, so that one's bug and its six questions still stand.

### What I tried
I kept to what that review didn't try, mostly through new programs that added the package.
- **The order of waking, and odd addresses.** 150 million random moves against a model of my own, which checks that order and every byte of both stacks. They used up to 64 handlers, random uncatchable sets, damaged frames, and stacks near 0, 2^31, 2^32, 2^53, 2^56, 2^63 and 2^64. Every answer agreed. The model lets a reused id keep its place, so as to look past the bug above.
- **Other builds.** Three million of those moves agreed in each of `--dev`, `--min`, `--no-avx512`, JavaScript and Wasm, and valgrind found nothing in a shorter run. I built for 64-bit ARM, but couldn't run that.
- **Renumbering in a large queue,** which no test reaches. 4.3 billion alternating pairs of sends, with a capacity of 200,000 and 140,000 pending, came out in order.
- **Copies.** A process that's copied with signals pending, as in a fork, is independent of the original. Passing a thread's own registers, stack, alternate stack, mask or action back to its process works too.
- **Other kinds of kernel.** I released one with `must only panic explicitly`, one with claims of its own, and one as a library for Python. Four cores that shared a process through a `locked port` got a million queued values once each, and in order.
- **Older kernels.** The demo, the benchmark and slow/every_call.stet from before each of the last two tickets give the same answers now. The benchmark takes at most 5% longer.

### For the owner to decide
None of these breaks a rule in README.md or NOTES.md, but each could hurt a user. Threads have pc 0x1004, sp 0x7200 and 512 bytes at 0x7000.
1. **With README.md's loop, a few signals at once end a healthy process.** In its first example, handle and send 10, 12 and 14. It enters two handlers, and prints `the process ends, as the stack has no room for the frame of signal 14`. The thread did nothing wrong, and there would be room once a handler had returned. Should README.md say that a kernel may run the handlers that it has entered, and try again?
2. **The sigsuspend example is right for just one signal.** Block, handle and send both 10 and 12. It enters two handlers but returns from one, and prints `sigsuspend returns 10`, where the call's result is -4. Should it count the handlers, as the demo does?
3. **A kill can be lost with its thread.** `send_to(a, 9)` is `:added`. If `a` is removed before it's stepped, as when it was already exiting, no other thread is named or has anything pending. A kernel that wants 9 to end the whole process has to use `send`, or check before it removes a thread.
4. **One slow thread holds up a signal that another is waiting for.** Thread 0 is the recipient of the process's 10, but isn't stepped, as when it's in a call that can't be interrupted. Thread 1 then waits with an empty mask. It isn't named, and a second 10 merges with the first. Even a 9 for the process goes only to thread 0.
5. **A busy pselect never takes its signal.** A thread blocks 10, which has been sent to it. It began a wait with an empty mask 1,000 times, and each call finished at once, before any step. After each, it wasn't named and `has_pending` was false. So a server whose descriptors are always ready never sees a request to stop.
