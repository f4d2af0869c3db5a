# Reviews

## 2027-01-07, at 39bc584
One small bug, in the order of waking. I found no lost signal, wrong frame, wrong mask or panic that a thread could cause.

### What I tried
All of it was through a new program that added the package, in an optimized build.
- 252 million random moves against a model of my own, with 1 to 300 threads, 2 to 50 signals and capacities of 0, 1, 8, 9, 32,768, 32,769 and 70,000. They mixed sends, masks, waits with masks, faults, nesting on both stacks, and threads that come and go. Every answer agreed. That model checks who is woken, but not in what order.
- A million threads that all wait, take a signal, are removed and are added again, two million alternating sends among them, and stacks of 64 MB. No run took over 3 s. A capacity of 200 million works, and one of 2^32 - 1 asks for 64 GB and stops at once, out of memory.
- Eleven of a kernel's own mistakes, such as using a removed thread. Each panics, as README.md says.
- The gaps that README.md and NOTES.md name, the demo, the benchmarks and slow/as_a_user.sh, which passes.

### Bugs
**1. A new thread that reuses an id is woken ahead of threads that got their signals first.** It's minor, since every thread is still named.

```stet
var process = Process(queue_capacity: 8)
a = process.add_thread(registers, stack)  // 0
b = process.add_thread(registers, stack)  // 1
_ = process.send_to(a, 10)
process.remove_thread(a)
_ = process.send_to(b, 10)
c = process.add_thread(registers, stack)  // 0 again
_ = process.send_to(c, 10)
// Now ask next_to_wake until there are none.
```
- **Right answer:** b and then c, which is 1, 0. NOTES.md says that threads are woken in the order they joined the wake list, and README.md called it proved that they join at its end. c didn't exist when b got its signal.
- **What it did:** it named 0, 1. It gives 1, 0 if the kernel also asks `next_to_wake` just after the removal, so a kernel that asks after every single call won't see this. One that asks after a batch of calls can.

### For the owner to decide
Each is as README.md or NOTES.md describes it, but could hurt a user. Unless it says otherwise, the thread has pc 0x1004, sp 0x7200 and 512 bytes at 0x7000.
1. **A handler that overflows the alternate stack into the ordinary one loses its frame, with no warning.** Give the thread 512 alternate bytes at 0x7210, and have 10 and 11 ask for them. 10's frame goes at 0x7350. Its handler runs on to pc 0x2040 and sp 0x71f0, and has a fault of 11, whose frame goes at 0x7350 too. Both returns succeed, but the second gives pc 0x2040, sp 0x71f0 and 10 still blocked. The thread's first state is gone. Should stacks need more than a byte between them?
2. **A thread that's stepped just once can sleep through a signal.** It blocks 10, which is ignored, and 12, which is handled, and both are sent to it. It waits with an empty mask and is named. One step discards 10, and the call is still waiting. It isn't named again, even when 12 is sent again. Stepping while `has_pending` avoids this, but README.md's words on `sigsuspend` said only "step it". Should such a step put the thread back in the wake list?
3. **Saving an action and putting it back loses its alternate stack.** After `set_action(11, process.action(11))`, `wants_alternate_stack(11)` is false, so the next overflow is fatal.
4. **A reentrant handler runs queued values newest first.** 1, 2 and 3 ran as 3, 2 and 1, where SPEC.md says that queued signals keep their order.
5. **One thread can hold up the others' signals.** With sp 0x7010, thread 0 has no room for the process's 10, and a healthy thread 1 gets neither that nor the process's 15. And a thread that blocks 40 can have all of `queue_capacity` sent to it, after which a queued send to another thread fails. A send of 9 is still accepted.
6. **Whether a wild sp can be handled depends on where it points.** With the alternate stack at 0x5000, a fault with sp 0 or 0x4000 is fatal, though that stack is empty. With sp 0x6000 or 0x9000 its handler runs.
