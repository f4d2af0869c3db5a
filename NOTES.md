# Notes

## Open questions about the spec
None.

## Rules that must always hold
1. A thread never gets a signal that it blocks. While it's in a wait that has a mask, that mask alone says what it blocks.
2. No signal is lost or left stranded. It waits while it's blocked, and once an eligible thread unblocks it, exactly one thread gets it.
3. Repeats of an ordinary signal merge. Queued signals arrive once each, with their values, and those of one signal to one target in the order they were sent.
4. Returning through an untouched frame restores the registers and the mask bit for bit, however deeply handlers nest, and across both stacks. If the handler interrupted a wait that had a mask, it's the thread's own mask that's restored.
5. Entering a handler changes no byte of either stack outside the new frame, and none at or above sp on the stack that the thread is on. Nothing that a thread puts in its stacks or registers, and no alternate stack that it asks for, can crash the kernel.
6. An interrupted call either restarts with its arguments intact or fails, as the call and the handler ask.
7. Checking for pending signals takes a few word operations, however many threads and signals there are.
8. A send of an uncatchable signal is never refused, whatever the threads have queued. So only signals 1 to 31 may be uncatchable.
9. A new program can add the package, prove its claims and be released with it, with no step that README.md doesn't give.
10. A fault is never lost or put off: either its handler starts, with the thread's state at the fault in its frame, or the kernel is told that it's fatal. It's never pending, and neither merges with nor uses up any send.
11. After a wait that had a mask, the thread's own mask comes back bit for bit, when the call finishes or when the handler that interrupted it returns through an untouched frame.
12. A thread never sleeps through a signal that's sent to it and that the wait's mask lets in, whether that came before the wait or during it.
13. An uncatchable signal, once sent, stays pending until a step takes it, whichever threads are removed.
14. A kernel that steps each thread once whenever it's named never leaves one waiting with a signal to take, unless a step has failed.
15. Threads are named in the order in which they joined the wake list, whatever ids they have.

## Other rules
- Order is kept for one signal and one target. Between the process's sends and a thread's, it's kept only while that thread is the recipient.
- That order is the one in which handlers start. A queued signal may be reentrant.
- 9 and 19 are uncatchable unless the kernel names others.
- A frame that doesn't fit fails the step. Until a return or the kernel makes room, that thread takes no higher signal but an uncatchable one, and the process's signals stay with it even if another thread has room. That's so even if a higher signal's handler asks for the alternate stack.
- A merged signal keeps the value of its first send.
- An ordinary signal can be pending once for the process and once for each thread. A thread takes its own first.
- A thread that has a queued signal of its own, and is also the recipient of the process's, takes the one that was sent first.
- A signal for the process has one recipient at a time. It stays with that thread, even if others unblock it later.
- A signal that's ignored is dropped as it's sent, unless it's blocked. Then it waits, and gets the action that it has when it's taken.
- Setting a signal to be ignored discards every pending send of it, blocked or not.
- Removing a thread first passes on the process's signals, and then its own uncatchable ones, so their new recipients are woken in that order. `has_pending` is false for its id.
- A mask that names an uncatchable signal is accepted, without that signal. That goes for a wait's mask too.
- `queue_capacity` is shared by the process and all its threads. Ordinary signals don't count toward it.
- Of nested handlers, only the one that interrupted a call decides whether it restarts.
- A thread that's already in the wake list keeps its place, even if a step has taken the signal that it joined for. One that a step puts back goes to the end.
- Addresses don't wrap, so an sp of 0 isn't the top of a stack that ends at 2^64. An alternate stack may end there, and doesn't touch an ordinary one at 0.
- A return leaves its frame on the stack, and any frame at sp is accepted, even one that was used before.
- A fault goes ahead of a pending uncatchable signal too, which the next step takes. A fault of an uncatchable signal is fatal for having no handler.
- A new alternate stack is accepted even if sp is already in it, or would count as its overflow. Only the one that it replaces is in use.
- If the kernel edits the alternate stack so that it can't hold a frame, or its top is beyond 2^64, a handler that asks for it has no room. The ordinary stack isn't tried.
- If the kernel makes the stacks overlap, the lower is the one with the lower top, and the ordinary one in a tie.
- A wait's mask holds back one of the process's signals only if every other thread blocks it too. Otherwise it goes to one that doesn't, and stays there when the wait is over. Nor does a wait take a signal from another recipient.
- If a call finishes before a step takes a signal that only its wait let in, that signal is blocked again. It stays pending, and if it's the process's, it's passed on.
- During a wait that has a mask, that mask decides whether a fault is fatal for being blocked, and whether an ignored signal is dropped as it's sent.
