# Notes

## Open questions about the spec
None.

## Rules that must always hold
1. A thread never gets a signal that it blocks. While it's in a wait that has a mask, that mask alone says what it blocks.
2. No signal is lost or left stranded. It waits while it's blocked, and once an eligible thread unblocks it, exactly one thread gets it.
3. Repeats of an ordinary signal merge. Queued signals arrive once each, with their values, and those of one signal to one target in the order they were sent.
4. Returning through an untouched frame restores the registers and the thread's own mask bit for bit, however deeply handlers nest, and across both stacks. After a wait that had a mask, the thread's own comes back in that way, or when the call finishes.
5. Entering a handler changes no byte of either stack outside the new frame, and none at or above sp on the stack that the thread is on. Nothing that a thread puts in its stacks or registers, and no alternate stack that it asks for, can crash the kernel.
6. An interrupted call either restarts with its arguments intact or fails, as the call and the handler ask.
7. Checking for pending signals takes a few word operations, however many threads and signals there are.
8. A send of an uncatchable signal is never refused, whatever the threads have queued, so only signals 1 to 31 may be uncatchable. It stays pending until a step takes it, whichever threads are removed.
9. A new program can add the package, prove its claims and be released with it, with no step that README.md doesn't give.
10. A fault is never lost or put off: either its handler starts, with the thread's state at the fault in its frame, or the kernel is told that it's fatal. It's never pending, and neither merges with nor uses up any send.
11. A waiting thread never sleeps through a signal that it can take, such as one that's sent to it and that the wait's mask lets in, whether that came before the wait or during it. That holds even if the kernel steps each thread just once whenever it's named, unless a step has failed.
12. Threads are named in the order in which they joined the wake list, whatever ids they have.

## Other rules
- An ordinary signal can be pending once for the process and once for each thread, with the value of its first send. A thread takes its own first.
- Between the process's sends of a queued signal and a thread's, order is kept only while that thread is the recipient. It then takes the one that was sent first.
- A signal that's ignored is dropped as it's sent, unless it's blocked. Then it waits, and gets the action that it has when it's taken.
- Setting a signal to be ignored discards every pending send of it, blocked or not.
- A mask that names an uncatchable signal is accepted, without that signal. That goes for a wait's mask, a handler's and a frame's too.
- A wait's mask counts wherever the thread's own would, as in whether a fault is fatal or an ignored signal is dropped. A signal of the process that it blocks goes to another thread if there's one that doesn't, and stays there when the wait is over.
- Removing a thread first passes on the process's signals, and then its own uncatchable ones, so their new recipients are named in that order. `has_pending` is false for its id.
- A thread that's already in the wake list keeps its place, even if a step has taken the signal that it joined for. One that a step puts back goes to the end.
- Of nested handlers, only the one that interrupted a call decides whether it restarts.
- A return leaves its frame on the stack, and any frame at sp is accepted, even one that was used before.
- A fault of an uncatchable signal is fatal for having no handler.
- Addresses don't wrap, so an sp of 0 isn't the top of a stack that ends at 2^64. An alternate stack may end there, and doesn't touch an ordinary one at 0.
- A new alternate stack is accepted even if sp is already in it, or would count as its overflow. Only the one that it replaces is in use.
- If the kernel edits the alternate stack so that it can't hold a frame, or its top is beyond 2^64, a handler that asks for it has no room.
- If the kernel makes the stacks overlap, the lower is the one with the lower top, and the ordinary one in a tie.
