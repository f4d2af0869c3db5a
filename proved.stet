// Laws about more than one call. This file is only here for its proofs, and users can't import it.
import ./signals { Process, Registers, Stack, ThreadId }

// Returning through an untouched frame restores the registers and the mask bit for bit.
//
// `later` stands for the process after anything at all has happened, such as other handlers nesting
// in this one. All that's asked of it is that the frame is as it was, with sp back at it.
pub fn enter_and_return(edit process: Process, edit later: Process, id: ThreadId) -> Bool {
  require process.has_thread(id), later.has_thread(id)
  require process.call(id) is none, later.call(id) is none
  claim if (old process).masks_are_legal() { result }

  (registers, mask) = (process.registers(id), process.mask(id))
  step = process.step(id) catch _ { return true }
  if step is not :entered_handler(_, _) or not is_untouched(process, later, id) { return true }

  prove later.stack(id).holds(later.registers(id).sp, registers, mask)
  prove if mask.intersection(later.uncatchable).is_empty() {
    mask.difference(later.uncatchable) == mask
  }

  later.return_from_handler(id) catch _ { return false }
  later.registers(id) == registers and later.mask(id) == mask
}

fn is_untouched(process: Process, later: Process, id: ThreadId) -> Bool {
  later.uncatchable == process.uncatchable
    and later.registers(id).sp == process.registers(id).sp
    and top_frame(later, id) == top_frame(process, id)
}

fn top_frame(process: Process, id: ThreadId) -> [u8]? {
  stack = process.stack(id)
  start = try Size.of(try process.registers(id).sp.checked_sub(stack.base))
  stack.bytes.slice(start, start + signals.frame_size)
}

// Whatever a thread puts in its registers or its stack, its process stays sound.
pub fn run_thread(edit process: Process, id: ThreadId, registers: Registers, take stack: Stack) {
  claim if (old process).is_sound() { process.is_sound() }
  claim if (old process).masks_are_legal() { process.masks_are_legal() }

  process.registers(id) = registers
  process.stack(id) = stack
}
