// What becomes of a system call when a handler interrupts it.

must not panic

import ./frames { Registers }

// A call that fails leaves -EINTR in r0.
pub const result_register = 0
pub const interrupted_result: u64 = u64.wrap(-4)

// Linux calls these ERESTARTNOINTR, ERESTARTSYS and ERESTARTNOHAND. They suit a fork, a read and a
// sleep.
pub type Policy = always_restart | ask_handler | always_fail

// `address` is that of the instruction that made the call, which a restart runs again.
pub data Call { address: u64, policy: Policy = :ask_handler }

pub type Outcome = restarted | failed

pub table outcome(policy: Policy, handler_restarts_calls: Bool) -> Outcome {
  :always_restart | _     => :restarted
  :ask_handler    | true  => :restarted
  :ask_handler    | false => :failed
  :always_fail    | _     => :failed
}

// Returns the registers that the thread should have once the handler has returned.
pub fn Call.interrupt(self, registers: Registers, outcome: Outcome) -> Registers {
  var resumed = registers
  match outcome {
    :restarted => resumed.pc = @address
    :failed => resumed.general[result_register] = interrupted_result
  }

  resumed
}
