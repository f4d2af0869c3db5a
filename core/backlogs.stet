// Every pending send in a process, as the claims see them. None of this is compiled.

part proofs/backlogs, proofs/stamps

import ./pending { Pending, Pool, process_row, row_of }
import ./queues { Queue, Send, are_in_order }
import ./sets { Signal, SignalSet, first_queued }

// `process_row` has the sends to the process as a whole, and `row_of(n)` has those to thread n.
pub spec data Backlog { pool: Pool, rows: List<Pending> }

// A signal's pending sends in one row, with the oldest first.
pub spec fn Backlog.sends(self, row: Int, signal: Signal) -> [Send] { @queue(row, signal).sends }

// How many sends of queued signals are pending, in all the rows.
pub spec fn Backlog.queued_count(self) -> Int { @rows.sum(pending => pending.queued_count()) }

pub spec fn Backlog.is_sound(self) -> Bool { @is_stored() and @orders_all(but: none) }

pub spec fn Backlog.has_sends_of(self, before: Backlog) -> Bool {
  opaque
  @pool.next_number() == before.pool.next_number() and every row in 0..@row_count(before) {
    every signal: Signal { @sends(row, signal) == before.sends(row, signal) }
  }
}

pub spec fn Backlog.has_added(self, before: Backlog, row: Int, signal: Signal, value: u64) -> Bool {
  opaque
  number = before.pool.next_number()
  @pool.next_number() == number + 1
    and @has_just(before, row, signal, before.sends(row, signal) + [Send { value, number }])
}

// Whether the oldest send of a signal has gone from a row, and had this value.
pub spec fn Backlog.has_removed(
  self,
  before: Backlog,
  row: Int,
  signal: Signal,
  value: u64,
) -> Bool {
  opaque
  sends = before.sends(row, signal)
  @pool.next_number() == before.pool.next_number()
    and sends.size > 0
    and sends[0].value == value
    and @has_just(before, row, signal, sends[1..])
}

// Whether these signals have gone from the rows `from..to`, and all other sends are as they were.
pub spec fn Backlog.has_discarded(
  self,
  before: Backlog,
  from: Int,
  to: Int,
  signals: SignalSet,
) -> Bool {
  opaque
  @pool.next_number() == before.pool.next_number() and every row in 0..@row_count(before) {
    every signal: Signal {
      is_gone = from <= row < to and signals.has(signal)
      @sends(row, signal) == if is_gone { [] } else { before.sends(row, signal) }
    }
  }
}

// Whether the signals `moved` have gone from a thread's row to the process's, and its others stay.
pub spec fn Backlog.has_passed_on(self, before: Backlog, from: Int, moved: SignalSet) -> Bool {
  opaque
  @has_received(before, from, moved) and every signal: Signal {
    @sends(from, signal) == if moved.has(signal) { [] } else { before.sends(from, signal) }
  }
}

// The same, but that its others have been discarded.
pub spec fn Backlog.has_emptied(self, before: Backlog, from: Int, moved: SignalSet) -> Bool {
  opaque
  @has_received(before, from, moved) and every signal: Signal { @sends(from, signal).is_empty() }
}

// Whether the process now has those of the signals `moved` that were in the row `from`. Each keeps
// its value, unless the process had it already. All else is as it was, outside that row.
spec fn Backlog.has_received(self, before: Backlog, from: Int, moved: SignalSet) -> Bool {
  every row in 0..@row_count(before) {
    every signal: Signal {
      (now, was, own) = (@sends(row, signal), before.sends(row, signal), before.sends(from, signal))
      if row == process_row and moved.has(signal) and was.is_empty() and not own.is_empty() {
        now.size == 1 and now[0].value == own[0].value
      } else {
        row == from or now == was
      }
    }
  }
}

// Whether a signal now has these sends in one row, and all other sends are as they were.
spec fn Backlog.has_just(self, before: Backlog, row: Int, signal: Signal, sends: [Send]) -> Bool {
  @sends(row, signal) == sends and every other_row in 0..@row_count(before) {
    every other: Signal {
      (other_row == row and other == signal)
        or @sends(other_row, other) == before.sends(other_row, other)
    }
  }
}

spec fn Backlog.row_count(self, other: Backlog) -> Int { max(@rows.size, other.rows.size) }

spec fn Backlog.queue(self, row: Int, signal: Signal) -> Queue {
  if 0 <= row < @rows.size { @rows[row].queue(signal) } else { Queue {} }
}
