// The signals that have been sent to a thread or a process, and that no thread has taken yet.
//
// Each pending signal has one word. For an ordinary signal that's its value, so there's always room
// for it. For a queued one it's the last node of a circular list, whose nodes come from a pool
// that's allocated once.
//
// There's seldom more than one signal pending in one place. So a Pending holds only one word
// itself, and the others go in a row of the pool, which is otherwise never touched.
//
// A thread that can take a queued signal from two lists has to know which send came first. Each
// queued signal has a clock for that, which moves only when a send to a thread has to come after
// one to the process that's still pending. The process's send is the earlier if its stamp is lower.

import ./nodes { Nodes, Owner }
import ./sets { Signal, SignalSet, first_queued, last_signal }

const ordinary_count = first_queued - 1
const queued_count = last_signal - ordinary_count

// A table that grows is copied in blocks of this many items.
const block_size = 512

pub type Pool {
  nodes: Nodes,

  // The signals whose clocks have moved since the pool was last empty. The other clocks are at 0.
  clocked: SignalSet = SignalSet {},
  tables: Box<Tables>,
}

// The lists have a row for each Pending, with an entry for each ordinary or each queued signal.
type Tables {
  values: List<u64> = [],
  last_nodes: List<u32> = [],
  clocks: [u32; queued_count] = [0; queued_count],
}

// `word` is that of the signal `held`, which is 0 if there's none. An entry in the row means
// something only while its signal is in `set` and isn't the one that's held.
pub type Pending {
  pub readonly set: SignalSet = SignalSet {},
  word: u64 = 0,
  row: u32,
  held: u8 = 0,
}

pub fn Pool.new(capacity: u32) -> Pool {
  Pool { nodes: Nodes(capacity), tables: Box.of(Tables {}) }
}

pub inline fn Pool.prefetch(self) { @nodes.prefetch() }

// Returns an empty Pending. No other that's in use may have the same row.
pub fn Pool.new_pending(edit self, row: u32) -> Pending {
  edit tables = @tables.value
  row_count = tables.values.size / ordinary_count
  if row >= row_count {
    wanted = max(row + 1, 2 * row_count - 1)
    tables.values = padded(tables.values, wanted * ordinary_count, 0)
    tables.last_nodes = padded(tables.last_nodes, wanted * queued_count, 0)
  }

  Pending { row }
}

// A large list of zeros takes no memory until it's written, so this copies only the blocks that
// have something in them. A test of each item would be vectorized into a write of them all.
inline fn padded<T: Equal + Plain>(items: [T], size: Size, zero: T) -> List<T> {
  var longer = List.filled(size, zero)
  for at in 0..items.size by block_size {
    block = items[at..].first_items(block_size)
    if block.any(item => item != zero) { longer[at..at + block.size].copy_from(block) }
  }

  longer
}

inline fn Pool.clock(self, signal: Signal) -> u32 {
  if @clocked.has(signal) { @tables.clocks[signal - first_queued] } else { 0 }
}

fn Pending.value_at(self, signal: Signal) -> Int { Int(@row) * ordinary_count + signal - 1 }

fn Pending.last_node_at(self, signal: Signal) -> Int {
  Int(@row) * queued_count + signal - first_queued
}

inline fn Pending.value(self, pool: Pool, signal: Signal) -> u64 {
  if @held == signal { @word } else { pool.tables.values[@value_at(signal)] }
}

inline fn Pending.last_node(self, pool: Pool, signal: Signal) -> u32 {
  if @held == signal { u32(@word) } else { pool.tables.last_nodes[@last_node_at(signal)] }
}

inline fn Pending.mark(edit self, signal: Signal) {
  if @held == 0 { @held = u8(signal) }
  @set = @set.plus(signal)
}

inline fn Pending.unmark(edit self, signal: Signal) {
  if @held == signal { @held = 0 }
  @set = @set.minus(signal)
}

// Returns false if the signal merged with an earlier one, whose value is the one that's kept.
pub inline fn Pending.add(edit self, edit pool: Pool, signal: Signal, value: u64) -> Bool
    fails nodes.QueueFull {
  if signal < first_queued {
    if @set.has(signal) { return false }
    @mark(signal)
    if @held == signal { @word = value } else { pool.tables.values[@value_at(signal)] = value }
    return true
  }

  index = pool.nodes.allocate(value, proof_only(Owner { row: @row, signal }))
  if pool.nodes.used == 1 { pool.clocked = SignalSet {} }
  pool.nodes.set_stamp(index, pool.clock(signal))
  if @set.has(signal) {
    last = @last_node(pool, signal)
    pool.nodes.set_next(index, pool.nodes.next(last))
    pool.nodes.set_next(last, index)
  } else {
    @mark(signal)
    pool.nodes.set_next(index, index)
  }

  if @held == signal {
    @word = index
  } else {
    pool.tables.last_nodes[@last_node_at(signal)] = index
  }

  true
}

// Stamps a thread's newest send of a signal as later than all of the process's. Returns true if the
// signal's clock has run out, and then it has to be turned back before the next send.
pub fn Pending.stamp_after(self, process: Pending, edit pool: Pool, signal: Signal) -> Bool {
  require signal >= first_queued, @set.has(signal), process.set.has(signal)

  now = pool.nodes.stamp(process.last_node(pool, signal)) + 1
  pool.tables.clocks[signal - first_queued] = now
  pool.clocked = pool.clocked.plus(signal)
  pool.nodes.set_stamp(@last_node(pool, signal), now)
  now == pool.nodes.max_stamp()
}

// Turns a clock back to the process's oldest send, and returns by how much. Every Pending's stamps
// then have to be turned back to match. Each of the process's stamps is at most one more than the
// last, so the clock ends up below the pool's capacity.
pub fn Pool.turn_back_clock(edit self, process: Pending, signal: Signal) -> u32 {
  ticks = process.first_stamp(self, signal)
  @tables.clocks[signal - first_queued] -= ticks
  ticks
}

// A stamp that would go below 0 is earlier than all of the process's sends, which 0 says too.
pub fn Pending.turn_back_stamps(self, edit pool: Pool, signal: Signal, ticks: u32) {
  if not @set.has(signal) { return }
  last = @last_node(pool, signal)
  var index = last
  loop {
    index = pool.nodes.next(index)
    pool.nodes.set_stamp(index, pool.nodes.stamp(index).saturating_sub(ticks))
    if index == last { return }
  }
}

// Whether the process's oldest send of a signal, which is here, came before a thread's. Ordinary
// signals have no order, so for those it's false.
pub fn Pending.was_sent_before(self, thread: Pending, pool: Pool, signal: Signal) -> Bool {
  require @set.has(signal), thread.set.has(signal)

  signal >= first_queued and @first_stamp(pool, signal) < thread.first_stamp(pool, signal)
}

fn Pending.first_stamp(self, pool: Pool, signal: Signal) -> u32 {
  pool.nodes.stamp(pool.nodes.next(@last_node(pool, signal)))
}

// Removes a signal's oldest send, and returns its value.
pub inline fn Pending.remove_first(edit self, edit pool: Pool, signal: Signal) -> u64 {
  require @set.has(signal)

  if signal < first_queued {
    value = @value(pool, signal)
    @unmark(signal)
    return value
  }

  last = @last_node(pool, signal)
  first = pool.nodes.next(last)
  value = pool.nodes.value(first)
  pool.nodes.set_next(last, pool.nodes.next(first))
  pool.nodes.free(first)
  if first == last { @unmark(signal) }
  value
}

// Removes every send of these signals.
pub fn Pending.discard(edit self, edit pool: Pool, signals: SignalSet) {
  while @set.intersection(signals).lowest() is some(signal) { _ = @remove_first(edit pool, signal) }
}
