// The signals that have been sent to a thread or a process, and that no thread has taken yet.
//
// Each pending signal has one word. For an ordinary signal that's its value, so there's always room
// for it. For a queued one it's the last node of a circular list, whose nodes come from a pool
// that's allocated once.
//
// There's seldom more than one signal pending in one place. So a Pending holds only one word
// itself, and the others go in a row of the pool, which is otherwise never touched.
//
// A thread that can take a queued signal from two lists has to know which send came first. Each
// queued signal has a clock for that, which moves only when a send to a thread has to come after
// one to the process that's still pending. The process's send is the earlier if its stamp is lower.

part proofs/pending

import ./nodes { Cell, Nodes, Owner }
import ./queues { Queue, Send, are_in_order }
import ./sets { Signal, SignalSet, first_queued, last_signal }

const ordinary_count = first_queued - 1
const queued_count = last_signal - ordinary_count

// This stands in where a field has no room for an optional. Signals start at 1.
const no_signal = 0

// A table that grows is copied in blocks of this many items.
const block_size = 512

// The process's Pending has the first row of the pool, and the threads' follow in order.
pub const process_row = 0

pub inline fn row_of(thread: Size) -> Int { thread + 1 }

pub type Pool {
  nodes: Nodes,

  // The signals whose clocks have moved since the pool was last empty. The other clocks are at 0.
  clocked: SignalSet = SignalSet {},
  tables: Box<Tables>,
  sent: ProofOnly<Count> = proof_only(Count {}),
}

spec data Count { count: Int = 0 }

// The lists have a row for each Pending, with an entry for each ordinary or each queued signal.
type Tables {
  values: List<u64> = [],
  last_nodes: List<u32> = [],
  clocks: [u32; queued_count] = [0; queued_count],
}

// `word` is that of the signal `held`, which may be `no_signal`. An entry in the row means
// something only while its signal is in `set` and isn't the one that's held.
pub type Pending {
  pub readonly set: SignalSet = SignalSet {},
  word: u64 = 0,
  pub readonly row: u32,
  held: u8 = no_signal,
  queues: ProofOnly<List<Queue>> = proof_only(range_list(0, last_signal).map(_ => Queue {})),
}
  claim @queues.size == last_signal

pub fn Pool.new(capacity: u32) -> Pool {
  claim result.is_valid() and result.capacity() == capacity and result.used() == 0
  claim every signal: Signal { result.time(signal) == 0 }

  Pool { nodes: Nodes(capacity), tables: Box.of(Tables {}) }
}

pub inline fn Pool.prefetch(self) { @nodes.prefetch() }

// Returns an empty Pending. No other that's in use may have the same row.
pub fn Pool.new_pending(edit self, row: u32) -> Pending {
  spec before = old self
  claim result.row == row and result.set.is_empty()
  claim if before.is_valid() { result.is_new(self, before) }

  edit tables = @tables.value
  row_count = tables.values.size / ordinary_count
  if row >= row_count {
    wanted = max(row + 1, 2 * row_count - 1)
    tables.values = padded(tables.values, wanted * ordinary_count, 0)
    tables.last_nodes = padded(tables.last_nodes, wanted * queued_count, 0)
  }

  proof if before.is_valid() {
    other_rows_stay(before, self, Owner { row, signal: no_signal })
  }

  Pending { row }
}

// A large list of zeros takes no memory until it's written, so this copies only the blocks that
// have something in them. A test of each item would be vectorized into a write of them all.
inline fn padded<T: Equal + Plain>(items: [T], size: Size, zero: T) -> List<T> {
  claim result.size == size and every i in 0..min(items.size, size) { result[i] == items[i] }

  var longer = List.filled(size, zero)
  for at in 0..items.size by block_size {
    invariant longer.size == size and every i in 0..size {
      longer[i] == if i < min(at, items.size) { items[i] } else { zero }
    }

    block = items[at..].first_items(block_size)
    if block.any(item => item != zero) { longer[at..at + block.size].copy_from(block) }
  }

  longer
}

inline fn Pool.clock(self, signal: Signal) -> u32 {
  if @clocked.has(signal) { @tables.clocks[signal - first_queued] } else { 0 }
}

fn Pending.value_at(self, signal: Signal) -> Int { Int(@row) * ordinary_count + signal - 1 }

fn Pending.last_node_at(self, signal: Signal) -> Int {
  Int(@row) * queued_count + signal - first_queued
}

inline fn Pending.value(self, pool: Pool, signal: Signal) -> u64 {
  if @held == signal { @word } else { pool.tables.values[@value_at(signal)] }
}

inline fn Pending.last_node(self, pool: Pool, signal: Signal) -> u32 {
  if @held == signal { u32(@word) } else { pool.tables.last_nodes[@last_node_at(signal)] }
}

inline fn Pending.mark(edit self, signal: Signal) {
  if @held == no_signal { @held = u8(signal) }
  @set = @set.plus(signal)
}

inline fn Pending.unmark(edit self, signal: Signal) {
  if @held == signal { @held = no_signal }
  @set = @set.minus(signal)
}

// Returns false if the signal merged with an earlier one, whose value is the one that's kept.
pub inline fn Pending.add(edit self, edit pool: Pool, signal: Signal, value: u64) -> Bool
    fails nodes.QueueFull {
  spec was = old self
  spec before = old pool
  claim fails == (signal >= first_queued and before.used() == before.capacity())
  claim if succeeds {
    result == (signal >= first_queued or not was.set.has(signal))
  }

  claim if succeeds and result { @set == was.set.plus(signal) }
  claim if fails or not result { identical(self, was) and identical(pool, before) }
  claim if succeeds and result and was.is_in(before) {
    @has_added(was, pool, before, signal, value)
  }

  if signal < first_queued {
    if @set.has(signal) { return false }
    @mark(signal)
    if @held == signal { @word = value } else { pool.tables.values[@value_at(signal)] = value }
    @note_send(edit pool, signal, value, node: 0)
    proof if was.is_in(before) {
      prove was.holds(before, signal)
      only_one_changed(was, self, before, pool, signal)
    }

    return true
  }

  index = pool.nodes.allocate(value, proof_only(Owner { row: @row, signal }))
  if pool.nodes.used == 1 { pool.clocked = SignalSet {} }
  pool.nodes.set_stamp(index, pool.clock(signal))
  if @set.has(signal) {
    last = @last_node(pool, signal)
    pool.nodes.set_next(index, pool.nodes.next(last))
    pool.nodes.set_next(last, index)
  } else {
    @mark(signal)
    pool.nodes.set_next(index, index)
  }

  if @held == signal {
    @word = index
  } else {
    pool.tables.last_nodes[@last_node_at(signal)] = index
  }

  @note_send(edit pool, signal, value, index)
  proof if was.is_in(before) { only_one_changed(was, self, before, pool, signal) }
  true
}

// This does nothing in a build.
inline fn Pending.note_send(edit self, edit pool: Pool, signal: Signal, value: u64, node: u32) {
  spec send = Send { value, number: pool.sent.count }
  spec stamp = pool.time(signal)
  @queues = proof_only(@queues.with_item_at(signal - 1, @queue(signal).plus(send, node, stamp)))
  pool.sent = proof_only(Count { count: send.number + 1 })
}

// Stamps a thread's newest send of a signal as later than all of the process's. Returns true if the
// signal's clock has run out, and then it has to be turned back before the next send.
pub fn Pending.stamp_after(edit self, process: Pending, edit pool: Pool, signal: Signal) -> Bool {
  require signal >= first_queued, @set.has(signal), process.set.has(signal)
  spec was = old self
  spec before = old pool
  claim if was.is_in(before) and process.is_in(before) {
    @has_stamped(was, process, pool, before, signal)
  }

  claim result == (pool.time(signal) == pool.max_stamp())

  prove if process.is_in(before) { process.holds(before, signal) }
  now = pool.nodes.stamp(process.last_node(pool, signal)) + 1
  pool.tables.clocks[signal - first_queued] = now
  pool.clocked = pool.clocked.plus(signal)
  pool.nodes.set_stamp(@last_node(pool, signal), now)
  @queues = proof_only(@queues.with_item_at(signal - 1, @queue(signal).with_last_stamp(now)))
  proof if was.is_in(before) { only_one_changed(was, self, before, pool, signal) }
  now == pool.nodes.max_stamp()
}

// Turns a clock back to the process's oldest send, and returns by how much. Every Pending's stamps
// then have to be turned back to match. Each of the process's stamps is at most one more than the
// last, so the clock ends up below the pool's capacity.
pub fn Pool.turn_back_clock(edit self, process: Pending, signal: Signal) -> u32 {
  spec before = old self
  claim if process.is_in(before) and process.set.has(signal) and before.time(signal) > 0 {
    process.queue(signal).stamps.first() == result
      and process.has_turned_clock(self, before, signal, result)
  }

  ticks = process.first_stamp(self, signal)
  @tables.clocks[signal - first_queued] -= ticks
  proof if process.is_in(before) { only_one_changed(process, process, before, self, signal) }
  ticks
}

// A stamp that would go below 0 is earlier than all of the process's sends, which 0 says too.
pub fn Pending.turn_back_stamps(edit self, edit pool: Pool, signal: Signal, ticks: u32) {
  spec was = old self
  spec before = old pool
  spec is_sound = was.is_in(before) and signal >= first_queued
  claim if is_sound { @has_turned_stamps(was, pool, before, signal, ticks) }

  if not @set.has(signal) { return }
  last = @last_node(pool, signal)
  turn_back_ring(
    edit pool.nodes,
    last,
    ticks,
    proof_only(@queue(signal)),
    proof_only(Owner { row: @row, signal }),
  )
  @queues = proof_only(@queues.with_item_at(signal - 1, @queue(signal).turned_back(ticks)))
  proof if is_sound { only_one_changed(was, self, before, pool, signal) }
}

inline fn turn_back_ring(
  edit ring: Nodes,
  last: u32,
  ticks: u32,
  queue: ProofOnly<Queue>,
  owner: ProofOnly<Owner>,
) {
  spec was = old ring
  spec is_sound =
    was.is_valid() and is_linked(queue, was.cells, owner) and queue.nodes.last() == last
  claim ring.capacity == was.capacity and ring.used == was.used
  claim if is_sound {
    ring.is_valid()
      and is_linked(queue.turned_back(ticks), ring.cells, owner)
      and every i in 0..ring.cells.size {
        was.cells[i].owner == owner or ring.cells[i] == was.cells[i]
      }
  }

  var index = last
  spec var done = 0
  loop {
    invariant if is_sound {
      ring.is_valid()
        and 0 <= done < queue.size()
        and index == (if done == 0 { last } else { queue.nodes[done - 1] })
        and (every j in 0..queue.size() {
          cell = was.cells[queue.nodes[j]]
          stamp = if j < done { cell.stamp.saturating_sub(ticks) } else { cell.stamp }
          ring.cells[queue.nodes[j]] == Cell { ..cell, stamp }
        })
        and every i in 0..ring.cells.size {
          was.cells[i].owner == owner or ring.cells[i] == was.cells[i]
        }
    }

    index = ring.next(index)
    prove if is_sound { index == queue.nodes[done] }
    ring.set_stamp(index, ring.stamp(index).saturating_sub(ticks))
    if index == last { return }
    spec done += 1
  }
}

// Whether the process's oldest send of a signal, which is here, came before a thread's. Ordinary
// signals have no order, so for those it's false.
pub fn Pending.was_sent_before(self, thread: Pending, pool: Pool, signal: Signal) -> Bool {
  require @set.has(signal), thread.set.has(signal)
  claim if @is_in(pool) and thread.is_in(pool) {
    result == (signal >= first_queued and @queue(signal).stamps[0] < thread.queue(signal).stamps[0])
  }

  signal >= first_queued and @first_stamp(pool, signal) < thread.first_stamp(pool, signal)
}

fn Pending.first_stamp(self, pool: Pool, signal: Signal) -> u32 {
  claim if @is_in(pool) and signal >= first_queued and @set.has(signal) {
    @queue(signal).stamps.first() == result
  }

  prove if @is_in(pool) { @holds(pool, signal) }
  pool.nodes.stamp(pool.nodes.next(@last_node(pool, signal)))
}

// Removes a signal's oldest send, and returns its value.
pub inline fn Pending.remove_first(edit self, edit pool: Pool, signal: Signal) -> u64 {
  require @set.has(signal)
  spec was = old self
  spec before = old pool
  claim every other: Signal { other == signal or @set.has(other) == was.set.has(other) }
  claim if was.is_in(before) { @has_removed(was, pool, before, signal, result) }
  claim pool.used() < before.used() or (pool.used() == before.used() and @set.bits < was.set.bits)

  prove if was.is_in(before) { was.holds(before, signal) }
  @queues = proof_only(@queues.with_item_at(signal - 1, @queue(signal).rest()))
  if signal < first_queued {
    value = @value(pool, signal)
    @unmark(signal)
    proof if was.is_in(before) { only_one_changed(was, self, before, pool, signal) }
    return value
  }

  last = @last_node(pool, signal)
  first = pool.nodes.next(last)
  value = pool.nodes.value(first)
  pool.nodes.set_next(last, pool.nodes.next(first))
  pool.nodes.free(first)
  if first == last { @unmark(signal) }
  proof if was.is_in(before) { only_one_changed(was, self, before, pool, signal) }
  value
}

// Removes every send of these signals.
pub fn Pending.discard(edit self, edit pool: Pool, signals: SignalSet) {
  spec was = old self
  spec before = old pool
  claim every signal: Signal {
    @set.has(signal) == (was.set.has(signal) and not signals.has(signal))
  }

  claim if was.is_in(before) { @has_discarded(was, pool, before, signals) }

  while @set.intersection(signals).lowest() is some(signal) {
    decreases (pool.used(), @set.bits)
    invariant every other: Signal { signals.has(other) or @set.has(other) == was.set.has(other) }
    invariant if was.is_in(before) {
      @changed_alone(was, pool, before)
        and pool.has_clocks_of(before, but: none)
        and every other: Signal {
          signals.has(other) or identical(@queue(other), was.queue(other))
        }
    }

    _ = @remove_first(edit pool, signal)
  }
}

// The claims are written in terms of these definitions, which are never compiled.

pub spec fn Pool.capacity(self) -> Int { @nodes.capacity }

pub spec fn Pool.used(self) -> Int { @nodes.used }

pub spec fn Pool.max_stamp(self) -> Int { @nodes.max_stamp() }

pub spec fn Pool.next_number(self) -> Int { @sent.count }

// What a signal's clock says. An ordinary signal has none.
pub spec fn Pool.time(self, signal: Signal) -> Int {
  if signal >= first_queued and @clocked.has(signal) {
    @tables.clocks[signal - first_queued]
  } else {
    0
  }
}

pub spec fn Pool.has_clocks_of(self, before: Pool, but: Signal?) -> Bool {
  @next_number() == before.next_number()
    and every signal: Signal { but == signal or @time(signal) == before.time(signal) }
}

pub spec fn Pool.is_valid(self) -> Bool {
  @nodes.is_valid()
    and @tables.values.size % ordinary_count == 0
    and @tables.last_nodes.size == @tables.values.size / ordinary_count * queued_count
}

pub spec fn Pending.queue(self, signal: Signal) -> Queue { @queues[signal - 1] }

pub spec fn Pending.queued_count(self) -> Int {
  @queues[ordinary_count..].sum(queue => queue.sends.size)
}

// Whether this and the pool together hold what `queue` says.
pub spec fn Pending.is_in(self, pool: Pool) -> Bool {
  opaque

  claim if result {
    pool.is_valid() and every signal: Signal { @set.has(signal) == (@queue(signal).size() > 0) }
  }

  pool.is_valid()
    and pool.has_row(@row)
    and (@held == no_signal or (@held <= last_signal and @set.has(@held)))
    and every signal: Signal { @holds(pool, signal) }
}

pub spec fn Pool.keeps_other_rows(self, before: Pool, row: u32) -> Bool {
  @capacity() == before.capacity() and every other: Pending {
    if other.row != row and other.is_in(before) { other.is_in(self) }
  }
}

// Whether a change has left this Pending right and the others alone, and has lost no node.
pub spec fn Pending.changed_alone(self, was: Pending, pool: Pool, before: Pool) -> Bool {
  @is_in(pool)
    and @row == was.row
    and pool.keeps_other_rows(before, @row)
    and pool.used() - @queued_count() == before.used() - was.queued_count()
}

// The same, for a change to the queue of just one signal.
pub spec fn Pending.changed_one(
  self,
  was: Pending,
  pool: Pool,
  before: Pool,
  signal: Signal,
) -> Bool {
  @changed_alone(was, pool, before) and every other: Signal {
    other == signal or identical(@queue(other), was.queue(other))
  }
}

// The rest say what each change does. `was` is this Pending before it, and `before` is the pool.

pub spec fn Pending.is_new(self, pool: Pool, before: Pool) -> Bool {
  opaque
  @is_in(pool)
    and pool.keeps_other_rows(before, @row)
    and pool.used() == before.used()
    and pool.has_clocks_of(before, but: none)
    and @queued_count() == 0
    and every signal: Signal { @queue(signal).size() == 0 }
}

pub spec fn Pending.has_added(
  self,
  was: Pending,
  pool: Pool,
  before: Pool,
  signal: Signal,
  value: u64,
) -> Bool {
  opaque
  send = Send { value, number: before.next_number() }
  node = @queue(signal).nodes.last() else return false
  @changed_one(was, pool, before, signal)
    and pool.next_number() == before.next_number() + 1
    and (every other: Signal {
      pool.time(other)
        == if signal >= first_queued and before.used() == 0 { 0 } else { before.time(other) }
    })
    and identical(@queue(signal), was.queue(signal).plus(send, node, pool.time(signal)))
}

pub spec fn Pending.has_removed(
  self,
  was: Pending,
  pool: Pool,
  before: Pool,
  signal: Signal,
  value: u64,
) -> Bool {
  opaque
  @changed_one(was, pool, before, signal)
    and pool.has_clocks_of(before, but: none)
    and identical(@queue(signal), was.queue(signal).rest())
    and was.queue(signal).size() > 0
    and was.queue(signal).sends[0].value == value
}

pub spec fn Pending.has_discarded(
  self,
  was: Pending,
  pool: Pool,
  before: Pool,
  signals: SignalSet,
) -> Bool {
  opaque
  @changed_alone(was, pool, before)
    and pool.has_clocks_of(before, but: none)
    and every signal: Signal {
      if signals.has(signal) {
        @queue(signal).size() == 0
      } else {
        identical(@queue(signal), was.queue(signal))
      }
    }
}

pub spec fn Pending.has_stamped(
  self,
  was: Pending,
  process: Pending,
  pool: Pool,
  before: Pool,
  signal: Signal,
) -> Bool {
  opaque
  @changed_one(was, pool, before, signal)
    and pool.has_clocks_of(before, but: signal)
    and process.queue(signal).stamps.last() == pool.time(signal) - 1
    and identical(@queue(signal), was.queue(signal).with_last_stamp(pool.time(signal)))
}

pub spec fn Pending.has_turned_clock(
  self,
  pool: Pool,
  before: Pool,
  signal: Signal,
  ticks: Int,
) -> Bool {
  opaque
  @changed_alone(self, pool, before)
    and pool.has_clocks_of(before, but: signal)
    and pool.time(signal) == before.time(signal) - ticks
}

pub spec fn Pending.has_turned_stamps(
  self,
  was: Pending,
  pool: Pool,
  before: Pool,
  signal: Signal,
  ticks: Int,
) -> Bool {
  opaque
  @changed_one(was, pool, before, signal)
    and pool.has_clocks_of(before, but: none)
    and identical(@queue(signal), was.queue(signal).turned_back(ticks))
}
