// The signals that have been sent to a thread or a process, and that no thread has taken yet.
//
// Each pending signal has one word. For an ordinary signal that's its value, so there's always room
// for it. For a queued one it's the last node of a circular list, whose nodes come from a pool
// that's allocated once.
//
// There's seldom more than one signal pending in one place. So a Pending holds only one word
// itself, and the others go in a row of the pool, which is otherwise never touched.

import ./sets { Signal, SignalSet, first_queued, last_signal }

const ordinary_count = first_queued - 1
const queued_count = last_signal - ordinary_count

// `ticket` counts the pool's earlier sends, so nodes in different lists can be put in order.
type Node { value: u64 = 0, ticket: u64 = 0, next: u32 }

// The free nodes are a list too, which starts at `first_free` and has `room` nodes.
pub type Pool {
  nodes: List<Node>,
  first_free: u32 = 0,
  pub readonly room: u32,
  tickets: u64 = 0,

  // These have a row for each Pending, with an entry for each ordinary or each queued signal.
  values: List<u64> = [],
  last_nodes: List<u32> = [],
}

// `word` is that of the signal `held`, which is 0 if there's none. An entry in the row means
// something only while its signal is in `set` and isn't the one that's held.
pub type Pending {
  pub readonly set: SignalSet = SignalSet {},
  word: u64 = 0,
  row: u32,
  held: u8 = 0,
}

pub data QueueFull {}

pub QueueFull is Shown {
  fn text(self) -> Text {
    "the process already holds its queue_capacity of queued signals"
  }
}

pub fn Pool.new(capacity: u32) -> Pool {
  Pool { nodes: List.filled_by(capacity, i => Node { next: u32(i + 1) }), room: capacity }
}

// Returns an empty Pending. No other that's in use may have the same row.
pub fn Pool.new_pending(edit self, row: u32) -> Pending {
  row_count = @values.size / ordinary_count
  if row >= row_count {
    wanted = max(row + 1, 2 * row_count - 1)
    @values = padded(@values, wanted * ordinary_count, 0)
    @last_nodes = padded(@last_nodes, wanted * queued_count, 0)
  }

  Pending { row }
}

// A large list of zeros takes no memory until it's written, so this writes only what it has to.
inline fn padded<T: Equal + Copy>(items: [T], size: Size, zero: T) -> List<T> {
  var longer = List.filled(size, zero)
  for i, item in items {
    if item != zero { longer[i] = item }
  }

  longer
}

inline fn Pool.allocate(edit self, value: u64) -> u32 fails QueueFull {
  if @room == 0 { fail QueueFull {} }
  index = @first_free
  edit node = @nodes[index]
  @first_free = node.next
  node.value = value
  node.ticket = @tickets
  @tickets += 1
  @room -= 1
  index
}

inline fn Pool.free(edit self, index: u32) {
  @nodes[index].next = @first_free
  @first_free = index
  @room += 1
}

fn Pending.value_at(self, signal: Signal) -> Int { Int(@row) * ordinary_count + signal - 1 }

fn Pending.last_node_at(self, signal: Signal) -> Int {
  Int(@row) * queued_count + signal - first_queued
}

inline fn Pending.value(self, pool: Pool, signal: Signal) -> u64 {
  if @held == signal { @word } else { pool.values[@value_at(signal)] }
}

inline fn Pending.last_node(self, pool: Pool, signal: Signal) -> u32 {
  if @held == signal { u32(@word) } else { pool.last_nodes[@last_node_at(signal)] }
}

inline fn Pending.mark(edit self, signal: Signal) {
  if @held == 0 { @held = u8(signal) }
  @set = @set.plus(signal)
}

inline fn Pending.unmark(edit self, signal: Signal) {
  if @held == signal { @held = 0 }
  @set = @set.minus(signal)
}

// Returns false if the signal merged with an earlier one, whose value is the one that's kept.
pub inline fn Pending.add(edit self, edit pool: Pool, signal: Signal, value: u64) -> Bool
    fails QueueFull {
  if signal < first_queued {
    if @set.has(signal) { return false }
    @mark(signal)
    if @held == signal { @word = value } else { pool.values[@value_at(signal)] = value }
    return true
  }

  index = pool.allocate(value)
  if @set.has(signal) {
    last = @last_node(pool, signal)
    pool.nodes[index].next = replace(edit pool.nodes[last].next, index)
  } else {
    @mark(signal)
    pool.nodes[index].next = index
  }

  if @held == signal { @word = index } else { pool.last_nodes[@last_node_at(signal)] = index }

  true
}

// Whether a signal's oldest send here came before its oldest in `other`. Ordinary signals have no
// order, so for those it's false.
pub fn Pending.was_sent_before(self, other: Pending, pool: Pool, signal: Signal) -> Bool {
  require @set.has(signal), other.set.has(signal)

  signal >= first_queued
    and @first_node(pool, signal).ticket < other.first_node(pool, signal).ticket
}

fn Pending.first_node(self, pool: Pool, signal: Signal) -> Node {
  pool.nodes[pool.nodes[@last_node(pool, signal)].next]
}

// Removes a signal's oldest send, and returns its value.
pub inline fn Pending.remove_first(edit self, edit pool: Pool, signal: Signal) -> u64 {
  require @set.has(signal)

  if signal < first_queued {
    value = @value(pool, signal)
    @unmark(signal)
    return value
  }

  last = @last_node(pool, signal)
  first = pool.nodes[last].next
  Node { value, next, .. } = pool.nodes[first]
  pool.nodes[last].next = next
  pool.free(first)
  if first == last { @unmark(signal) }
  value
}

// Removes every send of these signals.
pub fn Pending.discard(edit self, edit pool: Pool, signals: SignalSet) {
  while @set.intersection(signals).lowest() is some(signal) { _ = @remove_first(edit pool, signal) }
}
