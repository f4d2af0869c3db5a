// The signals that have been sent to a thread or a process, and that no thread has taken yet.
//
// An ordinary signal needs only a bit and a value, so there's always room for it. Each queued
// signal has a linked list, whose nodes come from a pool that's allocated once.

import ./sets { Signal, SignalSet, first_queued, last_signal }

const ordinary_count = first_queued - 1
const queued_count = last_signal - ordinary_count

// `ticket` counts the pool's earlier sends, so nodes in different lists can be put in order.
type Node { value: u64 = 0, ticket: u64 = 0, next: u32 }

// The free nodes are a list too, which starts at `first_free` and has `room` nodes.
pub type Pool { nodes: List<Node>, first_free: u32 = 0, pub readonly room: u32, tickets: u64 = 0 }

type Queue { first: u32 = 0, last: u32 = 0 }

// A signal's entry in `values` or `queues` means something only while the signal is in `set`.
pub type Pending {
  pub readonly set: SignalSet = SignalSet {},
  values: [u64; ordinary_count] = [0; ordinary_count],
  queues: [Queue; queued_count] = [Queue {}; queued_count],
}

pub data QueueFull {}

pub QueueFull is Shown {
  fn text(self) -> Text {
    "the process already holds its queue_capacity of queued signals"
  }
}

pub fn Pool.new(capacity: u32) -> Pool {
  Pool { nodes: List.filled_by(capacity, i => Node { next: u32(i + 1) }), room: capacity }
}

fn Pool.allocate(edit self, value: u64) -> u32 fails QueueFull {
  if @room == 0 { fail QueueFull {} }
  index = @first_free
  edit node = @nodes[index]
  @first_free = node.next
  node.value = value
  node.ticket = @tickets
  @tickets += 1
  @room -= 1
  index
}

fn Pool.free(edit self, index: u32) {
  @nodes[index].next = @first_free
  @first_free = index
  @room += 1
}

pub fn Pending.new() -> Pending { Pending {} }

// Returns false if the signal merged with an earlier one, whose value is the one that's kept.
pub fn Pending.add(edit self, edit pool: Pool, signal: Signal, value: u64) -> Bool fails QueueFull {
  if signal < first_queued {
    if @set.has(signal) { return false }
    @values[signal - 1] = value
  } else {
    index = pool.allocate(value)
    edit queue = @queues[signal - first_queued]
    if @set.has(signal) { pool.nodes[queue.last].next = index } else { queue.first = index }
    queue.last = index
  }

  @set = @set.plus(signal)
  true
}

// Returns the value of a signal's oldest send.
pub fn Pending.first_value(self, pool: Pool, signal: Signal) -> u64 {
  require @set.has(signal)

  if signal < first_queued { @values[signal - 1] } else { @first_node(pool, signal).value }
}

// Whether a signal's oldest send here came before its oldest in `other`. Ordinary signals have no
// order, so for those it's false.
pub fn Pending.was_sent_before(self, other: Pending, pool: Pool, signal: Signal) -> Bool {
  require @set.has(signal), other.set.has(signal)

  signal >= first_queued
    and @first_node(pool, signal).ticket < other.first_node(pool, signal).ticket
}

fn Pending.first_node(self, pool: Pool, signal: Signal) -> Node {
  pool.nodes[@queues[signal - first_queued].first]
}

// Removes a signal's oldest send.
pub fn Pending.remove_first(edit self, edit pool: Pool, signal: Signal) {
  require @set.has(signal)

  if signal >= first_queued {
    edit queue = @queues[signal - first_queued]
    index = queue.first
    queue.first = pool.nodes[index].next
    pool.free(index)
    if index != queue.last { return }
  }

  @set = @set.minus(signal)
}

// Removes every send of these signals.
pub fn Pending.discard(edit self, edit pool: Pool, signals: SignalSet) {
  while @set.intersection(signals).lowest() is some(signal) { @remove_first(edit pool, signal) }
}
