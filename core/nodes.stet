// The nodes of a process's signal queues, which are allocated once.
//
// A node has a value, a link and a stamp. Most of a process's memory is here, so the last two are
// 16 bits each, and only a large pool has a second list for their upper halves.

part proofs/nodes

// This leaves a small pool's stamps at least as much again to count through before they run out.
const max_small_capacity = 1 << 15

// Most queues are short, so this many nodes are in the process itself, where they're more likely to
// be in the cache.
const near_count = 8

// The value is in bytes so that a node needs no padding.
type Node { value: [u8; 8] = [0; 8], next: u16 = 0, stamp: u16 = 0 }
type UpperHalves { next: u16 = 0, stamp: u16 = 0 }

// The queue that a node is in.
pub data Owner { row: u32 = 0, signal: Int = 0 }

// A node as the proofs see it. A free one has no owner.
pub data Cell { value: u64 = 0, next: u32 = 0, stamp: u32 = 0, owner: Owner? = none }

// The nodes below `reached` are either in use or in the list that starts at `first_free`. Both
// start again whenever the pool is empty, so that short queues keep to the same few nodes.
pub type Nodes {
  pub readonly capacity: u32,
  pub readonly used: u32 = 0,
  reached: u32 = 0,
  first_free: u32 = 0,
  near: [Node; near_count] = [Node {}; near_count],
  far: List<Node>,
  upper: List<UpperHalves>,
  pub readonly cells: ProofOnly<List<Cell>>,
  free_list: ProofOnly<List<u32>> = proof_only([]),
}

pub data QueueFull {}

pub QueueFull is Shown {
  fn text(self) -> Text {
    "the process already holds its queue_capacity of queued signals"
  }
}

pub fn Nodes.new(capacity: u32) -> Nodes {
  claim result.is_valid() and result.capacity == capacity and result.used == 0

  upper = List.filled(if capacity > max_small_capacity { capacity } else { 0 }, UpperHalves {})
  far = List.filled(max(Int(capacity) - near_count, 0), Node {})
  Nodes { capacity, far, upper, cells: proof_only(range_list(0, capacity).map(_ => Cell {})) }
}

fn Nodes.is_large(self) -> Bool { @capacity > max_small_capacity }

pub fn Nodes.max_stamp(self) -> u32 {
  if @is_large() { u32.max_value() } else { u16.max_value() }
}

inline fn Nodes.node(self, index: u32) -> edit Node {
  if index < near_count { @near[index] } else { @far[index - near_count] }
}

pub inline fn Nodes.value(self, index: u32) -> u64 {
  claim if @is_valid() and index < @cells.size { result == @cells[index].value }

  @node(index).value.load_le64(0)
}

pub inline fn Nodes.next(self, index: u32) -> u32 {
  claim if @is_valid() and index < @cells.size { result == @cells[index].next }

  lower = u32(@node(index).next)
  if @is_large() { lower | (u32(@upper[index].next) << 16) } else { lower }
}

pub inline fn Nodes.set_next(edit self, index: u32, next: u32) {
  spec was = old self
  claim if was.is_valid() and was.is_used(index) and next < was.cells.size {
    @is_valid() and @cells == was.cells.with_item_at(index, Cell { ..was.cells[index], next })
  }

  @link(index, next)
}

inline fn Nodes.link(edit self, index: u32, next: u32) {
  spec was = old self
  claim if was.stores_cells() and index < was.cells.size and next <= @max_stamp() {
    @stores_cells() and @cells == was.cells.with_item_at(index, Cell { ..was.cells[index], next })
  }

  @node(index).next = u16(next & 0xffff)
  if @is_large() { @upper[index].next = u16(next >> 16) }
  @cells = proof_only(with_cell(@cells, index, Cell { ..@cell(index), next }))
}

pub fn Nodes.stamp(self, index: u32) -> u32 {
  claim if @is_valid() and index < @cells.size { result == @cells[index].stamp }

  lower = u32(@node(index).stamp)
  if @is_large() { lower | (u32(@upper[index].stamp) << 16) } else { lower }
}

pub inline fn Nodes.set_stamp(edit self, index: u32, stamp: u32) {
  require stamp <= @max_stamp()
  spec was = old self
  claim if was.is_valid() and index < was.cells.size {
    @is_valid() and @cells == was.cells.with_item_at(index, Cell { ..was.cells[index], stamp })
  }

  @node(index).stamp = u16(stamp & 0xffff)
  if @is_large() { @upper[index].stamp = u16(stamp >> 16) }
  @cells = proof_only(with_cell(@cells, index, Cell { ..@cell(index), stamp }))
}

// Returns a node whose link and stamp are yet to be set.
pub inline fn Nodes.allocate(edit self, value: u64, owner: ProofOnly<Owner>) -> u32
    fails QueueFull {
  spec was = old self
  claim fails == (was.used == @capacity)
  claim if fails { identical(self, was) } else { @used == was.used + 1 }
  claim if succeeds and was.is_valid() {
    @is_valid()
      and result < was.cells.size
      and not was.is_used(result)
      and @cells == was.cells.with_item_at(result, Cell { ..was.cells[result], value, owner })
  }

  if @used == @capacity { fail QueueFull {} }
  var index = @used
  if (@used == 0) | (@used == @reached) {
    @reached = @used + 1
    @free_list = proof_only([])
  } else {
    index = @first_free
    @first_free = @next(index)
    @free_list = proof_only(@free_list[min(1, @free_list.size)..])
  }

  @used += 1
  @node(index).value.store_le64(0, value)
  @cells = proof_only(with_cell(@cells, index, Cell { ..@cell(index), value, owner }))
  index
}

pub inline fn Nodes.free(edit self, index: u32) {
  spec was = old self
  claim @used == was.used - 1
  claim if was.is_valid() and was.is_used(index) {
    @is_valid()
      and @cells.size == was.cells.size
      and not @is_used(index)
      and every other in 0..@cells.size { other == index or @cells[other] == was.cells[other] }
  }

  @link(index, @first_free)
  @first_free = index
  @used -= 1
  @cells = proof_only(with_cell(@cells, index, Cell { ..@cell(index), owner: none }))
  @free_list = proof_only([index] + @free_list)
}

// Starts to load the nodes of a short queue.
pub inline fn Nodes.prefetch(self) {
  for at in [0, near_count / 2, near_count - 1] { @near.prefetch(at) }
}

// The claims are written in terms of these definitions, which are never compiled.

pub spec fn Nodes.is_valid(self) -> Bool {
  opaque

  claim if result { @cells.size == @capacity and @used <= @capacity }

  @stores_cells() and @has_free_list()
}

pub spec fn Nodes.is_used(self, index: Int) -> Bool {
  0 <= index < @cells.size and @cells[index].owner is not none
}
