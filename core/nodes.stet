// The nodes of a process's signal queues, which are allocated once.
//
// A node has a value, a link and a stamp. Most of a process's memory is here, so the last two are
// 16 bits each, and only a large pool has a second list for their upper halves.

// This leaves a small pool's stamps at least as much again to count through before they run out.
const max_small_capacity = 1 << 15

// Most queues are short, so this many nodes are in the process itself, where they're more likely to
// be in the cache.
const near_count = 8

// The value is in bytes so that a node needs no padding.
type Node { value: [u8; 8] = [0; 8], next: u16 = 0, stamp: u16 = 0 }
type UpperHalves { next: u16 = 0, stamp: u16 = 0 }

// The nodes below `reached` are either in use or in the list that starts at `first_free`. Both
// start again whenever the pool is empty, so that short queues keep to the same few nodes.
pub type Nodes {
  pub readonly capacity: u32,
  pub readonly used: u32 = 0,
  reached: u32 = 0,
  first_free: u32 = 0,
  near: [Node; near_count] = [Node {}; near_count],
  far: List<Node>,
  upper: List<UpperHalves>,
}

pub data QueueFull {}

pub QueueFull is Shown {
  fn text(self) -> Text {
    "the process already holds its queue_capacity of queued signals"
  }
}

pub fn Nodes.new(capacity: u32) -> Nodes {
  upper = List.filled(if capacity > max_small_capacity { capacity } else { 0 }, UpperHalves {})
  Nodes { capacity, far: List.filled(max(Int(capacity) - near_count, 0), Node {}), upper }
}

fn Nodes.is_large(self) -> Bool { @capacity > max_small_capacity }

pub fn Nodes.max_stamp(self) -> u32 {
  if @is_large() { u32.max_value() } else { u16.max_value() }
}

inline fn Nodes.node(self, index: u32) -> edit Node {
  if index < near_count { @near[index] } else { @far[index - near_count] }
}

pub inline fn Nodes.value(self, index: u32) -> u64 { @node(index).value.load_le64(0) }

pub inline fn Nodes.next(self, index: u32) -> u32 {
  lower = u32(@node(index).next)
  if @is_large() { lower | (u32(@upper[index].next) << 16) } else { lower }
}

pub inline fn Nodes.set_next(edit self, index: u32, next: u32) {
  @node(index).next = u16(next & 0xffff)
  if @is_large() { @upper[index].next = u16(next >> 16) }
}

pub fn Nodes.stamp(self, index: u32) -> u32 {
  lower = u32(@node(index).stamp)
  if @is_large() { lower | (u32(@upper[index].stamp) << 16) } else { lower }
}

pub inline fn Nodes.set_stamp(edit self, index: u32, stamp: u32) {
  require stamp <= @max_stamp()

  @node(index).stamp = u16(stamp & 0xffff)
  if @is_large() { @upper[index].stamp = u16(stamp >> 16) }
}

// Returns a node whose link and stamp are yet to be set.
pub inline fn Nodes.allocate(edit self, value: u64) -> u32 fails QueueFull {
  if @used == @capacity { fail QueueFull {} }
  var index = @used
  if (@used == 0) | (@used == @reached) {
    @reached = @used + 1
  } else {
    index = @first_free
    @first_free = @next(index)
  }

  @used += 1
  @node(index).value.store_le64(0, value)
  index
}

pub inline fn Nodes.free(edit self, index: u32) {
  @set_next(index, @first_free)
  @first_free = index
  @used -= 1
}

// Starts to load the nodes of a short queue.
pub inline fn Nodes.prefetch(self) {
  for at in [0, near_count / 2, near_count - 1] { @near.prefetch(at) }
}
