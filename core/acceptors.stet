// Finds the first thread that doesn't block a signal, in time that's logarithmic in the threads.
//
// The threads are in groups of four. The first group nearly always has the answer, so it's read
// directly, and a small process needs nothing more. The other groups are the leaves of a binary
// tree in a list, with the root at 1 and the children of n at 2n and 2n + 1. Each node is the set
// of signals that some thread below it accepts.
//
// A thread often restores its mask before any other thread changes one. So the tree isn't told of
// the latest thread's changes until it has to be, and by then there's usually nothing to tell.

import ./sets { Signal, SignalSet }
import ./statuses { Status }

const root = 1
pub const group_size = 4

// The tree is right but for the thread `latest`, whose mask it takes to be `known_mask`. The leaf
// of the first group is always empty.
pub type Acceptors {
  latest: u32 = 0,
  known_mask: SignalSet = SignalSet.all(),
  nodes: List<SignalSet> = [],
}

pub fn Acceptors.new() -> Acceptors { Acceptors {} }

// There are this many leaves, which is a power of two and also the position of the first.
fn Acceptors.leaf_count(self) -> Size { @nodes.size / 2 }

// Makes room for this many threads. The new ones have to start with everything blocked.
pub fn Acceptors.grow_to(edit self, thread_count: Size) {
  while max(@leaf_count(), 1) * group_size < thread_count {
    leaves = 2 * max(@leaf_count(), 1)
    var nodes = List.filled(2 * leaves, SignalSet {})
    nodes[leaves..leaves + @leaf_count()].copy_from(@nodes[@leaf_count()..])
    for n in reverse root..leaves { nodes[n] = nodes[2 * n].union(nodes[2 * n + 1]) }
    @nodes = nodes
  }
}

// This has to be called just before each change to a thread's mask.
pub inline fn Acceptors.expect_change(edit self, statuses: [Status], thread: u32) {
  if thread < group_size or thread == @latest { return }
  @catch_up(statuses)
  @latest = thread
  @known_mask = statuses[thread].mask
}

inline fn Acceptors.catch_up(edit self, statuses: [Status]) {
  if @is_behind(statuses) { @update(statuses) }
}

inline fn Acceptors.is_behind(self, statuses: [Status]) -> Bool {
  @latest >= group_size and statuses[@latest].mask != @known_mask
}

fn Acceptors.update(edit self, statuses: [Status]) {
  @known_mask = statuses[@latest].mask
  group = Int(@latest) / group_size
  var n = @leaf_count() + group, union = accepted_by(statuses, group)

  // Once a node is unchanged, so are those above it.
  while @nodes[n] != union {
    @nodes[n] = union
    if n == root { return }
    union = union.union(@nodes[n ^ 1])
    n /= 2
  }
}

fn members(statuses: [Status], group: Size) -> [Status] {
  statuses[group * group_size..].first_items(group_size)
}

fn accepted_by(statuses: [Status], group: Size) -> SignalSet {
  var blocked = SignalSet.all()
  for status in members(statuses, group) { blocked = blocked.intersection(status.mask) }
  SignalSet.all().difference(blocked)
}

// Whether at least one thread accepts a signal. Unlike `first`, this changes nothing.
pub fn Acceptors.has_any(self, statuses: [Status], signal: Signal) -> Bool {
  if accepted_by(statuses, 0).has(signal) { return true }
  if @nodes.is_empty() { return false }
  if not @is_behind(statuses) { return @nodes[root].has(signal) }

  // Only the nodes above the latest thread can be out of date, so this goes around them.
  group = Int(@latest) / group_size
  var n = @leaf_count() + group, union = accepted_by(statuses, group)
  while n > root {
    union = union.union(@nodes[n ^ 1])
    n /= 2
  }

  union.has(signal)
}

pub inline fn Acceptors.first(edit self, statuses: [Status], signal: Signal) -> Size? {
  at = first_in(members(statuses, 0), signal)
  if at < group_size { at } else { @search_tree(statuses, signal) }
}

// Returns `group_size` if they all block it. Which one doesn't is hard to predict, so there's no
// branch on that.
inline fn first_in(group: [Status], signal: Signal) -> Size {
  var accepting = u64(1) << group_size
  for i in 0..group_size {
    if i < group.size { accepting |= u64(Int(not group[i].mask.has(signal))) << i }
  }

  accepting.trailing_zeros()
}

fn Acceptors.search_tree(edit self, statuses: [Status], signal: Signal) -> Size? {
  if @nodes.is_empty() { return none }
  @catch_up(statuses)
  if not @nodes[root].has(signal) { return none }

  // Climbing from the left first makes the search short when the answer is low.
  leaves = @leaf_count()
  var n = leaves + 1
  while not @nodes[n].has(signal) { n = (n / 2) | 1 }
  while n < leaves { n = 2 * n + Int(not @nodes[2 * n].has(signal)) }
  group = n - leaves
  group * group_size + first_in(members(statuses, group), signal)
}
