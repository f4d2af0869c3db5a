// Finds the first thread that doesn't block a signal, in time that's logarithmic in the threads.
//
// It's a binary tree in a list, with the root at 1 and the children of n at 2n and 2n + 1. Each
// leaf is the set that one thread accepts, and each node above is the union of its children.

import ./sets { Signal, SignalSet }

const root = 1

pub type Acceptors { nodes: List<SignalSet> }

pub fn Acceptors.new() -> Acceptors { Acceptors { nodes: [SignalSet {}, SignalSet {}] } }

// There are this many leaves, which is a power of two and also the position of the first.
fn Acceptors.leaf_count(self) -> Size { @nodes.size / 2 }

// Makes room for this many threads. The new ones accept nothing.
pub fn Acceptors.grow_to(edit self, thread_count: Size) {
  while @leaf_count() < thread_count {
    leaves = @leaf_count()
    var nodes = List.filled(4 * leaves, SignalSet {})
    nodes[2 * leaves..3 * leaves].copy_from(@nodes[leaves..])
    for n in reverse root..2 * leaves { nodes[n] = nodes[2 * n].union(nodes[2 * n + 1]) }
    @nodes = nodes
  }
}

pub fn Acceptors.set(edit self, thread: Size, accepted: SignalSet) {
  var n = @leaf_count() + thread, union = accepted

  // Once a node is unchanged, so are those above it.
  while @nodes[n] != union {
    @nodes[n] = union
    if n == root { return }
    union = union.union(@nodes[n ^ 1])
    n /= 2
  }
}

// The signals that at least one thread accepts.
pub fn Acceptors.accepted(self) -> SignalSet { @nodes[root] }

pub fn Acceptors.first(self, signal: Signal) -> Size? {
  if not @accepted().has(signal) { return none }
  var n = root
  while n < @leaf_count() {
    n = if @nodes[2 * n].has(signal) { 2 * n } else { 2 * n + 1 }
  }

  n - @leaf_count()
}
