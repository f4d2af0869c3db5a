// Finds the first thread that doesn't block a signal, in time that's logarithmic in the threads.
//
// The threads are in groups of four. The first group nearly always has the answer, so it's read
// directly, and a small process needs nothing more. The other groups are the leaves of a binary
// tree in a list, with the root at 1 and the children of n at 2n and 2n + 1. Each node is the set
// of signals that some thread below it accepts.
//
// A thread often restores its mask before any other thread changes one. So the tree isn't told of
// the latest thread's changes until it has to be, and by then there's usually nothing to tell.

part proofs/acceptors

import ./sets { Signal, SignalSet }
import ./statuses { Status }

const root = 1
pub const group_size = 4

// The tree is right but for the thread `latest`, whose mask it takes to be `known_mask`. The leaf
// of the first group is always empty.
pub type Acceptors {
  latest: u32 = 0,
  known_mask: SignalSet = SignalSet.all(),
  nodes: List<SignalSet> = [],

  // Each thread's mask, as the tree last heard it.
  masks: ProofOnly<List<SignalSet>> = proof_only([]),
}

// Whether the tree is right about these threads, as far as it has to be.
pub spec fn Acceptors.knows(self, statuses: [Status]) -> Bool {
  is_tree_of(@nodes, @masks)
    and @masks.size == statuses.size
    and (@latest < group_size or @latest < statuses.size)
    and every thread in group_size..statuses.size {
      @masks[thread] == if thread == @latest { @known_mask } else { statuses[thread].mask }
    }
}

pub spec fn all_block(statuses: [Status], count: Int, signal: Signal) -> Bool {
  every thread in 0..statuses.size { thread >= count or statuses[thread].mask.has(signal) }
}

pub spec fn is_first_to_accept(statuses: [Status], signal: Signal, answer: Size?) -> Bool {
  thread = answer else return all_block(statuses, statuses.size, signal)
  thread < statuses.size
    and not statuses[thread].mask.has(signal)
    and all_block(statuses, thread, signal)
}

pub spec fn Acceptors.expects(self, thread: Int) -> Bool {
  thread < group_size or thread == @latest
}

pub fn Acceptors.new() -> Acceptors {
  claim result.knows([])

  Acceptors {}
}

// There are this many leaves, which is a power of two and also the position of the first.
fn Acceptors.leaf_count(self) -> Size { @nodes.size / 2 }

// Makes room for a thread that has just been added last. It has to start with everything blocked.
pub fn Acceptors.add_thread(edit self, statuses: [Status]) {
  claim if statuses.last() is some(added) and added.mask == SignalSet.all() {
    if (old self).knows(statuses[..statuses.size - 1]) { @knows(statuses) }
  }

  if max(@leaf_count(), 1) * group_size < statuses.size { @double() }
  @masks = proof_only(@masks + [SignalSet.all()])
}

fn Acceptors.double(edit self) {
  claim @leaf_count() == 2 * max((old self).leaf_count(), 1)
  claim if is_tree_of(old @nodes, @masks) { is_tree_of(@nodes, @masks) }

  leaves = 2 * max(@leaf_count(), 1)
  var nodes = List.filled(2 * leaves, SignalSet {})
  nodes[leaves..leaves + @leaf_count()].copy_from(@nodes[@leaf_count()..])
  spec copied = nodes
  for n in reverse root..leaves {
    invariant every leaf in leaves..2 * leaves { nodes[leaf] == copied[leaf] }
    invariant every done in n..leaves { joins_children(nodes, done) }

    nodes[n] = nodes[2 * n].union(nodes[2 * n + 1])
  }

  @nodes = nodes
}

// This has to be called just before each change to a thread's mask.
pub inline fn Acceptors.expect_change(edit self, statuses: [Status], thread: u32) {
  claim if (old self).knows(statuses) { @knows(statuses) and @expects(thread) }

  if thread < group_size or thread == @latest { return }
  @catch_up(statuses)
  @latest = thread
  @known_mask = statuses[thread].mask
}

inline fn Acceptors.catch_up(edit self, statuses: [Status]) {
  claim if (old self).knows(statuses) { @knows(statuses) and not @is_behind(statuses) }

  if @is_behind(statuses) { @update(statuses) }
}

inline fn Acceptors.is_behind(self, statuses: [Status]) -> Bool {
  @latest >= group_size and statuses[@latest].mask != @known_mask
}

fn Acceptors.update(edit self, statuses: [Status]) {
  require @latest >= group_size
  claim if (old self).knows(statuses) and @latest >= group_size {
    @knows(statuses) and not @is_behind(statuses)
  }

  spec before = self
  @known_mask = statuses[@latest].mask
  @masks = proof_only(
    if @latest < @masks.size { @masks.with_item_at(@latest, @known_mask) } else { @masks }
  )
  group = Int(@latest) / group_size
  set_leaf(edit @nodes, @leaf_count() + group, accepted_by(statuses, group))
  prove if before.knows(statuses) and @latest >= group_size { has_leaves(@nodes, @masks) }
}

inline fn set_leaf(edit nodes: [SignalSet], leaf: Int, accepted: SignalSet) {
  require leaf >= root
  spec was_joined = is_joined(old nodes) and leaf >= old nodes.size / 2
  claim if was_joined {
    is_joined(nodes) and every n in nodes.size / 2..nodes.size {
      nodes[n] == if n == leaf { accepted } else { (old nodes)[n] }
    }
  }

  // Once a node is unchanged, so are those above it.
  var n = leaf, union = accepted
  while nodes[n] != union {
    decreases n

    // The climb stops at the root.
    invariant n >= root

    // Every node is right but n, and `union` is what n should hold.
    invariant if was_joined and 0 <= leaf < nodes.size {
      root <= n <= leaf
        and (if n == leaf {
          union == accepted
        } else {
          n < nodes.size / 2
            and nodes[leaf] == accepted
            and union == nodes[2 * n].union(nodes[2 * n + 1])
        })
        and (every other in root..nodes.size / 2 { other == n or joins_children(nodes, other) })
        and (every other in nodes.size / 2..nodes.size {
          other == leaf or nodes[other] == (old nodes)[other]
        })
    }

    spec stale = nodes
    nodes[n] = union

    // Only this node's parent can now be wrong, since the others were right before.
    prove every other in root..nodes.size / 2 {
      if was_joined and other != n / 2 { joins_children(nodes, other) }
    } by {
      // This is what the invariant said before the write.
      prove other == n or joins_children(stale, other)
    }

    if n == root { return }
    proof sibling_is_next_door(n)
    union = union.union(nodes[n ^ 1])
    n /= 2
  }
}

fn members(statuses: [Status], group: Size) -> [Status] {
  statuses[group * group_size..].first_items(group_size)
}

fn accepted_by(statuses: [Status], group: Size) -> SignalSet {
  claim every signal: Signal { result.has(signal) == group_accepts(statuses, group, signal) }

  var blocked = SignalSet.all()
  for at, status in members(statuses, group) {
    invariant every signal: Signal {
      blocked.has(signal) == every i in 0..group_size {
        i >= at or not accepts(statuses, group * group_size + i, signal)
      }
    }

    blocked = blocked.intersection(status.mask)
  }

  SignalSet.all().difference(blocked)
}

// Whether at least one thread accepts a signal. Unlike `first`, this changes nothing.
pub fn Acceptors.has_any(self, statuses: [Status], signal: Signal) -> Bool {
  claim if @knows(statuses) { result == (not all_block(statuses, statuses.size, signal)) }

  proof if @knows(statuses) and @nodes.size > 0 {
    root_covers_all(statuses, @leaf_count(), signal)
    node_is_right(self, statuses, root, signal)
  }

  if accepted_by(statuses, 0).has(signal) { return true }
  if @nodes.is_empty() { return false }
  if not @is_behind(statuses) { return @nodes[root].has(signal) }

  // Only the nodes above the latest thread can be out of date, so this goes around them.
  group = Int(@latest) / group_size
  var n = @leaf_count() + group, union = accepted_by(statuses, group)
  while n > root {
    invariant if @knows(statuses) {
      root <= n < @nodes.size
        and is_above(n, @leaf_count() + group)
        and union.has(signal) == is_accepted_below(statuses, @leaf_count(), n, signal)
    }

    proof if @knows(statuses) { path_goes_up(n, n ^ 1, @leaf_count() + group) }

    union = union.union(@nodes[n ^ 1])
    n /= 2
  }

  union.has(signal)
}

pub inline fn Acceptors.first(edit self, statuses: [Status], signal: Signal) -> Size? {
  claim if (old self).knows(statuses) {
    @knows(statuses) and is_first_to_accept(statuses, signal, result)
  }

  at = first_in(members(statuses, 0), signal)
  if at < group_size { at } else { @search_tree(statuses, signal) }
}

// Returns `group_size` if they all block it. Which one doesn't is hard to predict, so there's no
// branch on that.
inline fn first_in(group: [Status], signal: Signal) -> Size {
  claim result == group_size or (result < group_size and accepts(group, result, signal))
  claim all_block(group, result, signal)

  var accepting = u64(1) << group_size
  for i in 0..group_size {
    if i < group.size { accepting |= u64(Int(not group[i].mask.has(signal))) << i }
  }

  accepting.trailing_zeros()
}

fn Acceptors.search_tree(edit self, statuses: [Status], signal: Signal) -> Size? {
  claim if (old self).knows(statuses) and all_block(statuses, group_size, signal) {
    @knows(statuses) and is_first_to_accept(statuses, signal, result)
  }

  spec is_known = @knows(statuses) and all_block(statuses, group_size, signal)
  if @nodes.is_empty() { return none }
  @catch_up(statuses)
  proof if is_known {
    root_covers_all(statuses, @leaf_count(), signal)
    node_is_right(self, statuses, root, signal)
  }

  if not @nodes[root].has(signal) { return none }
  group = first_leaf_with(@nodes, signal) - @leaf_count()
  proof if is_known { first_leaf_has_first_thread(self, statuses, group, signal) }
  group * group_size + first_in(members(statuses, group), signal)
}

inline fn first_leaf_with(nodes: [SignalSet], signal: Signal) -> Int {
  spec is_there = is_joined(nodes)
    and nodes.size > 0
    and nodes[root].has(signal)
    and not nodes[nodes.size / 2].has(signal)
  claim if is_there { is_first_in_level(nodes, nodes.size / 2, result, signal) }

  // Climbing from the left first makes the search short when the answer is low.
  leaves = nodes.size / 2
  var n = leaves + 1
  while not nodes[n].has(signal) {
    invariant if is_there {
      3 <= n <= leaves + 1 and starts_level(n - 1) and not nodes[n - 1].has(signal)
    }

    proof if is_there { climbs(nodes, n, signal) }
    n = (n / 2) | 1
  }

  spec var level = n - 1
  while n < leaves {
    // No node to the left of this one has the signal, in the level that starts at `level`.
    invariant if is_there {
      level <= leaves and starts_level(level) and is_first_in_level(nodes, level, n, signal)
    }

    proof if is_there { descends(nodes, level, n, signal) }
    n = 2 * n + Int(not nodes[2 * n].has(signal))
    spec level *= 2
  }

  n
}
