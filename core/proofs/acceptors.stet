// What it means for the tree to be right, and why a search of it finds the first thread.

part of acceptors

// The first node of each level is at a power of two.
spec fn starts_level(n: Int) -> Bool { n == 1 or (n > 1 and n % 2 == 0 and starts_level(n / 2)) }

spec fn joins_children(nodes: [SignalSet], n: Int) -> Bool {
  0 <= n and 2 * n + 1 < nodes.size and nodes[n] == nodes[2 * n].union(nodes[2 * n + 1])
}

spec fn is_joined(nodes: [SignalSet]) -> Bool {
  (nodes.size == 0 or (nodes.size >= 4 and nodes.size % 2 == 0 and starts_level(nodes.size / 2)))
    and every n in root..nodes.size / 2 { joins_children(nodes, n) }
}

spec fn lets_in(masks: [SignalSet], thread: Int, signal: Signal) -> Bool {
  0 <= thread < masks.size and not masks[thread].has(signal)
}

spec fn has_leaves(nodes: [SignalSet], masks: [SignalSet]) -> Bool {
  leaves = nodes.size / 2
  every n in leaves..nodes.size {
    every signal: Signal {
      nodes[n].has(signal)
        == (n > leaves
          and any i in 0..group_size { lets_in(masks, (n - leaves) * group_size + i, signal) })
    }
  }
}

spec fn is_tree_of(nodes: [SignalSet], masks: [SignalSet]) -> Bool {
  opaque
  masks.size <= max(nodes.size / 2, 1) * group_size
    and is_joined(nodes)
    and has_leaves(nodes, masks)
}

spec fn accepts(statuses: [Status], thread: Int, signal: Signal) -> Bool {
  0 <= thread < statuses.size and not statuses[thread].mask.has(signal)
}

spec fn group_accepts(statuses: [Status], group: Int, signal: Signal) -> Bool {
  any i in 0..group_size { accepts(statuses, group * group_size + i, signal) }
}

spec fn Acceptors.lags(self, statuses: [Status]) -> Bool {
  group_size <= @latest < statuses.size and statuses[@latest].mask != @known_mask
}

// What a node would say, if the tree were up to date.
spec fn is_accepted_below(statuses: [Status], leaves: Int, n: Int, signal: Signal) -> Bool {
  decreases max(leaves - n, 0)

  if n < root or n >= leaves {
    return n > leaves and group_accepts(statuses, n - leaves, signal)
  }

  is_accepted_below(statuses, leaves, 2 * n, signal)
    or is_accepted_below(statuses, leaves, 2 * n + 1, signal)
}

// Whether a node is on the path from another to the root.
spec fn is_above(n: Int, lower: Int) -> Bool {
  claim if result { n <= lower }

  lower == n or (lower > root and is_above(n, lower / 2))
}

spec fn is_first_in_level(nodes: [SignalSet], level: Int, n: Int, signal: Signal) -> Bool {
  root <= level <= n < 2 * level <= nodes.size
    and nodes[n].has(signal)
    and every left in level..n { not nodes[left].has(signal) }
}

proof fn sibling_is_next_door(n: Size) {
  claim n ^ 1 == if n % 2 == 0 { n + 1 } else { n - 1 }
}

proof fn levels_double(low: Int, high: Int) {
  require starts_level(low), starts_level(high)
  claim if low < high { 2 * low <= high }

  if 1 < low < high { levels_double(low / 2, high / 2) }
}

proof fn path_goes_up(n: Int, sibling: Int, leaf: Int) {
  require n > root, is_above(n, leaf), sibling != n, sibling / 2 == n / 2
  decreases leaf
  claim is_above(n / 2, leaf) and not is_above(sibling, leaf)

  if leaf != n { path_goes_up(n, sibling, leaf / 2) }
}

proof fn node_is_right(tree: Acceptors, statuses: [Status], n: Int, signal: Signal) {
  require tree.knows(statuses), root <= n < tree.nodes.size
  decreases tree.nodes.size - n
  claim (tree.lags(statuses) and is_above(n, tree.leaf_count() + tree.latest / group_size))
    or tree.nodes[n].has(signal) == is_accepted_below(statuses, tree.leaf_count(), n, signal)

  if n < tree.leaf_count() {
    spec leaf = tree.leaf_count() + tree.latest / group_size
    if is_above(2 * n, leaf) { path_goes_up(2 * n, 2 * n + 1, leaf) }

    // The path may go through either child.
    if is_above(2 * n + 1, leaf) { path_goes_up(2 * n + 1, 2 * n, leaf) }
    node_is_right(tree, statuses, 2 * n, signal)
    node_is_right(tree, statuses, 2 * n + 1, signal)
  }
}

proof fn reaches_root(statuses: [Status], leaves: Int, n: Int, signal: Signal) {
  require root <= n < 2 * leaves
  decreases n
  claim if is_accepted_below(statuses, leaves, n, signal) {
    is_accepted_below(statuses, leaves, root, signal)
  }

  if n > root { reaches_root(statuses, leaves, n / 2, signal) }
}

proof fn none_accepts_below(statuses: [Status], leaves: Int, n: Int, signal: Signal) {
  require all_block(statuses, statuses.size, signal)
  decreases max(leaves - n, 0)
  claim not is_accepted_below(statuses, leaves, n, signal)

  if root <= n < leaves {
    none_accepts_below(statuses, leaves, 2 * n, signal)
    none_accepts_below(statuses, leaves, 2 * n + 1, signal)
  }
}

proof fn root_covers_all(statuses: [Status], leaves: Int, signal: Signal) {
  require statuses.size <= leaves * group_size
  claim all_block(statuses, statuses.size, signal)
    != (group_accepts(statuses, 0, signal) or is_accepted_below(statuses, leaves, root, signal))

  if statuses.find_where(status => not status.mask.has(signal)) is some(thread) {
    reaches_root(statuses, leaves, leaves + thread / group_size, signal)
  } else {
    none_accepts_below(statuses, leaves, root, signal)
  }
}

proof fn climbs(nodes: [SignalSet], n: Size, signal: Signal) {
  require is_joined(nodes), 3 <= n < nodes.size, starts_level(n - 1), nodes[root].has(signal)
  require not nodes[n - 1].has(signal), not nodes[n].has(signal)
  claim n > 3, (n / 2) | 1 == n / 2 + 1, starts_level(n / 2), not nodes[n / 2].has(signal)
}

proof fn descends(nodes: [SignalSet], level: Int, n: Int, signal: Signal) {
  require is_joined(nodes),
    starts_level(level),
    is_first_in_level(nodes, level, n, signal),
    n < nodes.size / 2
  claim starts_level(2 * level)
  claim is_first_in_level(nodes, 2 * level, 2 * n + Int(not nodes[2 * n].has(signal)), signal)

  levels_double(level, nodes.size / 2)
}

proof fn first_leaf_has_first_thread(
  tree: Acceptors,
  statuses: [Status],
  group: Int,
  signal: Signal,
) {
  require tree.knows(statuses), not tree.lags(statuses), all_block(statuses, group_size, signal)
  require is_first_in_level(tree.nodes, tree.leaf_count(), tree.leaf_count() + group, signal)
  claim group_accepts(statuses, group, signal), all_block(statuses, group * group_size, signal)

  prove every thread in group_size..group * group_size {
    not accepts(statuses, thread, signal)
  } by {
    node_is_right(tree, statuses, tree.leaf_count() + thread / group_size, signal)
  }
}
