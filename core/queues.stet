// What the proofs take a queue of pending sends to be. None of this is compiled.

// Each send that's kept gets the next number, so of two sends the earlier has the lower one.
pub spec data Send { value: u64, number: Int }

// The sends of one signal to one target, oldest first, with the node and the stamp of each. Those
// two mean nothing for an ordinary signal.
pub spec data Queue { sends: List<Send> = [], nodes: List<u32> = [], stamps: List<Int> = [] }
  where nodes.size == sends.size and stamps.size == sends.size

pub spec fn Queue.size(self) -> Int { @sends.size }

pub spec fn Queue.plus(self, send: Send, node: u32, stamp: Int) -> Queue {
  Queue { sends: @sends + [send], nodes: @nodes + [node], stamps: @stamps + [stamp] }
}

pub spec fn Queue.rest(self) -> Queue {
  if @size() == 0 { return self }
  Queue { sends: @sends[1..], nodes: @nodes[1..], stamps: @stamps[1..] }
}

pub spec fn Queue.with_last_stamp(self, stamp: Int) -> Queue {
  if @size() == 0 { return self }
  Queue { ..self, stamps: @stamps.with_item_at(@size() - 1, stamp) }
}

pub spec fn Queue.turned_back(self, ticks: Int) -> Queue {
  Queue { ..self, stamps: @stamps.map(stamp => max(stamp - ticks, 0)) }
}

pub spec fn are_in_order(sends: [Send], next_number: Int) -> Bool {
  every j in 0..sends.size {
    sends[j].number < next_number and every i in 0..j { sends[i].number < sends[j].number }
  }
}
