type Change = allocate(u64) | free(u8)

test "a node keeps what it was given until it's freed" (changes: List<Change>, filled: u8) {
  capacity = u32(2 * near_count)
  var nodes = Nodes(capacity), live = List<(u32, u64)>()
  for change in List.filled_by(filled % 20, n => Change.allocate(u64(n))) + changes {
    match change {
      :allocate(value) if live.size == capacity => expect nodes.allocate(
        value,
        proof_only(Owner {}),
      ) fails QueueFull {}
      :allocate(value) => {
        index = nodes.allocate(value, proof_only(Owner {}))
        expect live.all(other => other.0 != index)
        nodes.set_next(index, index)
        live.push((index, value))
      }
      :free(choice) if not live.is_empty() => nodes.free(live.remove(Int(choice) % live.size).0)
      :free(_) => {}
    }

    for (index, value) in live {
      expect nodes.value(index) == value and nodes.next(index) == index
    }
  }
}
