type FewThreads = u32 where it < 4
type Change = add(FewThreads) | remove(FewThreads) | pop

test "it agrees with a plain list" (changes: List<Change>) {
  var list = WakeList(), statuses = [Status {}; 4], plain = List<u32>()
  for _ in statuses { list.add_thread() }
  for change in changes {
    match change {
      :add(thread) => {
        list.add(edit statuses, thread)
        plain.push_unique(thread)
      }
      :remove(thread) => {
        list.remove(edit statuses, thread)
        plain.retain(listed => listed != thread)
      }
      :pop => expect list.pop(edit statuses)
        == if plain.is_empty() { none } else { some(plain.remove(0)) }
    }
  }

  for thread in plain { expect list.pop(edit statuses) == thread }
  expect list.pop(edit statuses) is none
}
