type FewThreads = u32 where it < 4
type Change = add(FewThreads) | pop

test "it agrees with a plain list" (changes: List<Change>) {
  var list = WakeList(), plain = List<u32>()
  list.grow_to(4)
  for change in changes {
    match change {
      :add(thread) => {
        list.add(thread)
        plain.push_unique(thread)
      }
      :pop => expect list.pop() == if plain.is_empty() { none } else { some(plain.remove(0)) }
    }
  }

  for thread in plain { expect list.pop() == thread }
  expect list.pop() is none
}
