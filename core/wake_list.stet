// A first-in, first-out list of threads, in which each appears at most once. It has a link for
// every thread, so adding one never allocates.

type Link { is_listed: Bool = false, next: u32? = none }

// `last` means something only while there's a `first`.
pub type WakeList { links: List<Link> = [], first: u32? = none, last: u32 = 0 }

pub fn WakeList.new() -> WakeList { WakeList {} }

pub fn WakeList.grow_to(edit self, thread_count: Size) { @links.grow_to(thread_count, Link {}) }

pub fn WakeList.add(edit self, thread: u32) {
  if @links[thread].is_listed { return }
  @links[thread].is_listed = true
  if @first is none { @first = thread } else { @links[@last].next = thread }
  @last = thread
}

pub fn WakeList.pop(edit self) -> u32? {
  thread = try @first
  @first = replace(edit @links[thread], Link {}).next
  thread
}
