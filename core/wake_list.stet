// A first-in, first-out list of threads, in which each appears at most once. Its links are in the
// threads' statuses, so adding one never allocates.

import ./statuses { Status }

// `last` means something only while there's a `first`.
pub type WakeList { first: u32? = none, last: u32 = 0 }

pub fn WakeList.new() -> WakeList { WakeList {} }

pub fn WakeList.add(edit self, edit statuses: [Status], thread: u32) {
  if statuses[thread].link is not :unlisted { return }
  statuses[thread].link = :last
  if @first is none { @first = thread } else { statuses[@last].link = :before(thread) }
  @last = thread
}

pub fn WakeList.pop(edit self, edit statuses: [Status]) -> u32? {
  thread = try @first
  link = replace(edit statuses[thread].link, :unlisted)
  @first = if link is :before(next) { next } else { none }
  thread
}
