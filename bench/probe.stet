// Gives test/has_pending.sh two functions to read. They're `simd` so that they aren't inlined.
import signals { Process, Registers, Stack, ThreadId }

simd fn check_one(process: Process, id: ThreadId) -> Bool { process.has_pending(id) }

// The script has to refuse this one, which shows that it can see a loop.
simd fn check_each(process: Process, ids: [ThreadId]) -> Bool {
  ids.any(id => process.has_pending(id))
}

fn main() {
  var process = Process(queue_capacity: 1)
  ids = List.filled_by(
    Env.args().size + 1,
    _ => process.add_thread(Registers {}, Stack { base: 0, bytes: [] }),
  )
  _ = process.send(40)
  for id in ids {
    Console.print("{check_one(process, id)} {check_each(process, ids)}")
  }
}
