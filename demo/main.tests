import system { FakeLog, FakeStdout }

test "the demo tells its story" {
  var stdout = FakeStdout.new()
  code = with Console = edit stdout, Log = FakeLog.new() { main() }
  expect code == 0
  expect stdout.out.utf8_lossy() == """
    An alarm's handler asks for a read to restart.
      thread 0  pc=1004 sp=7200 r0=3   waits in a read
      thread 0  pc=2000 sp=7140 r0=14  handles signal 14 with value 0 (the read restarted)
      thread 0  pc=1000 sp=7200 r0=3   returns from a handler
    Two interrupts merge and make the read fail, and an alarm nests in their handler.
      thread 0  pc=1004 sp=7200 r0=3   waits in a read
      thread 0  pc=2000 sp=7140 r0=2   handles signal 2 with value 0 (the read failed)
      thread 0  pc=2000 sp=7080 r0=14  handles signal 14 with value 0
      thread 0  pc=2000 sp=7140 r0=2   returns from a handler
      thread 0  pc=1004 sp=7200 r0=-4  returns from a handler
    Both threads block a queued signal, so its three values wait.
    Thread 1 unblocks it.
      thread 1  pc=2000 sp=8140 r0=34  handles signal 34 with value 30
      thread 1  pc=1000 sp=8200 r0=0   returns from a handler
      thread 1  pc=2000 sp=8140 r0=34  handles signal 34 with value 10
      thread 1  pc=1000 sp=8200 r0=0   returns from a handler
      thread 1  pc=2000 sp=8140 r0=34  handles signal 34 with value 20
      thread 1  pc=1000 sp=8200 r0=0   returns from a handler
    Signal 15 has no handler.
      thread 1  pc=1000 sp=8200 r0=0   takes signal 15, which is left to the kernel

    """
}

// Returns how many handlers ran and returned, of a thread that's sent these signals all at once.
fn handlers_run(sent: [Signal], room: u64 = 512) -> Int {
  var process = Process(queue_capacity: 64), stdout = FakeStdout.new()
  id = spawn(edit process, 0x7000, blocked: [])
  process.registers(id).sp = 0x7000 + room
  for signal in sent {
    process.set_action(signal, :handle(Handler { entry: 0x2000, return_address: 0x3000 }))
    _ = process.send(signal)
  }

  with Console = edit stdout { schedule(edit process) }
  stdout.out.utf8_lossy().count("returns from a handler")
}

test "a third signal waits for room, if only two frames fit" {
  expect handlers_run([10, 12, 14]) == 3
}

type Room = u64 where it <= 512

test "room for one frame is enough for any signals" (wanted: SignalSet, room: Room) {
  catchable = wanted.difference(signals.kill_and_stop)
  sent = List.filled_by(64, n => Signal(n + 1)).filter(signal => catchable.has(signal))
  if room >= signals.frame_size or sent.is_empty() {
    expect handlers_run(sent, room) == sent.size
  } else {
    expect handlers_run(sent, room) fails signals.NoRoomForFrame { .. }
  }
}
