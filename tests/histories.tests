// Plays long random histories, in which several threads act in any order, on both the package and
// its model, and compares the two after every move.
import random { Rng }
import signals {
  Action, Call, CallPolicy, Delivery, Handler, Process, Registers, Signal, SignalSet, Stack,
  ThreadId,
}
import ./helpers { woken }
import ./model { Model, PlainThread, Waiting, top }

// There are few, so that they meet often. They include the ends of both kinds, and a kill.
const usual_signals: List<Signal> = [1, 9, 31, 32, 40, 64]

type World {
  rng: Rng,
  process: Process,
  model: Model,
  signals_in_play: List<Signal>,
  max_threads: Int,
  is_hostile: Bool,
  has_alternates: Bool,
  has_wait_masks: Bool,
}

fn World.one_in(edit self, n: Int) -> Bool { @rng.below(n) == 0 }

fn World.word(edit self) -> u64 { u64(@rng.below(1 << 62)) *% 0x9e37_79b9_7f4a_7c15 }

fn World.signal(edit self) -> Signal { @signals_in_play[@rng.below(@signals_in_play.size)] }

fn World.some_signals(edit self) -> List<Signal> { List.filled_by(@rng.below(8), _ => @signal()) }

// A crowd blocks more, or its first few threads would get everything.
fn World.mask(edit self) -> List<Signal> {
  List.filled_by(@rng.below(8) * (@max_threads / 5), _ => @signal())
}

// A stack may be misaligned, or at either end of the address space.
fn World.stack(edit self) -> Stack {
  size = 200 + @rng.below(1000)
  bases = [0, 0x7000, @word() / 2, u64.max_value() - u64(size)]
  Stack { base: bases[@rng.below(4)], bytes: List.filled(size, u8(0xee)) }
}

fn World.add_thread(edit self) {
  (blocked, stack) = (@mask(), @stack())
  sp = stack.base + u64(stack.bytes.size)
  registers = Registers { general: [@word(); 16], pc: @word(), sp, flags: @word() }
  id = @process.add_thread(registers, stack, SignalSet.of(blocked))
  expect not @model.threads.has(Int(id))
  @model.threads[Int(id)] = PlainThread { registers, stack }
  @model.set_mask(Int(id), blocked.map(signal => Int(signal)))
}

fn World.remove_thread(edit self, id: ThreadId) {
  @process.remove_thread(id)
  @model.remove_thread(Int(id))
}

fn World.remove_or_add_thread(edit self) {
  ids = @model.threads.keys()
  if ids.get(@rng.below(@max_threads)) is some(number) {
    @remove_thread(ThreadId(number))
  } else {
    @add_thread()
  }
}

// The new stack may be too small, end near 2^64, or lie within a few bytes of the ordinary one.
fn World.change_alternate_stack(edit self, id: ThreadId) {
  ordinary = copy @process.stack(id)
  size = if @one_in(3) { 176 + @rng.below(32) } else { 200 + @rng.below(1000) }
  after_ordinary = u64.wrap(top(ordinary))
  bases = [0, @word(), u64.wrap(-size), ordinary.base -% u64(size), after_ordinary]
  base = bases[@rng.below(5)] +% u64.wrap(@rng.below(7) - 3)
  wanted: Stack? = if @one_in(6) {
    none
  } else {
    Stack { base, bytes: List.filled(size, u8(0xdd)) }
  }

  var refusal: signals.StackRefusal? = none
  match wanted {
    some(stack) => @process.set_alternate_stack(id, stack) catch e { refusal = e }
    none => @process.remove_alternate_stack(id) catch e { refusal = e }
  }

  expect refusal == @model.thread(Int(id)).set_alternate(wanted)
}

fn World.set_action(edit self, signal: Signal) {
  handler = Handler {
    entry: @word(),
    return_address: @word(),
    mask: SignalSet.of(@some_signals().first_items(2)),
    is_reentrant: @one_in(3),
    restarts_calls: @one_in(2),
  }

  action: Action = if @one_in(4) {
    :ignore
  } else if @one_in(5) {
    :default
  } else {
    :handle(handler)
  }

  wants_alternate = @one_in(2)
  if @model.set_action(signal, action, wants_alternate) {
    expect @process.set_action(signal, action, wants_alternate) succeeds
  } else {
    expect @process.set_action(signal, action, wants_alternate) fails signals.Uncatchable { .. }
  }
}

fn World.send(edit self, target: Int?) {
  (signal, value) = (@signal(), @word())
  sent = some(match target {
    some(id) => @process.send_to(ThreadId(id), signal, value)
    none => @process.send(signal, value)
  }) catch _ {
    none
  }

  expect sent == @model.send(Waiting { target, signal, value })
}

fn World.fault(edit self, id: ThreadId) {
  ordinary = @signals_in_play.filter(signal => signal < 32)
  (signal, value) = (@rng.choice(ordinary) else return, @word())
  expect @process.report_fault(id, signal, value)
    == @model.report_fault(Int(id), Delivery { signal, value })
}

// The thread's own code changes its registers, and pushes some bytes if there's room.
fn World.compute(edit self, id: ThreadId) {
  var registers = @process.registers(id)
  for i in 0..16 { registers.general[i] = @word() }
  (registers.pc, registers.flags) = (@word(), @word())
  pushed = u64(@rng.below(12))
  if @store(id, registers.sp -% pushed, List.filled(Int(pushed), u8(0xff))) {
    registers.sp -%= pushed
  }

  @process.registers(id) = registers
  @model.thread(Int(id)).registers = registers
}

// Returns false, and writes nothing, unless all of the bytes are in one of the thread's stacks.
fn World.store(edit self, id: ThreadId, address: u64, bytes: [u8]) -> Bool {
  edit thread = @model.thread(Int(id))
  if store_in(edit @process.stack(id), address, bytes) {
    return store_in(edit thread.stack, address, bytes)
  }

  edit real = @process.alternate_stack(id) else return false
  edit plain = thread.alternate else panic("the model has one too")
  store_in(edit real, address, bytes) and store_in(edit plain, address, bytes)
}

fn store_in(edit stack: Stack, address: u64, bytes: [u8]) -> Bool {
  start = Size.of(address -% stack.base) else return false
  if start + bytes.size > stack.bytes.size { return false }
  stack.bytes[start..start + bytes.size].copy_from(bytes)
  true
}

fn World.set_sp(edit self, id: ThreadId, sp: u64) {
  @process.registers(id).sp = sp
  @model.thread(Int(id)).registers.sp = sp
}

// The thread edits a word of its frame, forges a frame, or points sp wherever it likes.
fn World.misbehave(edit self, id: ThreadId) {
  prefers_alternate = @one_in(2)
  PlainThread { stack: ordinary, alternate, saved, .. } = @model.thread(Int(id))
  stack = if alternate is some(other) and prefers_alternate { other } else { ordinary }
  near_stack = stack.base +% u64.wrap(@rng.below(stack.bytes.size + 64) - 32)
  match @rng.below(8) {
    0..=3 if saved.last() is some(newest) => {
      _ = @store(id, newest.frame + u64(8 * @rng.below(23)), @word().le_bytes())
    }
    4 => {
      _ = @store(id, near_stack / 16 * 16, "SIGFRAME")
      @set_sp(id, near_stack / 16 * 16)
    }
    5 => @set_sp(id, [0, @word(), u64.max_value()][@rng.below(3)])
    else => @set_sp(id, near_stack)
  }

  if @one_in(2) { @return_at_sp(id) }
}

fn World.begin_or_finish_call(edit self, id: ThreadId) {
  word = @word()
  call = Call { address: word, policy: CallPolicy.all[@rng.below(3)] }
  if @model.thread(Int(id)).call is none {
    blocked: List<Signal>? = if @has_wait_masks and not @one_in(4) { @mask() } else { none }
    @process.begin_call(id, call, blocked.map(named => SignalSet.of(named)))
    @model.begin_call(Int(id), call, blocked.map(named => named.map(signal => Int(signal))))
  } else {
    @process.finish_call(id, word)
    @model.finish_call(Int(id), word)
  }
}

fn World.return_from_handler(edit self, id: ThreadId) {
  @set_sp(id, @model.thread(Int(id)).saved.last()?.frame else return)
  @return_at_sp(id)
}

fn World.return_at_sp(edit self, id: ThreadId) {
  address = @process.registers(id).sp
  if @model.return_from_handler(Int(id)) {
    expect @process.return_from_handler(id) succeeds
  } else {
    expect @process.return_from_handler(id) fails signals.BadFrame { address }
  }
}

fn World.move(edit self) {
  ids = @model.threads.keys()
  if ids.size < @max_threads and @one_in(4 + 10 * ids.size) { return @add_thread() }
  number = @rng.choice(ids) else return @send(none)
  id = ThreadId(number)
  is_running = @model.thread(number).call is none
  match @rng.below(if @has_alternates { 58 } else { 53 }) {
    0 => @remove_thread(id)
    1..=2 => @set_action(@signal())
    3..=7 => {
      blocked = @mask()
      @process.set_mask(id, SignalSet.of(blocked))
      @model.set_mask(number, blocked.map(signal => Int(signal)))
    }
    8..=14 => @send(none)
    15..=18 => @send(number)
    19..=22 => @begin_or_finish_call(id)
    23..=25 if is_running => @compute(id)
    26..=35 if is_running => @return_from_handler(id)
    36..=39 if is_running and @is_hostile => @misbehave(id)
    40..=42 => @fault(id)
    53..=57 => @change_alternate_stack(id)
    else => expect (some(@process.step(id)) catch _ { none }) == @model.step(number)
  }
}

// Returns whether a thread was named.
fn World.wake_one(edit self) -> Bool {
  id = @process.next_to_wake()
  expect id.map(named => Int(named)) == @model.next_to_wake()
  id is not none
}

fn World.compare(edit self, before: Model) {
  // The wake list is read from a copy, so that it can build up over several moves.
  var process = copy @process
  to_wake = woken(edit process)
  expect to_wake.map(id => Int(id)) == @model.to_wake.filter(id => not @model.ready(id).is_empty())
  for number in 0..@max_threads {
    id = ThreadId(number)
    expect @process.has_thread(id) == @model.threads.has(number)
    thread = @model.threads.get(number) else continue
    expect @process.registers(id) == thread.registers and @process.call(id) == thread.call
    expect @process.stack(id) == thread.stack and @process.alternate_stack(id) == thread.alternate
    expect @process.is_on_alternate_stack(id) == thread.is_on_alternate()
    expect @process.mask(id) == SignalSet.of(thread.blocked.map(signal => Signal(signal)))

    (ready, was_ready) = (@model.ready(number), before.ready(number))
    expect @process.has_pending(id) == (not ready.is_empty())
    if ready.any(signal => not was_ready.has(signal)) { expect to_wake.has(id) }
  }

  // Whatever the rule for recipients, no signal may be stuck while a thread could take it.
  for sent in @model.waiting {
    eligible = @model.threads.keys().filter(number => {
      (sent.target else number) == number and not @process.mask(ThreadId(number)).has(sent.signal)
    })

    expect eligible.is_empty() or eligible.any(number => @process.has_pending(ThreadId(number)))
  }
}

data Setup {
  signals_in_play: List<Signal> = usual_signals,
  uncatchable: List<Signal> = [9, 19],
  starting_threads: Int = 0,
  max_threads: Int = 5,
  max_capacity: Int = 11,
  is_hostile: Bool = false,
  has_alternates: Bool = false,
  has_wait_masks: Bool = false,

  // Threads are often replaced, and the kernel seldom asks who's to wake.
  has_churn: Bool = false,
}

fn play(seed: u32, setup: Setup, moves: Int) {
  Setup { signals_in_play, uncatchable, max_threads, is_hostile, has_alternates, .. } = setup
  var rng = random.new(seed)
  queue_capacity = rng.below(setup.max_capacity + 1)
  process = Process(u32(queue_capacity), SignalSet.of(uncatchable))
  model = Model { queue_capacity, uncatchable: Set.of(uncatchable.map(signal => Int(signal))) }
  var world = World {
    rng,
    process,
    model,
    signals_in_play,
    max_threads,
    is_hostile,
    has_alternates,
    has_wait_masks: setup.has_wait_masks,
  }

  for signal in signals_in_play { world.set_action(signal) }
  for _ in 0..setup.starting_threads { world.add_thread() }
  for _ in 0..moves {
    before = copy world.model
    if setup.has_churn and world.one_in(4) { world.remove_or_add_thread() } else { world.move() }
    world.compare(before)
    if setup.has_churn and not world.one_in(10) { continue }
    while world.one_in(2) and world.wake_one() {}
  }
}

test "the package agrees with its model" (seed: u32) { play(seed, Setup {}, moves: 500) }

test "it agrees in a crowd, where few threads accept each signal" (seed: u32) {
  play(seed, Setup { starting_threads: 14, max_threads: 20 }, moves: 200)
}

test "it agrees on any signals, whichever ordinary ones are uncatchable" (seed: u32) {
  var rng = random.new(seed)
  signals_in_play = List.filled_by(3 + rng.below(40), _ => Signal(1 + rng.below(64)))
  ordinary = signals_in_play.filter(signal => signal < 32)
  uncatchable = copy ordinary.first_items(rng.below(4))
  play(
    seed,
    Setup { signals_in_play, uncatchable, starting_threads: 2, max_capacity: 40 },
    moves: 400,
  )
}

test "it agrees when threads edit or forge their frames, and set sp to anything" (seed: u32) {
  play(seed, Setup { starting_threads: 2, is_hostile: true }, moves: 400)
}

test "it agrees when threads have alternate stacks" (seed: u32, is_hostile: Bool) {
  setup = Setup { starting_threads: 2, is_hostile, has_alternates: true }
  play(seed, setup, moves: 400)
}

test "it agrees when waits have masks of their own" (seed: u32, is_hostile: Bool) {
  setup = Setup { starting_threads: 2, is_hostile, has_alternates: true, has_wait_masks: true }
  play(seed, setup, moves: 400)
}

test "it agrees when a crowd's waits have masks" (seed: u32) {
  play(seed, Setup { starting_threads: 14, max_threads: 20, has_wait_masks: true }, moves: 200)
}

test "it agrees when ids are reused while threads wait to be named" (seed: u32) {
  play(seed, Setup { starting_threads: 5, max_threads: 9, has_churn: true }, moves: 300)
}
