// Plays long random histories, in which several threads act in any order, on both the package and
// its model, and compares the two after every move.
import random { Rng }
import signals {
  Action, Call, CallPolicy, Delivery, Handler, Process, Registers, Signal, SignalSet, Stack,
  ThreadId,
}
import ./helpers { woken }
import ./model { Model, PlainThread, Waiting, top }

// There are few, so that they meet often. They include the ends of both kinds, and a kill.
const usual_signals: List<Signal> = [1, 9, 31, 32, 40, 64]

// What a history may have, beyond the moves that they all make.
type Extra =
  | hostile_threads  // Threads edit or forge their frames, and set sp to anything.
  | alternate_stacks
  | wait_masks
  | churn  // Threads are often replaced, and the kernel seldom asks who's to wake.

data Setup {
  signals_in_play: List<Signal> = usual_signals,
  uncatchable: List<Signal> = [9, 19],
  starting_threads: Int = 0,
  max_threads: Int = 5,
  max_capacity: Int = 11,
  extras: List<Extra> = [],
}

// Each move is drawn in proportion to its weight.
table Move               | weight: Size {
  remove_thread          | 1
  set_action             | 2
  set_mask               | 5
  send                   | 7
  send_to                | 4
  begin_or_finish_call   | 4
  compute                | 3
  return_from_handler    | 10
  misbehave              | 4
  fault                  | 3
  step                   | 10
  change_alternate_stack | 5
}

// The moves to draw from, each as many times as its weight.
fn Setup.deck(self) -> List<Move> {
  moves = Move.all.filter(move => move != :change_alternate_stack or @extras.has(:alternate_stacks))
  moves.flat_map(move => List.filled(move.weight, move))
}

type World { setup: Setup, deck: List<Move>, rng: Rng, process: Process, model: Model }

fn World.new(seed: u32, setup: Setup) -> World {
  var rng = random.new(seed)
  queue_capacity = rng.below(setup.max_capacity + 1)
  process = Process(u32(queue_capacity), SignalSet.of(setup.uncatchable))
  uncatchable = Set.of(setup.uncatchable.map(signal => Int(signal)))
  World { setup, deck: setup.deck(), rng, process, model: Model { queue_capacity, uncatchable } }
}

fn World.has(self, extra: Extra) -> Bool { @setup.extras.has(extra) }

fn World.one_in(edit self, n: Int) -> Bool { @rng.below(n) == 0 }

fn World.word(edit self) -> u64 { u64(@rng.below(1 << 62)) *% 0x9e37_79b9_7f4a_7c15 }

fn World.signal(edit self) -> Signal {
  @setup.signals_in_play[@rng.below(@setup.signals_in_play.size)]
}

fn World.some_signals(edit self) -> List<Signal> { List.filled_by(@rng.below(8), _ => @signal()) }

// A crowd blocks more, or its first few threads would get everything.
fn World.mask(edit self) -> List<Signal> {
  List.filled_by(@rng.below(8) * (@setup.max_threads / 5), _ => @signal())
}

// A stack may be misaligned, or at either end of the address space.
fn World.stack(edit self) -> Stack {
  size = 200 + @rng.below(1000)
  bases = [0, 0x7000, @word() / 2, u64.max_value() - u64(size)]
  Stack { base: bases[@rng.below(4)], bytes: List.filled(size, u8(0xee)) }
}

fn World.add_thread(edit self) {
  (blocked, stack) = (@mask(), @stack())
  sp = stack.base + u64(stack.bytes.size)
  registers = Registers { general: [@word(); 16], pc: @word(), sp, flags: @word() }
  id = @process.add_thread(registers, stack, SignalSet.of(blocked))
  expect not @model.threads.has(Int(id))
  @model.threads[Int(id)] = PlainThread { registers, stack }
  @model.set_mask(Int(id), blocked.map(signal => Int(signal)))
}

fn World.remove_thread(edit self, id: ThreadId) {
  @process.remove_thread(id)
  @model.remove_thread(Int(id))
}

fn World.remove_or_add_thread(edit self) {
  ids = @model.threads.keys()
  if ids.get(@rng.below(@setup.max_threads)) is some(number) {
    @remove_thread(ThreadId(number))
  } else {
    @add_thread()
  }
}

// The new stack may be too small, end near 2^64, or lie within a few bytes of the ordinary one.
fn World.change_alternate_stack(edit self, id: ThreadId) {
  ordinary = copy @process.stack(id)
  size = if @one_in(3) { 176 + @rng.below(32) } else { 200 + @rng.below(1000) }
  after_ordinary = u64.wrap(top(ordinary))
  bases = [0, @word(), u64.wrap(-size), ordinary.base -% u64(size), after_ordinary]
  base = bases[@rng.below(5)] +% u64.wrap(@rng.below(7) - 3)
  wanted: Stack? = if @one_in(6) {
    none
  } else {
    Stack { base, bytes: List.filled(size, u8(0xdd)) }
  }

  var refusal: signals.StackRefusal? = none
  match wanted {
    some(stack) => @process.set_alternate_stack(id, stack) catch e { refusal = e }
    none => @process.remove_alternate_stack(id) catch e { refusal = e }
  }

  expect refusal == @model.thread(Int(id)).set_alternate(wanted)
}

fn World.set_action(edit self, signal: Signal) {
  handler = Handler {
    entry: @word(),
    return_address: @word(),
    mask: SignalSet.of(@some_signals().first_items(2)),
    is_reentrant: @one_in(3),
    restarts_calls: @one_in(2),
  }

  action: Action = if @one_in(4) {
    :ignore
  } else if @one_in(5) {
    :default
  } else {
    :handle(handler)
  }

  wants_alternate = @one_in(2)
  if @model.set_action(signal, action, wants_alternate) {
    expect @process.set_action(signal, action, wants_alternate) succeeds
  } else {
    expect @process.set_action(signal, action, wants_alternate) fails signals.Uncatchable { .. }
  }
}

fn World.set_mask(edit self, id: ThreadId) {
  blocked = @mask()
  @process.set_mask(id, SignalSet.of(blocked))
  @model.set_mask(Int(id), blocked.map(signal => Int(signal)))
}

fn World.send(edit self, target: Int?) {
  (signal, value) = (@signal(), @word())
  sent = some(match target {
    some(id) => @process.send_to(ThreadId(id), signal, value)
    none => @process.send(signal, value)
  }) catch _ {
    none
  }

  expect sent == @model.send(Waiting { target, signal, value })
}

fn World.step(edit self, id: ThreadId) {
  expect (some(@process.step(id)) catch _ { none }) == @model.step(Int(id))
}

fn World.fault(edit self, id: ThreadId) {
  ordinary = @setup.signals_in_play.filter(signal => signal < 32)
  (signal, value) = (@rng.choice(ordinary) else return, @word())
  expect @process.report_fault(id, signal, value)
    == @model.report_fault(Int(id), Delivery { signal, value })
}

// The thread's own code changes its registers, and pushes some bytes if there's room.
fn World.compute(edit self, id: ThreadId) {
  var registers = @process.registers(id)
  for i in 0..16 { registers.general[i] = @word() }
  (registers.pc, registers.flags) = (@word(), @word())
  pushed = u64(@rng.below(12))
  if @store(id, registers.sp -% pushed, List.filled(Int(pushed), u8(0xff))) {
    registers.sp -%= pushed
  }

  @process.registers(id) = registers
  @model.thread(Int(id)).registers = registers
}

// Returns false, and writes nothing, unless all of the bytes are in one of the thread's stacks.
fn World.store(edit self, id: ThreadId, address: u64, bytes: [u8]) -> Bool {
  edit thread = @model.thread(Int(id))
  if store_in(edit @process.stack(id), address, bytes) {
    return store_in(edit thread.stack, address, bytes)
  }

  edit real = @process.alternate_stack(id) else return false
  edit plain = thread.alternate else panic("the model has one too")
  store_in(edit real, address, bytes) and store_in(edit plain, address, bytes)
}

fn store_in(edit stack: Stack, address: u64, bytes: [u8]) -> Bool {
  start = Size.of(address -% stack.base) else return false
  if start + bytes.size > stack.bytes.size { return false }
  stack.bytes[start..start + bytes.size].copy_from(bytes)
  true
}

fn World.set_sp(edit self, id: ThreadId, sp: u64) {
  @process.registers(id).sp = sp
  @model.thread(Int(id)).registers.sp = sp
}

// The thread edits a word of its frame, forges a frame, or points sp wherever it likes.
fn World.misbehave(edit self, id: ThreadId) {
  prefers_alternate = @one_in(2)
  PlainThread { stack: ordinary, alternate, saved, .. } = @model.thread(Int(id))
  stack = if alternate is some(other) and prefers_alternate { other } else { ordinary }
  near_stack = stack.base +% u64.wrap(@rng.below(stack.bytes.size + 64) - 32)
  match @rng.below(8) {
    0..=3 if saved.last() is some(newest) => {
      _ = @store(id, newest.frame + u64(8 * @rng.below(23)), @word().le_bytes())
    }
    4 => {
      _ = @store(id, near_stack / 16 * 16, "SIGFRAME")
      @set_sp(id, near_stack / 16 * 16)
    }
    5 => @set_sp(id, [0, @word(), u64.max_value()][@rng.below(3)])
    else => @set_sp(id, near_stack)
  }

  if @one_in(2) { @return_at_sp(id) }
}

fn World.begin_or_finish_call(edit self, id: ThreadId) {
  word = @word()
  call = Call { address: word, policy: CallPolicy.all[@rng.below(3)] }
  if @model.thread(Int(id)).call is none {
    blocked: List<Signal>? = if @has(:wait_masks) and not @one_in(4) { @mask() } else { none }
    @process.begin_call(id, call, blocked.map(named => SignalSet.of(named)))
    @model.begin_call(Int(id), call, blocked.map(named => named.map(signal => Int(signal))))
  } else {
    @process.finish_call(id, word)
    @model.finish_call(Int(id), word)
  }
}

fn World.return_from_handler(edit self, id: ThreadId) {
  @set_sp(id, @model.thread(Int(id)).saved.last()?.frame else return)
  @return_at_sp(id)
}

fn World.return_at_sp(edit self, id: ThreadId) {
  address = @process.registers(id).sp
  if @model.return_from_handler(Int(id)) {
    expect @process.return_from_handler(id) succeeds
  } else {
    expect @process.return_from_handler(id) fails signals.BadFrame { address }
  }
}

// A thread is stepped in place of a move that it can't make. One that waits in a call runs no code
// of its own, and only a hostile one misbehaves.
fn World.draw_move(edit self, id: ThreadId) -> Move {
  is_waiting = @model.thread(Int(id)).call is not none
  match @deck[@rng.below(@deck.size)] {
    :compute | :return_from_handler | :misbehave if is_waiting => :step
    :misbehave if not @has(:hostile_threads) => :step
    move => move
  }
}

fn World.move(edit self) {
  ids = @model.threads.keys()
  if ids.size < @setup.max_threads and @one_in(4 + 10 * ids.size) { return @add_thread() }
  id = ThreadId(@rng.choice(ids) else return @send(none))
  match @draw_move(id) {
    :remove_thread => @remove_thread(id)
    :set_action => @set_action(@signal())
    :set_mask => @set_mask(id)
    :send => @send(none)
    :send_to => @send(Int(id))
    :begin_or_finish_call => @begin_or_finish_call(id)
    :compute => @compute(id)
    :return_from_handler => @return_from_handler(id)
    :misbehave => @misbehave(id)
    :fault => @fault(id)
    :step => @step(id)
    :change_alternate_stack => @change_alternate_stack(id)
  }
}

// Returns whether a thread was named.
fn World.wake_one(edit self) -> Bool {
  id = @process.next_to_wake()
  expect id.map(named => Int(named)) == @model.next_to_wake()
  id is not none
}

fn World.compare(edit self, before: Model) {
  // The wake list is read from a copy, so that it can build up over several moves.
  var process = copy @process
  to_wake = woken(edit process)
  expect to_wake.map(id => Int(id)) == @model.to_wake.filter(id => not @model.ready(id).is_empty())
  for number in 0..@setup.max_threads {
    id = ThreadId(number)
    expect @process.has_thread(id) == @model.threads.has(number)
    thread = @model.threads.get(number) else continue
    expect @process.registers(id) == thread.registers and @process.call(id) == thread.call
    expect @process.stack(id) == thread.stack and @process.alternate_stack(id) == thread.alternate
    expect @process.is_on_alternate_stack(id) == thread.is_on_alternate()
    expect @process.mask(id) == SignalSet.of(thread.blocked.map(signal => Signal(signal)))

    (ready, was_ready) = (@model.ready(number), before.ready(number))
    expect @process.has_pending(id) == (not ready.is_empty())
    if ready.any(signal => not was_ready.has(signal)) { expect to_wake.has(id) }
  }

  // Whatever the rule for recipients, no signal may be stuck while a thread could take it.
  for sent in @model.waiting {
    eligible = @model.threads.keys().filter(number => {
      (sent.target else number) == number and not @process.mask(ThreadId(number)).has(sent.signal)
    })

    expect eligible.is_empty() or eligible.any(number => @process.has_pending(ThreadId(number)))
  }
}

fn play(seed: u32, setup: Setup, moves: Int) {
  var world = World(seed, setup)
  has_churn = world.has(:churn)
  for signal in setup.signals_in_play { world.set_action(signal) }
  for _ in 0..setup.starting_threads { world.add_thread() }
  for _ in 0..moves {
    before = copy world.model
    if has_churn and world.one_in(4) { world.remove_or_add_thread() } else { world.move() }
    world.compare(before)
    if has_churn and not world.one_in(10) { continue }
    while world.one_in(2) and world.wake_one() {}
  }
}

test "the package agrees with its model" (seed: u32) { play(seed, Setup {}, moves: 500) }

test "it agrees in a crowd, where few threads accept each signal" (seed: u32) {
  play(seed, Setup { starting_threads: 14, max_threads: 20 }, moves: 200)
}

test "it agrees on any signals, whichever ordinary ones are uncatchable" (seed: u32) {
  var rng = random.new(seed)
  signals_in_play = List.filled_by(3 + rng.below(40), _ => Signal(1 + rng.below(64)))
  ordinary = signals_in_play.filter(signal => signal < 32)
  uncatchable = copy ordinary.first_items(rng.below(4))
  play(
    seed,
    Setup { signals_in_play, uncatchable, starting_threads: 2, max_capacity: 40 },
    moves: 400,
  )
}

test "it agrees when threads edit or forge their frames, and set sp to anything" (seed: u32) {
  play(seed, Setup { starting_threads: 2, extras: [:hostile_threads] }, moves: 400)
}

test "it agrees when threads have alternate stacks" (seed: u32, is_hostile: Bool) {
  var extras: List<Extra> = [:alternate_stacks]
  if is_hostile { extras.push(:hostile_threads) }
  play(seed, Setup { starting_threads: 2, extras }, moves: 400)
}

test "it agrees when waits have masks of their own" (seed: u32, is_hostile: Bool) {
  var extras: List<Extra> = [:alternate_stacks, :wait_masks]
  if is_hostile { extras.push(:hostile_threads) }
  play(seed, Setup { starting_threads: 2, extras }, moves: 400)
}

test "it agrees when a crowd's waits have masks" (seed: u32) {
  play(seed, Setup { starting_threads: 14, max_threads: 20, extras: [:wait_masks] }, moves: 200)
}

test "it agrees when ids are reused while threads wait to be named" (seed: u32) {
  play(seed, Setup { starting_threads: 5, max_threads: 9, extras: [:churn] }, moves: 300)
}
