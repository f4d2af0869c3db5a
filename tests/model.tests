// A slow, plain version of the package, written from its rules. It keeps every waiting signal in
// one list, and searches for everything.
import signals {
  Action, Call, CallOutcome, Delivery, Handler, Registers, Sent, Settled, Signal, Stack,
  StackRefusal, Step,
}

// A thread's state is saved beside its stack as well as in it, so that a return through an
// untouched frame can be judged without reading the frame.
pub data Saved { registers: Registers, blocked: Set<Int>, frame: u64, bytes: List<u8> }

pub data PlainThread {
  registers: Registers,
  stack: Stack,
  alternate: Stack? = none,
  blocked: Set<Int> = Set(),
  call: Call? = none,
  blocked_before_wait: Set<Int>? = none,
  saved: List<Saved> = [],
}

// `target` is none for a signal that was sent to the process.
pub data Waiting { target: Int?, signal: Signal, value: u64 }

pub data Model {
  queue_capacity: Int,
  uncatchable: Set<Int>,
  threads: Map<Int, PlainThread> = Map(),
  actions: Map<Int, Action> = Map(),
  wants_alternate: Map<Int, Bool> = Map(),
  waiting: List<Waiting> = [],
  recipients: Map<Int, Int> = Map(),
  to_wake: List<Int> = [],
}

pub fn Model.thread(self, id: Int) -> edit PlainThread { @threads.get(id) else panic("no thread") }

pub fn top(stack: Stack) -> i128 { i128(stack.base) + stack.bytes.size }

pub fn PlainThread.is_on_alternate(self) -> Bool {
  alternate = @alternate else return false
  stacks = [(@stack.base, top(@stack), false), (alternate.base, top(alternate), true)]
  candidates = stacks.filter(((_, end, _)) => end >= @registers.sp)
  candidates.min_by(((base, _, _)) => base) is some((_, _, true))
}

pub fn PlainThread.current_stack(self) -> edit Stack {
  if @is_on_alternate() { @alternate else panic("it's on it") } else { @stack }
}

// Takes the alternate stack away if `wanted` is none. Returns the refusal, if there is one.
pub fn PlainThread.set_alternate(edit self, wanted: Stack?) -> StackRefusal? {
  if @is_on_alternate() { return :in_use }
  if wanted is some(stack) {
    padding = (16 - stack.base % 16) % 16
    if u64(stack.bytes.size) < padding + 184 or top(stack) > i128(1) << 64 { return :unusable }
    if max(stack.base, @stack.base) <= min(top(stack), top(@stack)) { return :meets_ordinary }
  }

  @alternate = wanted
  none
}

fn Model.action(self, signal: Int) -> Action { @actions.get(signal) else :default }

fn Model.accepts(self, id: Int, signal: Int) -> Bool {
  @threads.get(id) is some(thread) and not thread.blocked.has(signal)
}

// Each signal of the process keeps its recipient if it can, and otherwise gets the lowest thread.
fn Model.settle(edit self) {
  var recipients = Map<Int, Int>()
  signals = @waiting.filter(sent => sent.target is none).map(sent => Int(sent.signal))
  for signal in Set.of(signals).keys().sorted() {
    eligible = @threads.keys().filter(id => @accepts(id, signal))
    if @recipients.get(signal) is some(id) and eligible.has(id) {
      recipients[signal] = id
    } else if eligible.min() is some(id) {
      recipients[signal] = id
      @to_wake.push_unique(id)
    }
  }

  @recipients = recipients
}

fn Model.can_take(self, id: Int, sent: Waiting) -> Bool {
  (sent.target else @recipients.get(sent.signal)) == id and @accepts(id, sent.signal)
}

pub fn Model.ready(self, id: Int) -> List<Int> {
  @waiting.filter(sent => @can_take(id, sent)).map(sent => Int(sent.signal))
}

pub fn Model.set_mask(edit self, id: Int, blocked: [Int]) {
  was_ready = @ready(id)
  @thread(id).blocked = Set.of(blocked.filter(signal => not @uncatchable.has(signal)))

  // A thread that unblocks a signal is woken ahead of those that it passes others to.
  gains = @waiting.any(sent => {
    is_available = sent.target == id or (sent.target is none and not @recipients.has(sent.signal))
    is_available and @accepts(id, sent.signal) and not was_ready.has(sent.signal)
  })

  if gains { @to_wake.push_unique(id) }
  @settle()
}

pub fn Model.begin_call(edit self, id: Int, call: Call, blocked: List<Int>?) {
  @thread(id).call = call
  if blocked is some(signals) {
    @thread(id).blocked_before_wait = @thread(id).blocked
    @set_mask(id, signals)
  }

  if not @ready(id).is_empty() { @to_wake.push_unique(id) }
}

pub fn Model.finish_call(edit self, id: Int, returned: u64) {
  edit thread = @thread(id)
  thread.call = none
  thread.registers.general[0] = returned
  if thread.blocked_before_wait.take() is some(own) { @set_mask(id, own.keys()) }
}

pub fn Model.next_to_wake(edit self) -> Int? {
  while not @to_wake.is_empty() {
    id = @to_wake.remove(0)
    if not @ready(id).is_empty() { return id }
  }

  none
}

pub fn Model.remove_thread(edit self, id: Int) {
  _ = @threads.swap_remove(id)
  @to_wake.retain(listed => listed != id)
  kills = @waiting.filter(sent => sent.target == id and @uncatchable.has(sent.signal))
  @waiting.retain(sent => sent.target != id)
  @settle()
  for kill in kills { _ = @send(Waiting { ..kill, target: none }) }
}

// Returns false if it's refused.
pub fn Model.set_action(edit self, signal: Int, action: Action, wants_alternate: Bool) -> Bool {
  if @uncatchable.has(signal) { return action == :default }
  @actions[signal] = action
  @wants_alternate[signal] = wants_alternate
  if action == :ignore { @waiting.retain(sent => sent.signal != signal) }
  @settle()
  true
}

// Returns none if the queue is full.
pub fn Model.send(edit self, sent: Waiting) -> Sent? {
  candidates = if sent.target is some(id) { [id].map(only => only) } else { @threads.keys() }
  if @action(sent.signal) == :ignore and candidates.any(id => @accepts(id, sent.signal)) {
    return :ignored
  }

  if sent.signal >= 32 {
    if @waiting.count(each => each.signal >= 32) == @queue_capacity { return none }
  } else if @waiting.any(each => each.signal == sent.signal and each.target == sent.target) {
    return :merged
  }

  @waiting.push(sent)
  if sent.target is some(id) and @accepts(id, sent.signal) { @to_wake.push_unique(id) }
  @settle()
  :added
}

// Returns none if there's no room for a frame.
pub fn Model.step(edit self, id: Int) -> Step? {
  takeable = List.filled_by(@waiting.size, at => at).filter(at => @can_take(id, @waiting[at]))
  position = takeable.min_by(at => {
    Waiting { target, signal, .. } = @waiting[at]
    (not @uncatchable.has(signal), Int(signal), signal < 32 and target is none, at)
  }) else return :idle

  delivery = Delivery { signal: @waiting[position].signal, value: @waiting[position].value }
  step: Step = match @action(delivery.signal) {
    :default => :default_action(delivery)
    :ignore => :discarded(delivery)
    :handle(handler) => try @enter(id, handler, delivery)
  }

  _ = @waiting.remove(position)
  @settle()
  if @thread(id).call is not none and not @ready(id).is_empty() { @to_wake.push_unique(id) }
  step
}

pub fn Model.report_fault(edit self, id: Int, fault: Delivery) -> Settled {
  if not @accepts(id, fault.signal) { return :fatal(:blocked) }
  :handle(handler) = @action(fault.signal) else return :fatal(:no_handler)
  some(:entered_handler(_, outcome)) = @enter(id, handler, fault) else return :fatal(:no_room)
  @settle()
  :entered_handler(outcome)
}

fn Model.enter(edit self, id: Int, handler: Handler, delivery: Delivery) -> Step? {
  wants_alternate = @wants_alternate.get(delivery.signal) else panic("it has an action")
  @thread(id).enter(handler, wants_alternate, delivery, @uncatchable)
}

fn PlainThread.enter(
  edit self,
  handler: Handler,
  wants_alternate: Bool,
  delivery: Delivery,
  uncatchable: Set<Int>,
) -> Step? {
  switches = wants_alternate and @alternate is not none and not @is_on_alternate()
  edit stack = if switches { @alternate else panic("it has one") } else { @current_stack() }
  sp = if switches { top(stack) } else { i128(@registers.sp) }
  frame = (try u64.of(sp - 184)) / 16 * 16
  if frame < stack.base or sp > top(stack) { return none }

  var resumed = @registers, outcome: CallOutcome? = none
  if @call.take() is some(call) {
    if call.policy == :always_restart or (call.policy == :ask_handler and handler.restarts_calls) {
      resumed.pc = call.address
      outcome = :restarted
    } else {
      resumed.general[0] = 0xffff_ffff_ffff_fffc
      outcome = :failed
    }
  }

  own = @blocked_before_wait.take() else @blocked
  bytes = frame_bytes(delivery, resumed, own)
  start = Int(frame - stack.base)
  stack.bytes[start..start + 184].copy_from(bytes)
  @saved.push(Saved { registers: resumed, blocked: own, frame, bytes })
  @registers.general[..3].copy_from([u64(delivery.signal), delivery.value, frame])
  @registers.general[15] = handler.return_address
  @registers.pc = handler.entry
  @registers.sp = frame
  for signal in 1..=64 {
    is_own = signal == delivery.signal and not handler.is_reentrant
    if (is_own or handler.mask.has(signal)) and not uncatchable.has(signal) { @blocked.add(signal) }
  }

  :entered_handler(delivery, outcome)
}

fn frame_bytes(delivery: Delivery, registers: Registers, blocked: Set<Int>) -> List<u8> {
  var bytes = copy "SIGFRAME".bytes, mask: u64 = 0
  for signal in blocked { mask += u64(1) << (signal - 1) }
  for word in [u64(delivery.signal), delivery.value, mask] { bytes.put_le64(word) }
  for word in [registers.pc, registers.sp, registers.flags] { bytes.put_le64(word) }
  for word in registers.general { bytes.put_le64(word) }
  bytes
}

fn PlainThread.frame_at_sp(self) -> [u8]? {
  stack = @current_stack()
  start = try Size.of(try @registers.sp.checked_sub(stack.base))
  bytes = try stack.bytes.slice(start, start + 184)
  if @registers.sp % 16 == 0 and bytes.starts_with("SIGFRAME") { bytes } else { none }
}

// Returns false if there's no frame at sp.
pub fn Model.return_from_handler(edit self, id: Int) -> Bool {
  edit thread = @thread(id)
  bytes = copy thread.frame_at_sp() else return false
  if thread.saved.pop() is some(saved) and saved.bytes == bytes {
    thread.registers = saved.registers
    @set_mask(id, saved.blocked.keys())
  } else {
    words = List.filled_by(23, n => bytes.load_le64(8 * n))
    thread.registers = Registers { pc: words[4], sp: words[5], flags: words[6] }
    thread.registers.general.copy_from(words[7..23])
    @set_mask(id, List.filled_by(64, n => n + 1).filter(n => (words[3] >> (n - 1)) % 2 == 1))
  }

  true
}
