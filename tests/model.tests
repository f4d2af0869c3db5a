// A slow, plain version of the package, written from its rules. It keeps every waiting signal in
// one list, searches for everything, and saves a thread's state beside its stack and not in it.
import signals { Action, Call, CallOutcome, Delivery, Handler, Registers, Sent, Signal, Step }

pub data Saved { registers: Registers, blocked: Set<Int>, frame: u64 }

pub data PlainThread {
  registers: Registers,
  stack_base: u64,
  blocked: Set<Int> = Set(),
  call: Call? = none,
  saved: List<Saved> = [],
}

// `target` is none for a signal that was sent to the process.
pub data Waiting { target: Int?, signal: Signal, value: u64 }

pub data Model {
  queue_capacity: Int,
  threads: Map<Int, PlainThread> = Map(),
  actions: Map<Int, Action> = Map(),
  waiting: List<Waiting> = [],
  recipients: Map<Int, Int> = Map(),
  to_wake: List<Int> = [],
}

fn is_uncatchable(signal: Int) -> Bool { signal == 9 or signal == 19 }

pub fn Model.thread(self, id: Int) -> edit PlainThread { @threads.get(id) else panic("no thread") }

fn Model.action(self, signal: Int) -> Action { @actions.get(signal) else :default }

fn Model.accepts(self, id: Int, signal: Int) -> Bool {
  @threads.get(id) is some(thread) and not thread.blocked.has(signal)
}

// Each signal of the process keeps its recipient if it can, and otherwise gets the lowest thread.
fn Model.settle(edit self) {
  var recipients = Map<Int, Int>()
  signals = @waiting.filter(sent => sent.target is none).map(sent => Int(sent.signal))
  for signal in Set.of(signals).keys().sorted() {
    eligible = @threads.keys().filter(id => @accepts(id, signal))
    if @recipients.get(signal) is some(id) and eligible.has(id) {
      recipients[signal] = id
    } else if eligible.min() is some(id) {
      recipients[signal] = id
      @to_wake.push_unique(id)
    }
  }

  @recipients = recipients
}

fn Model.can_take(self, id: Int, sent: Waiting) -> Bool {
  (sent.target else @recipients.get(sent.signal)) == id and @accepts(id, sent.signal)
}

pub fn Model.ready(self, id: Int) -> List<Int> {
  @waiting.filter(sent => @can_take(id, sent)).map(sent => Int(sent.signal))
}

pub fn Model.set_mask(edit self, id: Int, blocked: [Int]) {
  was_ready = @ready(id)
  @thread(id).blocked = Set.of(blocked.filter(signal => not is_uncatchable(signal)))

  // A thread that unblocks a signal is woken ahead of those that it passes others to.
  gains = @waiting.any(sent => {
    is_available = sent.target == id or (sent.target is none and not @recipients.has(sent.signal))
    is_available and @accepts(id, sent.signal) and not was_ready.has(sent.signal)
  })

  if gains { @to_wake.push_unique(id) }
  @settle()
}

pub fn Model.begin_call(edit self, id: Int, call: Call) {
  @thread(id).call = call
  if not @ready(id).is_empty() { @to_wake.push_unique(id) }
}

pub fn Model.next_to_wake(edit self) -> Int? {
  while not @to_wake.is_empty() {
    id = @to_wake.remove(0)
    if not @ready(id).is_empty() { return id }
  }

  none
}

pub fn Model.remove_thread(edit self, id: Int) {
  _ = @threads.swap_remove(id)
  @waiting.retain(sent => sent.target != id)
  @settle()
}

// Returns false if it's refused.
pub fn Model.set_action(edit self, signal: Int, action: Action) -> Bool {
  if is_uncatchable(signal) { return action == :default }
  @actions[signal] = action
  if action == :ignore { @waiting.retain(sent => sent.signal != signal) }
  @settle()
  true
}

// Returns none if the queue is full.
pub fn Model.send(edit self, sent: Waiting) -> Sent? {
  candidates = if sent.target is some(id) { [id].map(only => only) } else { @threads.keys() }
  if @action(sent.signal) == :ignore and candidates.any(id => @accepts(id, sent.signal)) {
    return :ignored
  }

  if sent.signal >= 32 {
    if @waiting.count(each => each.signal >= 32) == @queue_capacity { return none }
  } else if @waiting.any(each => each.signal == sent.signal and each.target == sent.target) {
    return :merged
  }

  @waiting.push(sent)
  if sent.target is some(id) and @accepts(id, sent.signal) { @to_wake.push_unique(id) }
  @settle()
  :added
}

// Returns none if there's no room for a frame.
pub fn Model.step(edit self, id: Int) -> Step? {
  takeable = List.filled_by(@waiting.size, at => at).filter(at => @can_take(id, @waiting[at]))
  position = takeable.min_by(at => {
    Waiting { target, signal, .. } = @waiting[at]
    (not is_uncatchable(signal), Int(signal), signal < 32 and target is none, at)
  }) else return :idle

  delivery = Delivery { signal: @waiting[position].signal, value: @waiting[position].value }
  step: Step = match @action(delivery.signal) {
    :default => :default_action(delivery)
    :ignore => :discarded(delivery)
    :handle(handler) => try @thread(id).enter(handler, delivery)
  }

  _ = @waiting.remove(position)
  @settle()
  step
}

fn PlainThread.enter(edit self, handler: Handler, delivery: Delivery) -> Step? {
  frame = (@registers.sp - 184) / 16 * 16
  if frame < @stack_base { return none }

  var resumed = @registers, outcome: CallOutcome? = none
  if @call.take() is some(call) {
    if call.policy == :always_restart or (call.policy == :ask_handler and handler.restarts_calls) {
      resumed.pc = call.address
      outcome = :restarted
    } else {
      resumed.general[0] = 0xffff_ffff_ffff_fffc
      outcome = :failed
    }
  }

  @saved.push(Saved { registers: resumed, blocked: @blocked, frame })
  @registers.general[..3].copy_from([u64(delivery.signal), delivery.value, frame])
  @registers.general[15] = handler.return_address
  @registers.pc = handler.entry
  @registers.sp = frame
  for signal in 1..=64 {
    is_own = signal == delivery.signal and not handler.is_reentrant
    if (is_own or handler.mask.has(signal)) and not is_uncatchable(signal) { @blocked.add(signal) }
  }

  :entered_handler(delivery, outcome)
}

pub fn Model.return_from_handler(edit self, id: Int) {
  edit thread = @thread(id)
  saved = thread.saved.pop() else panic("no handler is running")
  thread.registers = saved.registers
  @set_mask(id, saved.blocked.keys())
}
