// The frame that holds a thread's state on its own stack while a handler runs.
//
// A frame starts at a multiple of 16, and is made of little-endian 64-bit words:
//
//   0   a marker       24  the mask    48  flags
//   8   the signal     32  pc          56  r0 to r15
//   16  its value      40  sp

// A thread can put anything in its stack and its registers, and that mustn't crash the kernel.
must not panic

import ./sets { Signal, SignalSet }

const general_count = 16

pub const marker_offset = 0
pub const signal_offset = 8
pub const value_offset = 16
pub const mask_offset = 24
pub const pc_offset = 32
pub const sp_offset = 40
pub const flags_offset = 48
pub const general_offset = 56
pub const size = general_offset + 8 * general_count

const alignment: u64 = 16

// This reads "SIGFRAME" in a dump. It catches a return with the wrong sp, but not a forgery.
const marker: u64 = 0x454d_4152_4647_4953

// Only what a thread may set for itself belongs here, since a handler can rewrite its frame.
pub data Registers {
  general: [u64; general_count] = [0; general_count],
  pc: u64 = 0,
  sp: u64 = 0,
  flags: u64 = 0,
}

// `base` is the address of the first byte. The stack grows down, toward it.
pub data Stack { base: u64, bytes: List<u8> }

// The address just past a stack's last byte, which may not fit in a u64.
pub inline fn top_of(stack: Stack) -> i128 { i128(stack.base) + stack.bytes.size }

// Returns the address for a frame just below the stack pointer, or none if there's no room there.
pub inline fn address_below(stack: Stack, sp: u64) -> u64? {
  claim (result is not none) == stack.has_room_below(sp)
  claim if result is some(address) {
    address + size <= sp < address + size + 16 and fits(stack, address)
  }

  if sp < size { return none }
  address = (sp - size) & ~(alignment - 1)
  if address < stack.base or sp - stack.base > u64(stack.bytes.size) { return none }
  address
}

// The same, as if the stack pointer were at the stack's top. That may be 2^64, but no more.
pub inline fn address_at_top(stack: Stack) -> u64? {
  claim (result is not none) == stack.has_room_at_top()
  claim if result is some(address) {
    address + size <= stack.top() < address + size + 16 and fits(stack, address)
  }

  top = top_of(stack)
  if top < size or top - 1 > u64.max_value() { return none }
  address = u64(top - size) & ~(alignment - 1)
  if address < stack.base { none } else { address }
}

// Starts to load the bytes that the next frame would cover. A wild sp only wastes the hint.
pub inline fn prefetch(stack: Stack, sp: u64) {
  top = Int.wrap(sp -% stack.base)
  for below in [1, 65, 129, 193] { stack.bytes.prefetch(top -% below) }
}

pub fn fits(stack: Stack, address: u64) -> Bool {
  address % alignment == 0
    and address >= stack.base
    and stack.bytes.size >= size
    and address - stack.base <= u64(stack.bytes.size - size)
}

// Writes a frame at an address that `address_below` or `address_at_top` gave.
pub inline fn save(
  edit stack: Stack,
  address: u64,
  registers: Registers,
  mask: SignalSet,
  signal: Signal,
  value: u64,
) {
  require fits(stack, address)
  claim stack.holds(address, registers, mask) and stack.changed_only_frame(old stack, address)
  claim stack.shows(address, signal, value)

  start = Int(address - stack.base)
  write(edit stack.bytes[start..start + size], registers, mask, signal, value)
}

inline fn write(
  edit frame: [u8],
  registers: Registers,
  mask: SignalSet,
  signal: Signal,
  value: u64,
) {
  require frame.size == size
  claim frame.load_le64(marker_offset) == marker and has_state(frame, registers, mask)
  claim frame.load_le64(signal_offset) == signal and frame.load_le64(value_offset) == value

  for i, word in registers.general {
    invariant every j in 0..i {
      frame.load_le64(general_offset + 8 * j) == registers.general[j]
    }

    frame.store_le64(general_offset + 8 * i, word)
  }

  frame.store_le64(marker_offset, marker)
  frame.store_le64(signal_offset, u64(signal))
  frame.store_le64(value_offset, value)
  frame.store_le64(mask_offset, mask.bits)
  frame.store_le64(pc_offset, registers.pc)
  frame.store_le64(sp_offset, registers.sp)
  frame.store_le64(flags_offset, registers.flags)
}

// Loads the registers from the frame at their stack pointer, and returns its mask. Returns none,
// and changes nothing, if there's no frame there.
pub inline fn restore(stack: Stack, edit registers: Registers) -> SignalSet? {
  claim (result is not none) == stack.has_frame(old registers.sp)
  claim if result is some(mask) {
    stack.holds(old registers.sp, registers, mask)
  } else {
    registers == old registers
  }

  if registers.sp % alignment != 0 or registers.sp < stack.base { return none }
  start = try Size.of(registers.sp - stack.base)
  frame = try stack.bytes.slice(start, start + size)
  if frame.load_le64(marker_offset) != marker { return none }

  registers.pc = frame.load_le64(pc_offset)
  registers.sp = frame.load_le64(sp_offset)
  registers.flags = frame.load_le64(flags_offset)
  for i in 0..general_count {
    registers.general[i] = frame.load_le64(general_offset + 8 * i)
  }

  SignalSet { bits: frame.load_le64(mask_offset) }
}

// The claims are written in terms of these definitions, which are never compiled.

pub spec fn Stack.top(self) -> Int { @base + @bytes.size }

// Whether sp is in the stack, with an aligned frame's worth of bytes below it.
pub spec fn Stack.has_room_below(self, sp: Int) -> Bool {
  (@base + 15) / 16 * 16 + size <= sp <= @base + @bytes.size
}

pub spec fn Stack.has_room_at_top(self) -> Bool { @has_room_below(@top()) and @top() <= 1 << 64 }

// The bytes that a frame at this address would cover.
pub spec fn Stack.frame_at(self, address: Int) -> [u8]? {
  start = address - @base
  if 0 <= start <= @bytes.size - size { @bytes[start..start + size] } else { none }
}

pub spec fn Stack.has_frame(self, address: Int) -> Bool {
  address % 16 == 0
    and @frame_at(address) is some(frame)
    and frame.load_le64(marker_offset) == marker
}

// Whether there's a frame at the address, with this state in it.
pub spec fn Stack.holds(self, address: Int, registers: Registers, mask: SignalSet) -> Bool {
  @has_frame(address) and @frame_at(address) is some(frame) and has_state(frame, registers, mask)
}

// Whether the frame at the address tells its handler of this signal and value.
pub spec fn Stack.shows(self, address: Int, signal: Signal, value: u64) -> Bool {
  @frame_at(address) is some(frame)
    and frame.load_le64(signal_offset) == signal
    and frame.load_le64(value_offset) == value
}

spec fn has_state(frame: [u8], registers: Registers, mask: SignalSet) -> Bool {
  frame.size == size
    and frame.load_le64(mask_offset) == mask.bits
    and frame.load_le64(pc_offset) == registers.pc
    and frame.load_le64(sp_offset) == registers.sp
    and frame.load_le64(flags_offset) == registers.flags
    and every i in 0..general_count {
      frame.load_le64(general_offset + 8 * i) == registers.general[i]
    }
}

pub spec fn Stack.changed_only_frame(self, before: Stack, address: Int) -> Bool {
  @base == before.base and @bytes.size == before.bytes.size and every i in 0..@bytes.size {
    address <= @base + i < address + size or @bytes[i] == before.bytes[i]
  }
}
