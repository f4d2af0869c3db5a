fn stack_at(base: u64, byte_count: Size) -> Stack {
  Stack { base, bytes: List.filled(byte_count, u8(0xee)) }
}

fn push(
  edit stack: Stack,
  registers: Registers,
  mask: SignalSet,
  signal: Signal,
  value: u64,
) -> u64? {
  address = try address_below(stack, registers.sp)
  save(edit stack, address, registers, mask, signal, value)
  address
}

data Context { registers: Registers, mask: SignalSet }

fn load(stack: Stack, address: u64) -> Context? {
  var registers = Registers { sp: address }
  mask = try restore(stack, edit registers)
  Context { registers, mask }
}

test "the layout, worked by hand" {
  var stack = stack_at(0x1000, 256)
  var registers = Registers { pc: 0x0102, sp: 0x10fb, flags: 5 }
  registers.general[0] = 6
  registers.general[15] = 7
  expect push(edit stack, registers, SignalSet.of([1, 64]), 33, 99) == 0x1040

  frame = stack.bytes[0x40..0x40 + 184]
  expect frame[..8] == "SIGFRAME".bytes
  expect frame[32..40] == [2, 1, 0, 0, 0, 0, 0, 0]
  words = frame.load_le64s(word => word)
  expect words[1..8] == [33, 99, 0x8000_0000_0000_0001, 0x0102, 0x10fb, 5, 6]
  expect words[22] == 7
}

test "a frame reads back, and no byte outside it changes" (saved: Context, base: u32, used: u8) {
  var stack = stack_at(u64(base), 512)
  registers = Registers { ..saved.registers, sp: u64(base) + 512 - u64(used) }
  address = push(edit stack, registers, saved.mask, 1, 2) else panic("there's room")
  expect load(stack, address) == Context { registers, mask: saved.mask }
  expect address % 16 == 0 and address + 184 <= registers.sp < address + 200

  start = Int(address - stack.base)
  expect (stack.bytes[..start] + stack.bytes[start + 184..]).all(byte => byte == 0xee)
}

test "a frame is written exactly when it fits, at either end of the address space" {
  base = each(u64(0), 8, 0x1000, u64.max_value() - 255)
  for above_base in -300..=300 {
    sp = base +% u64.wrap(above_base)
    var stack = stack_at(base, 255)
    lowest_sp = if base == 8 { 192 } else { 184 }
    fits = lowest_sp <= above_base <= 255
    expect (push(edit stack, Registers { sp }, SignalSet {}, 1, 0) is not none) == fits
    expect (stack == stack_at(base, 255)) == (not fits)
  }
}

test "only a frame's own address can be loaded" {
  var stack = stack_at(0x1000, 256)
  expect push(edit stack, Registers { sp: 0x1100 }, SignalSet {}, 1, 0) == 0x1040
  for address in u64(0xf00)..0x1200 { expect (load(stack, address) is none) == (address != 0x1040) }
  expect load(stack, u64.max_value() - 15) is none
}

test "a marker isn't enough, if it's misaligned or too near the top" {
  var stack = stack_at(0, 256)
  address = each(8, 80)
  stack.bytes.store_le64(address, marker)
  expect load(stack, u64(address)) is none
}
