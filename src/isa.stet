// The processor's instructions, and how an image stores them.
//
// An image is a row of instructions with no header, and an address counts instructions. Each is:
//
//   1 byte   the opcode
//   1 byte   register a in the high half, and register b in the low half
//   2 bytes  the value, low byte first
//
// A field that an instruction doesn't use is zero.

pub const instruction_bytes = 4
pub const max_instructions = 65_536
pub const max_image_bytes = max_instructions * instruction_bytes
pub const register_count = 16

pub type Register = Int where 0 <= it < register_count

// Where a handler is given its fault's number.
pub const fault_register = 0

// The fields that an instruction uses.
pub table Operands    | has_a: Bool | has_b: Bool | has_value: Bool {
  nothing             | false       | false       | false
  register            | true        | false       | false
  two_registers       | true        | true        | false
  register_and_number | true        | false       | true
  address             | false       | false       | true
}

// Where an instruction can lead. One that calls comes back to the next instruction. An `onfault`
// names an address too, but has no target, since only a later fault leads there.
pub table Flow | has_target: Bool | reaches_next: Bool {
  continues    | false            | true
  branches     | true             | true
  jumps        | true             | false
  calls        | true             | true
  returns      | false            | false
  halts        | false            | false
}

// No opcode is 0x00 or 0xff, so blank memory is never mistaken for code.
pub table Op | opcode: u8 | operands: Operands   | flow: Flow {
  set        | 0x01       | :register_and_number | :continues
  mov        | 0x02       | :two_registers       | :continues
  xori       | 0x03       | :register_and_number | :continues
  load       | 0x04       | :two_registers       | :continues
  store      | 0x05       | :two_registers       | :continues
  read       | 0x06       | :register_and_number | :continues
  write      | 0x07       | :register_and_number | :continues
  check      | 0x08       | :register_and_number | :continues
  add        | 0x10       | :two_registers       | :continues
  addi       | 0x11       | :register_and_number | :continues
  sub        | 0x12       | :two_registers       | :continues
  cmp        | 0x13       | :two_registers       | :continues
  cmpi       | 0x14       | :register_and_number | :continues
  andr       | 0x15       | :two_registers       | :continues
  orr        | 0x16       | :two_registers       | :continues
  shr        | 0x17       | :register            | :continues
  jmp        | 0x20       | :address             | :jumps
  jz         | 0x21       | :address             | :branches
  jnz        | 0x22       | :address             | :branches
  jc         | 0x23       | :address             | :branches
  jnc        | 0x24       | :address             | :branches
  call       | 0x25       | :address             | :calls
  ret        | 0x26       | :nothing             | :returns
  halt       | 0x27       | :nothing             | :halts
  onfault    | 0x28       | :address             | :continues
}

pub data Instruction { op: Op, a: Register = 0, b: Register = 0, value: u16 = 0 }

pub fn Instruction.names(self, register: Register) -> Bool {
  (@op.operands.has_a and @a == register) or (@op.operands.has_b and @b == register)
}

// An `onfault` names no register, but it lets a later fault write to one.
pub fn Instruction.needs(self, register: Register) -> Bool {
  @names(register) or (@op == :onfault and register == fault_register)
}

pub fn Instruction.has_stray_bits(self) -> Bool {
  operands = @op.operands
  (not operands.has_a and @a != 0)
    or (not operands.has_b and @b != 0)
    or (not operands.has_value and @value != 0)
}

Instruction is Shown {
  fn text(self) -> Text {
    match @op.operands {
      :nothing => "{@op.name}"
      :register => "{@op.name} r{@a}"
      :two_registers => "{@op.name} r{@a}, r{@b}"
      :register_and_number => "{@op.name} r{@a}, {@value}"
      :address => "{@op.name} {@value}"
    }
  }
}

pub type BadImage = too_large | cut_short | not_an_instruction(Int)

BadImage is Shown {
  fn text(self) -> Text {
    match self {
      :too_large => "the image is larger than code memory, which holds {max_image_bytes} bytes"
      :cut_short => "the image ends in the middle of an instruction"
      :not_an_instruction(address) => "address {address} doesn't hold an instruction"
    }
  }
}

const op_by_opcode: List<Op?> = List.filled_by(256, opcode => {
  if Op.all.find_where(op => op.opcode == opcode) is some(at) { Op.all[at] } else { none }
})

// The format that's described at the top of this file.
pub spec fn spells(image: [u8], code: [Instruction]) -> Bool {
  image.size == 4 * code.size
    and every address in 0..code.size { spells_at(image, address, code[address]) }
}

spec fn spells_at(image: [u8], address: Int, instruction: Instruction) -> Bool {
  at = 4 * address
  0 <= at
    and at + 4 <= image.size
    and image[at] == instruction.op.opcode
    and image[at + 1] == 16 * instruction.a + instruction.b
    and image[at + 2] + 256 * image[at + 3] == instruction.value
}

pub spec fn is_storable(code: [Instruction]) -> Bool {
  code.size <= 65_536 and every instruction in code { not instruction.has_stray_bits() }
}

pub fn decode(image: [u8]) -> List<Instruction> {
  claim if succeeds { spells(image, result) and is_storable(result) }
  claim every stored: List<Instruction> {
    if spells(image, stored) and is_storable(stored) { succeeds and result == stored }
  }

  if image.size > max_image_bytes { fail BadImage.too_large }
  if image.size % instruction_bytes != 0 { fail BadImage.cut_short }

  var code = List<Instruction>()
  for at in 0..image.size by instruction_bytes {
    invariant at == 4 * code.size and is_storable(code)
    invariant every address in 0..code.size { spells_at(image, address, code[address]) }

    op = op_by_opcode[image[at]] else fail BadImage.not_an_instruction(code.size)
    registers = image[at + 1]
    instruction = Instruction {
      op,
      a: registers >> 4,
      b: registers & 15,
      value: image.load_le16(at + 2),
    }

    if instruction.has_stray_bits() { fail BadImage.not_an_instruction(code.size) }
    code.push(instruction)
  }

  code
}

pub fn encode(code: [Instruction]) -> List<u8> {
  claim spells(result, code)

  var image = List<u8>()
  for instruction in code {
    image.extend([instruction.op.opcode, u8(instruction.a * 16 + instruction.b)])
    image.put_le16(instruction.value)
  }

  image
}

// One instruction on each line, with its address in a comment.
pub fn listing(code: [Instruction]) -> Text {
  var text = ""
  for address, instruction in code { text.add("{instruction.text().pad_end(18)}; {address}\n") }
  text
}
