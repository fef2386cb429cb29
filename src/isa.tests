test "the format, worked by hand" {
  code = [Instruction { op: :sub, a: 1, b: 15 }, Instruction { op: :jz, value: 0x1234 }]
  expect encode(code) == [0x12, 0x1f, 0, 0, 0x21, 0, 0x34, 0x12]
  expect decode(encode(code)) == code
  expect encode([Instruction { op: :onfault, value: 0x1234 }]) == [0x28, 0, 0x34, 0x12]
}

test "every instruction reads back, unless it sets a field that it doesn't use" (
  a: Register,
  b: Register,
  value: u16,
) {
  for op in Op.all {
    instruction = Instruction {
      op,
      a: if op.operands.has_a { a } else { 0 },
      b: if op.operands.has_b { b } else { 0 },
      value: if op.operands.has_value { value } else { 0 },
    }

    expect decode(encode([instruction])) == [instruction]

    filled = Instruction { op, a, b, value }
    if filled != instruction { expect decode(encode([filled])) fails :not_an_instruction(0) }
  }
}

test "any bytes are refused, or are written back the same" (image: List<u8>) {
  code = decode(image) catch _ { return }
  expect encode(code) == image
}

test "damaged images" {
  expect decode([0x27, 0, 0]) fails :cut_short
  expect decode([0x27, 0, 0, 0, 0, 0, 0, 0]) fails :not_an_instruction(1)
  expect decode([0xff, 0xff, 0xff, 0xff]) fails :not_an_instruction(0)
  expect decode(encode(List.filled(65_536, Instruction { op: :halt }))).size == 65_536
  expect decode(encode(List.filled(65_537, Instruction { op: :halt }))) fails :too_large
}
