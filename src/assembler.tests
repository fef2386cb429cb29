test "labels, comments and each form of operands" {
  source = """
    ; note: a comment
    top:  set r1, 0xff  ; 255
          jz end
    again:
          sub\tr1,r15
          shr r0
          jmp again
    end:  ret
    """
  expect assemble(source) == [
    Instruction { op: :set, a: 1, value: 255 },
    Instruction { op: :jz, value: 5 },
    Instruction { op: :sub, a: 1, b: 15 },
    Instruction { op: :shr },
    Instruction { op: :jmp, value: 2 },
    Instruction { op: :ret },
  ]
}

fn mistake_in(source: Str) -> Mistake? {
  _ = assemble(source) catch mistake { return mistake }
  none
}

test "a mistake is reported with its line" {
  cases: List<(Text, Problem)> = [
    ("9lives: halt", :bad_label),
    (": halt", :bad_label),
    ("top: halt", :repeated_label),
    ("jmp nowhere", :unknown_label),
    ("launch", :unknown_operation),
    ("halt r1", :wrong_operand_count),
    ("add r1 r2", :wrong_operand_count),
    ("shr r16", :bad_register),
    ("set r1, 65536", :bad_number),
    ("set r1, -1", :bad_number),
    ("set r1, top", :bad_number),
  ]
  for (line, problem) in cases {
    expect mistake_in("top:\n{line}") == Mistake { line_number: 2, problem }
  }
}

test "a program can fill code memory, but not pass its end" {
  full = "halt\n".repeat(65_535)
  expect assemble(full + "halt").size == 65_536
  expect assemble(full + "halt\nhalt") fails Mistake { line_number: 65_537, problem: :past_memory }
  expect assemble(full + "jmp end\nend:") fails Mistake {
    line_number: 65_536,
    problem: :past_memory,
  }
}

test "a listing assembles to the code that it came from" (drawn: List<Instruction>) {
  code = drawn.map(fields => Instruction {
    op: fields.op,
    a: if fields.op.operands.has_a { fields.a } else { 0 },
    b: if fields.op.operands.has_b { fields.b } else { 0 },
    value: if fields.op.operands.has_value { fields.value } else { 0 },
  })

  expect assemble(isa.listing(code)) == code
}

test "any text is assembled or refused" (source: Text) {
  _ = assemble(source) catch _ { return }
}

table Ending | characters: Str {
  lf         | "\n"
  cr_lf      | "\r\n"
  cr         | "\r"
}

test "each line counts once, however it ends" (lines: List<(u16, Bool, Ending)>) {
  var source = ""
  for (value, has_comment, ending) in lines {
    source.add("set r0, {value}{if has_comment { " ; a note" } else { "" }}{ending.characters}")
  }

  expect assemble(source) == lines.map(((value, _, _)) => Instruction { op: :set, value })
  expect mistake_in(source + "launch")
    == Mistake { line_number: lines.size + 1, problem: :unknown_operation }
}

test "a comment ends at a lone carriage return" {
  expect assemble("write r0, 2 ; heater off\rhalt\r")
    == [Instruction { op: :write, value: 2 }, Instruction { op: :halt }]
}
