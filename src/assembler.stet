// Turns assembly into instructions. A line is `label: operation operand, operand ; comment`, and
// each of its three parts can be left out.
import ./isa { Instruction, Op, Register }

pub table Problem     | message: Str {
  bad_label           | "a label starts with a letter, and has only letters, digits and underscores"
  repeated_label      | "this label is already defined"
  unknown_label       | "there's no such label"
  unknown_operation   | "there's no such operation"
  wrong_operand_count | "this operation takes a different number of operands"
  bad_register        | "expected a register from r0 to r15"
  bad_number          | "expected a number from 0 to 65535"
  past_memory         | "this is past the end of code memory"
}

pub data Mistake { line_number: Int, problem: Problem }

Mistake is Shown {
  fn text(self) -> Text { "line {@line_number}: {@problem.message}" }
}

pub fn assemble(source: Str) -> List<Instruction> {
  // `lines` doesn't end a line at a lone CR, so a comment would run on over the code after one.
  text = source.replace("\r\n", "\n").replace("\r", "\n")

  // A jump can name a label that comes later, so the labels are collected first.
  var labels = Map<Text, Int>(), statements = List<(Int, Str)>()
  for index, line in text.lines() {
    line_number = index + 1
    (label, statement) = split_line(line)
    if label is some(name) {
      if not is_label(name) { fail Mistake { line_number, problem: :bad_label } }
      if labels.has(name) { fail Mistake { line_number, problem: :repeated_label } }
      labels[name] = statements.size
    }

    if statement.is_empty() { continue }
    if statements.size == isa.max_instructions {
      fail Mistake { line_number, problem: :past_memory }
    }

    statements.push((line_number, statement))
  }

  statements.map(((line_number, statement)) => {
    parse_instruction(statement, labels) catch problem { fail Mistake { line_number, problem } }
  })
}

// Returns the label and the statement, without the comment.
fn split_line(line: Str) -> (Str?, Str) {
  (code, _) = line.cut(';')
  (label, some(statement)) = code.cut(':') else return (none, code.trim())
  (label.trim(), statement.trim())
}

fn is_label(name: Str) -> Bool {
  first = name.get(0) else return false
  first.is_letter() and name.bytes.all(c => c.is_letter() or c.is_digit() or c == '_')
}

fn parse_instruction(statement: Str, labels: Map<Text, Int>) -> Instruction {
  name = statement.words().first() else panic("blank statements are skipped")
  op = Op.from_name(name) else fail Problem.unknown_operation
  rest = statement[name.size..]
  operands: List<Str> = if rest.is_empty() { [] } else { rest.split(',').map(part => part.trim()) }
  match (op.operands, operands[..]) {
    (:nothing, []) => Instruction { op }
    (:register, [a]) => Instruction { op, a: parse_register(a) }
    (:two_registers, [a, b]) => Instruction { op, a: parse_register(a), b: parse_register(b) }
    (:register_and_number, [a, number]) => Instruction {
      op,
      a: parse_register(a),
      value: parse_number(number),
    }
    (:address, [target]) => Instruction { op, value: parse_target(target, labels) }
    else => fail Problem.wrong_operand_count
  }
}

fn parse_register(text: Str) -> Register {
  digits = text.strip_prefix("r") else fail Problem.bad_register
  number = digits.parse_digits(10) else fail Problem.bad_register
  Register.of(number) else fail Problem.bad_register
}

fn parse_number(text: Str) -> u16 {
  parsed = if text.strip_prefix("0x") is some(hex) {
    hex.parse_digits(16)
  } else {
    text.parse_digits(10)
  }

  number = parsed else fail Problem.bad_number
  u16.of(number) else fail Problem.bad_number
}

fn parse_target(text: Str, labels: Map<Text, Int>) -> u16 {
  if not is_label(text) { return parse_number(text) }
  address = labels.get(text) else fail Problem.unknown_label
  u16.of(address) else fail Problem.past_memory
}
