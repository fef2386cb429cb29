// Programs for the other tests to harden.
import random
import ./isa { Instruction, Op }

// Routes are drawn more often than their share, so that most programs have merges and calls, and
// many have handlers.
const common_ops: List<Op> = [:write, :read, :call, :call, :ret, :jz, :jnz, :addi, :onfault]

// Returns a program with no route to nowhere, which leaves at least one register free.
pub fn program(seed: Int, max_size: Int = 24) -> List<Instruction> {
  var rng = random.new(seed)
  size = 1 + rng.below(max_size)
  ops = Op.all.filter(op => op != :check) + common_ops
  last_ops = ops.filter(op => not op.flow.reaches_next)
  registers = [0, 1, 14, rng.below(isa.register_count)]
  List.filled_by(size, address => {
    op = rng.choice(if address == size - 1 { last_ops } else { ops }) else panic("there are ops")
    operands = op.operands
    Instruction {
      op,
      a: if operands.has_a { registers[rng.below(4)] } else { 0 },
      b: if operands.has_b { registers[rng.below(4)] } else { 0 },
      value: if operands.has_value { u16(rng.below(size)) } else { 0 },
    }
  })
}

pub const readings: List<u16> = [3, 0, 65_535, 1, 2, 40_000, 0, 7, 1, 1, 0, 5]

// Returns every program of this size with no route to nowhere, using one operation of each kind.
pub fn every_program(size: Size) -> List<List<Instruction>> {
  var choices = List<Instruction>()
  for op in [Op.shr, :store, :write, :ret, :halt] { choices.push(Instruction { op }) }
  for op in [Op.jz, :jmp, :call, :onfault] {
    for target in 0..size { choices.push(Instruction { op, value: u16(target) }) }
  }

  var programs =
    choices.filter(last => not last.op.flow.reaches_next).map(last => List.filled(1, last))
  for _ in 1..size {
    programs = programs.flat_map(rest => choices.map(first => List.filled(1, first) + rest))
  }

  programs
}
