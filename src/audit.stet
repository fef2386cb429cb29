// Checks hardened code against its original, without trusting the pass that wrote it. The notes are
// only hints: wrong ones can make good code fail the audit, but can't make bad code pass.
import ./block_audit
import ./isa { Instruction }
import ./weave { Hardened, Note }

// The longest row is a detour's adjustment and jump, then an update, a check and an adjustment.
pub const max_added_in_a_row = 5

pub fn passes(original: [Instruction], hardened: Hardened, budget: Size) -> Bool {
  claim if result { is_faithful(original, hardened) }
  claim if result { never_stalls(hardened) }
  claim if result { block_audit.signs_every_block(original, hardened) }
  claim if result { fits(hardened.code, budget) }
  claim if result { isa.is_storable(hardened.code) }

  has_sound_notes(original, hardened)
    and has_short_additions(hardened)
    and block_audit.passes(original, hardened)
    and hardened.code.count(instruction => instruction.op == :check) * isa.instruction_bytes
      <= budget
    and hardened.code.size <= isa.max_instructions
    and not hardened.code.any(instruction => instruction.has_stray_bits())
}

// The checks are within the budget, and the whole is within code memory.
pub spec fn fits(code: [Instruction], budget: Int) -> Bool {
  4 * code.count(instruction => instruction.op == :check) <= budget and code.size <= 65_536
}

// The notes are right at the reset, and every instruction keeps them right.
pub spec fn is_faithful(original: [Instruction], hardened: Hardened) -> Bool {
  starts_right(hardened)
    and every address in 0..hardened.code.size { is_sound_at(original, hardened, address) }
}

fn has_sound_notes(original: [Instruction], hardened: Hardened) -> Bool {
  claim if result { is_faithful(original, hardened) }

  if not starts_right(hardened) { return false }
  for address in 0..hardened.code.size {
    if not is_sound_at(original, hardened, address) { return false }
  }

  true
}

fn starts_right(hardened: Hardened) -> Bool {
  hardened.notes.size == hardened.code.size and is_fresh_start(hardened, 0, 0)
}

// Whether a reset or a fault that leads to this address does what one that leads to `origin` would.
// Both clear the signature, which is never in r0 if there's a handler. They also empty the stack,
// so it doesn't matter what a `ret` would leave.
pub fn is_fresh_start(hardened: Hardened, address: Int, origin: Int) -> Bool {
  hardened.notes.get(address) is some(note) and note.origin == origin and note.expected == 0
}

fn is_sound_at(original: [Instruction], hardened: Hardened, address: Int) -> Bool {
  instruction = hardened.code.get(address) else return false
  note = hardened.notes.get(address) else return false
  if note.role != :original {
    return is_sound_addition(hardened, address, instruction, note)
  }

  source = original.get(note.origin) else return false
  flow = source.op.flow
  if source.op == :check or source.needs(hardened.register) { return false }
  if instruction.op != source.op or instruction.a != source.a or instruction.b != source.b {
    return false
  }

  if source.op.operands != :address and instruction.value != source.value { return false }
  if source.op == :onfault and not is_fresh_start(hardened, instruction.value, source.value) {
    return false
  }

  reaches_next = has_note(hardened, address + 1, note.origin + 1, note.expected, note.returning)
  reaches_target =
    has_note(hardened, instruction.value, source.value, note.expected, note.returning)
  match flow {
    :continues => reaches_next
    :branches => reaches_next and reaches_target
    :jumps => reaches_target
    :calls => {
      back = hardened.notes.get(address + 1) else return false
      has_note(hardened, instruction.value, source.value, note.expected, back.expected)
        and back.origin == note.origin + 1
        and back.returning == note.returning
    }
    :returns => note.expected == note.returning
    :halts => true
  }
}

fn is_sound_addition(
  hardened: Hardened,
  address: Size,
  instruction: Instruction,
  note: Note,
) -> Bool {
  Instruction { op, a, value, .. } = instruction
  match op {
    :xori => a == hardened.register
      and has_note(hardened, address + 1, note.origin, note.expected ^ value, note.returning)
    :check => a == hardened.register
      and value == note.expected
      and has_note(hardened, address + 1, note.origin, note.expected, note.returning)
    :jmp => has_note(hardened, value, note.origin, note.expected, note.returning)
    else => false
  }
}

fn has_note(hardened: Hardened, address: Int, origin: Int, expected: u16, returning: u16) -> Bool {
  note = hardened.notes.get(address) else return false
  note.origin == origin and note.expected == expected and note.returning == returning
}

pub spec fn never_stalls(hardened: Hardened) -> Bool {
  every address in 0..hardened.code.size { leads_on(hardened, address, max_added_in_a_row) }
}

// At most `allowed` added instructions run from this address before one of the program's does.
pub spec fn leads_on(hardened: Hardened, address: Int, allowed: Int) -> Bool {
  decreases allowed

  instruction = hardened.code.get(address) else return false
  note = hardened.notes.get(address) else return false
  if note.role == :original { return true }
  allowed > 0 and leads_on(hardened, after_addition(instruction, address), allowed - 1)
}

pub spec fn after_addition(instruction: Instruction, address: Int) -> Int {
  if instruction.op == :jmp { Int(instruction.value) } else { address + 1 }
}

fn has_short_additions(hardened: Hardened) -> Bool {
  claim if result { never_stalls(hardened) }

  for address in 0..hardened.code.size {
    if not soon_reaches_original(hardened, address) { return false }
  }

  true
}

fn soon_reaches_original(hardened: Hardened, start: Size) -> Bool {
  claim result == leads_on(hardened, start, max_added_in_a_row)

  var address = start
  for passed in 0..=max_added_in_a_row {
    invariant leads_on(hardened, start, max_added_in_a_row)
      == leads_on(hardened, address, max_added_in_a_row - passed)

    instruction = hardened.code.get(address) else return false
    note = hardened.notes.get(address) else return false
    if note.role == :original { return true }
    if instruction.op == :jmp { address = instruction.value } else { address += 1 }
  }

  false
}
