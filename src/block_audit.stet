// The part of the audit that's about blocks. Each has a signature of its own, no legal route gets
// into one without its update, and none reaches a device write without one of that block's checks.
// It finds the blocks afresh, and doesn't use the blocks module.
import ./isa { Instruction }
import ./weave { Hardened, Stage }

pub fn passes(original: [Instruction], hardened: Hardened) -> Bool {
  claim if result { signs_every_block(original, hardened) }

  if not has_right_blocks(original, hardened) { return false }
  if Set.of(hardened.signatures).size != hardened.signatures.size { return false }
  if not has_every_update(hardened) { return false }
  for address in 0..hardened.code.size {
    if not has_right_stage_at(hardened, address) { return false }
  }

  true
}

pub spec fn signs_every_block(original: [Instruction], hardened: Hardened) -> Bool {
  numbers_the_blocks(original, hardened)
    and hardened.signatures.all_distinct(signature => signature)
    and updates_every_block(hardened)
    and every address in 0..hardened.code.size { has_right_stage_at(hardened, address) }
}

// This defines a block. One starts at the reset, after anything that can lead elsewhere, and
// at each address that a jump, a branch, a call or an `onfault` names.
pub spec fn starts_block(original: [Instruction], address: Int) -> Bool {
  address == 0
    or (original.get(address - 1) is some(before) and before.op.flow != :continues)
    or any other in original { other.op.operands == :address and other.value == address }
}

// The blocks are numbered from 0 in address order, and there's one signature for each.
pub spec fn numbers_the_blocks(original: [Instruction], hardened: Hardened) -> Bool {
  block_of = hardened.block_of
  block_of.size == original.size
    and block_of.first() == 0
    and block_of[block_of.size - 1] + 1 == hardened.signatures.size
    and every address in 1..original.size {
      block_of[address]
        == block_of[address - 1] + if starts_block(original, address) { 1 } else { 0 }
    }
}

fn has_right_blocks(original: [Instruction], hardened: Hardened) -> Bool {
  claim if result { numbers_the_blocks(original, hardened) }

  block_of = hardened.block_of
  if block_of.size != original.size or block_of.first() != 0 { return false }

  is_target = find_targets(original)
  for address in 1..original.size {
    is_start = is_target[address] or original[address - 1].op.flow != :continues
    if block_of[address] != block_of[address - 1] + if is_start { 1 } else { 0 } { return false }
  }

  block_of[block_of.size - 1] + 1 == hardened.signatures.size
}

fn find_targets(original: [Instruction]) -> List<Bool> {
  claim result.size == original.size
  claim every address in 0..original.size {
    result[address]
      == any other in original { other.op.operands == :address and other.value == address }
  }

  var is_target = List.filled(original.size, false)
  for instruction in original {
    if instruction.op.operands == :address and instruction.value < original.size {
      is_target[instruction.value] = true
    }
  }

  is_target
}

// The stages only speak of routes, so this is what covers the blocks that are never reached.
spec fn updates_every_block(hardened: Hardened) -> Bool {
  every block in 0..hardened.signatures.size {
    any note in hardened.notes { note.role == :update and note.block == block }
  }
}

fn has_every_update(hardened: Hardened) -> Bool {
  claim if result { updates_every_block(hardened) }

  var block = 0
  for note in hardened.notes {
    invariant every earlier in 0..block {
      any other in hardened.notes { other.role == :update and other.block == earlier }
    }

    if note.role != :update { continue }
    if note.block != block { return false }
    block += 1
  }

  block == hardened.signatures.size
}

// Whether the instruction suits its stage, and takes each of its routes to the right stage.
fn has_right_stage_at(hardened: Hardened, address: Int) -> Bool {
  instruction = hardened.code.get(address) else return false
  note = hardened.notes.get(address) else return false
  block = hardened.block_of.get(note.origin) else return false
  signature = hardened.signatures.get(block) else return false
  if address == 0 and note.stage != :entering { return false }

  flow = instruction.op.flow
  stage: Stage = match note.role {
    :update => {
      if instruction.op != :xori or note.block != block { return false }
      if note.stage != :entering or not is_first(hardened, note.origin) { return false }
      if (note.expected ^ instruction.value) != signature { return false }
      :signed
    }
    :check => {
      if instruction.op != :check or instruction.value != signature { return false }
      if note.stage == :entering or note.block != block { return false }
      :checked
    }
    :original => {
      if note.stage == :entering or note.block != block { return false }
      if instruction.op == :write and note.stage != :checked { return false }

      // Only the adjustment before one of these can have taken the signature away.
      if flow is not :jumps | :calls | :returns and note.expected != signature { return false }
      if is_first(hardened, note.origin + 1) or flow != :continues { :entering } else { note.stage }
    }
    :adjustment | :detour_jump => note.stage
  }

  (not flow.reaches_next or has_stage(hardened, address + 1, stage))
    and (not flow.has_target or has_stage(hardened, instruction.value, stage))
    and (instruction.op != :onfault or is_top(hardened, instruction.value))
}

// Whether this original instruction is the first of its block.
fn is_first(hardened: Hardened, origin: Int) -> Bool {
  origin <= 0 or hardened.block_of.get(origin) != hardened.block_of.get(origin - 1)
}

// Whether a block's update is at this address.
fn is_top(hardened: Hardened, address: Int) -> Bool {
  has_stage(hardened, address, :entering) and hardened.notes[address].role == :update
}

fn has_stage(hardened: Hardened, address: Int, stage: Stage) -> Bool {
  hardened.notes.get(address) is some(note) and note.stage == stage
}
