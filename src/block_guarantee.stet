// What the audit of blocks means for the signatures, and for a run.
part of guarantee

// Any two instructions with the start of a block between them go with different signatures.
pub proof fn signatures_differ(
  original: [Instruction],
  budget: Size,
  earlier: Int,
  start: Int,
  later: Int,
) {
  require isa.is_storable(original)  // Every image that decodes is.
  require 0 <= earlier < start <= later < original.size, starts_block(original, start)
  claim if harden(original, budget) returns hardened {
    hardened.signatures[hardened.block_of[earlier]] != hardened.signatures[hardened.block_of[later]]
  }

  if harden(original, budget) returns hardened {
    blocks_rise(original, hardened, earlier, start - 1)
    blocks_rise(original, hardened, start, later)
    blocks_rise(original, hardened, later, original.size - 1)
  }
}

proof fn blocks_rise(original: [Instruction], hardened: Hardened, earlier: Int, later: Int) {
  require numbers_the_blocks(original, hardened), 0 <= earlier <= later < original.size
  decreases later
  claim hardened.block_of[earlier] <= hardened.block_of[later]

  if earlier < later { blocks_rise(original, hardened, earlier, later - 1) }
}

// Runs both versions from a reset, and watches each visit that the original makes to a block.
// Returns false unless the register holds that block's signature at each of its instructions. A
// `jmp`, `call` or `ret` may follow an adjustment, so it's enough that the register has held it.
pub fn carries_signatures(
  original: [Instruction],
  budget: Size,
  readings: [u16],
  steps: Size,
) -> Bool {
  claim if succeeds { result }

  hardened = harden(original, budget)
  var plain = Machine {}, twin = Machine {}, was_signed = false
  for _ in 0..steps {
    invariant was_signed or hardened.notes[twin.address].stage == :entering

    if not is_added(hardened, twin) and not holds_signature(hardened, plain, twin) {
      if not was_signed or original[plain.address].op is not :jmp | :call | :ret { return false }
    }

    match step_visit(original, hardened, readings, edit plain, edit twin) {
      :goes_on => was_signed = was_signed or holds_signature(hardened, plain, twin)
      :ends => was_signed = false
      :machine_stops => break
    }
  }

  true
}

fn holds_signature(hardened: Hardened, plain: Machine, twin: Machine) -> Bool {
  twin.state.registers[hardened.register] == hardened.signatures[hardened.block_of[plain.address]]
}

// Watches a run in the same way. Returns false if it comes to a device write, and no check for that
// block's signature has run during this visit to the block.
pub fn checks_before_writing(
  original: [Instruction],
  budget: Size,
  readings: [u16],
  steps: Size,
) -> Bool {
  claim if succeeds { result }

  hardened = harden(original, budget)
  var plain = Machine {}, twin = Machine {}, was_checked = false
  for _ in 0..steps {
    invariant was_checked or hardened.notes[twin.address].stage != :checked

    if hardened.code[twin.address].op == :write and not was_checked { return false }
    was_checked = was_checked or is_at_own_check(hardened, plain, twin)
    match step_visit(original, hardened, readings, edit plain, edit twin) {
      :goes_on => {}
      :ends => was_checked = false
      :machine_stops => break
    }
  }

  true
}

fn is_at_own_check(hardened: Hardened, plain: Machine, twin: Machine) -> Bool {
  Instruction { op, a, value, .. } = hardened.code[twin.address]
  op == :check
    and a == hardened.register
    and value == hardened.signatures[hardened.block_of[plain.address]]
}

type Visit = goes_on | ends | machine_stops

// Takes a step in both versions, and says what became of the original's visit to its block.
fn step_visit(
  original: [Instruction],
  hardened: Hardened,
  readings: [u16],
  edit plain: Machine,
  edit twin: Machine,
) -> Visit {
  proved require is_faithful(original, hardened), signs_every_block(original, hardened)
  proved require are_in_step(hardened, plain, twin), resumes_at_new_blocks(hardened, twin)
  claim are_in_step(hardened, plain, twin), resumes_at_new_blocks(hardened, twin)
  claim if result == :ends { hardened.notes[twin.address].stage == :entering }
  claim if result == :goes_on and hardened.notes[old twin.address].stage == :entering {
    hardened.notes[twin.address].stage == :entering or holds_signature(hardened, plain, twin)
  }

  claim if result == :goes_on and hardened.notes[twin.address].stage == :checked {
    hardened.notes[old twin.address].stage == :checked
      or is_at_own_check(hardened, old plain, old twin)
  }

  from = plain.address
  was_added = is_added(hardened, twin)
  if not was_added { _ = plain.step(original, readings) }
  event = twin.step(hardened.code, readings)
  if event is :stopped(_) { return :machine_stops }
  if event is :handled(_) { return :ends }
  if was_added { return :goes_on }

  stays = original[from].op.flow == :continues
    and hardened.block_of[plain.address] == hardened.block_of[from]
  if stays { :goes_on } else { :ends }
}

// Wherever a `ret` or a fault would lead, a block has yet to be entered.
spec fn resumes_at_new_blocks(hardened: Hardened, twin: Machine) -> Bool {
  if twin.handler is some(handler) and not is_entering(hardened, handler) { return false }
  every address in twin.stack { is_entering(hardened, address) }
}

spec fn is_entering(hardened: Hardened, address: Int) -> Bool {
  hardened.notes.get(address) is some(note) and note.stage == :entering
}
