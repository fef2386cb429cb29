// The proof that hardening doesn't change what a program does. Its parts build on that, to show
// what the signatures, checks and handlers achieve. Nothing here runs in the command.
part block_guarantee, fault_guarantee, gap_guarantee

import ./audit { is_faithful, leads_on }
import ./block_audit { numbers_the_blocks, signs_every_block, starts_block }
import ./gaps { find_gaps, meets_check }
import ./harden { harden }
import ./isa { Instruction, Register }
import ./machine { Machine, State }
import ./weave { Hardened }

// Hardens a program and runs both versions from a reset, for any number of steps. Returns false if
// a check trips, or if they ever differ in what they write, how they stop, or what they hold.
pub fn runs_the_same(original: [Instruction], budget: Size, readings: [u16], steps: Size) -> Bool {
  claim if succeeds { result }

  stay_in_step(original, harden(original, budget), readings, Machine {}, Machine {}, steps)
}

fn stay_in_step(
  original: [Instruction],
  hardened: Hardened,
  readings: [u16],
  take plain: Machine,
  take twin: Machine,
  steps: Size,
) -> Bool {
  proved require is_faithful(original, hardened), are_in_step(hardened, plain, twin)
  claim result

  for _ in 0..steps {
    // The proof is an induction on this: the twin's notes always say where the original is.
    invariant are_in_step(hardened, plain, twin)

    if not step_both(original, hardened, readings, edit plain, edit twin) { return false }
    if not agree(plain.state, twin.state, hardened.register) { return false }
  }

  true
}

// Runs both versions in the same way. Returns false if added instructions ever hold the program up
// for longer than they may, so `steps` hardened instructions include a sixth as many of its own.
pub fn keeps_moving(original: [Instruction], budget: Size, readings: [u16], steps: Size) -> Bool {
  claim if succeeds { result }

  hardened = harden(original, budget)
  var plain = Machine {}, twin = Machine {}, added_in_a_row = 0
  for _ in 0..steps {
    invariant added_in_a_row >= 0 and leads_on(hardened, twin.address, 5 - added_in_a_row)

    added_in_a_row = if is_added(hardened, twin) { added_in_a_row + 1 } else { 0 }
    if added_in_a_row > 5 { return false }
    _ = step_both(original, hardened, readings, edit plain, edit twin)
  }

  true
}

fn is_added(hardened: Hardened, twin: Machine) -> Bool {
  hardened.notes[twin.address].role != :original
}

// Runs one hardened instruction, and the original's too unless that one was added.
fn step_both(
  original: [Instruction],
  hardened: Hardened,
  readings: [u16],
  edit plain: Machine,
  edit twin: Machine,
) -> Bool {
  proved require is_faithful(original, hardened), are_in_step(hardened, plain, twin)
  claim result
  claim are_in_step(hardened, plain, twin)
  claim if is_added(hardened, old twin) {
    twin.address == audit.after_addition(hardened.code[old twin.address], old twin.address)
  }

  wanted: machine.Event = if is_added(hardened, twin) {
    :quiet
  } else {
    plain.step(original, readings)
  }

  event = twin.step(hardened.code, readings)
  event == wanted and event is not :stopped(:check_tripped) | :handled(:check_tripped)
}

// Whether the states are the same in everything but the signature register.
fn agree(plain: State, twin: State, signature: Register) -> Bool {
  plain.zero == twin.zero
    and plain.carry == twin.carry
    and plain.memory == twin.memory
    and plain.readings_used == twin.readings_used
    and every register in 0..isa.register_count {
      register == signature or plain.registers[register] == twin.registers[register]
    }
}

spec fn are_in_step(hardened: Hardened, plain: Machine, twin: Machine) -> Bool {
  notes = hardened.notes
  twin.address < notes.size
    and notes[twin.address].origin == plain.address
    and notes[twin.address].expected == twin.state.registers[hardened.register]
    and agree(plain.state, twin.state, hardened.register)
    and stacks_match(hardened, plain.stack, twin.stack, notes[twin.address].returning)
    and handlers_match(hardened, plain.handler, twin.handler)
}

// Both programs have the same handler armed, or neither has one. A fault overwrites r0, so the
// signature can't be there while one is armed.
spec fn handlers_match(hardened: Hardened, plain: u16?, twin: u16?) -> Bool {
  address = twin else return plain is none
  plain is some(origin)
    and audit.is_fresh_start(hardened, address, origin)
    and hardened.register != 0
}

// Each waiting caller is at the same place in both programs, and expects what its callee returns.
spec fn stacks_match(hardened: Hardened, plain: [Size], twin: [Size], returning: u16) -> Bool {
  if plain.size != twin.size { return false }
  top = twin.last() else return true
  note = hardened.notes.get(top) else return false
  depth = twin.size - 1
  note.origin == plain[depth]
    and note.expected == returning
    and stacks_match(hardened, plain[..depth], twin[..depth], note.returning)
}
