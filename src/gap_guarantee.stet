// What it means for a run that an address has no "any block" line in the list of wrong jumps, or
// only one for a store.
part of guarantee

// Runs hardened code on from a wrong jump, which may have left the machine in any state at all.
// Returns false if the jump isn't caught, although the signature is wrong for its address, and that
// isn't listed for anything worse than a store.
pub fn catches_unlisted_jump(
  original: [Instruction],
  budget: Size,
  readings: [u16],
  take strayed: Machine,
) -> Bool {
  claim if succeeds { result }

  hardened = harden(original, budget)
  code = hardened.code
  if strayed.address >= code.size {
    return strayed.step(code, readings) is :stopped(:outside_image) | :handled(:outside_image)
  }

  if find_gaps(hardened)[strayed.address] is some(:escapes(_)) { return true }
  if not has_wrong_signature(hardened, strayed) { return true }

  var steps_left = code.size
  while steps_left > 0 {
    invariant meets_check(code, strayed.address, steps_left, may_store: true)
    invariant has_wrong_signature(hardened, strayed)  // So that check will trip.

    if code[strayed.address].op is :write | :halt | :ret { return false }
    event = step_astray(original, hardened, readings, edit strayed)
    if event is :stopped(stop) | :handled(stop) { return stop.is_fault or stop == :out_of_readings }

    steps_left -= 1
  }

  false
}

// Runs hardened code on from a wrong jump in the same way. Data memory is all that a handler keeps,
// so this returns false if the jump changes it, in a program that has a handler.
pub fn unlisted_jump_spares_memory(
  original: [Instruction],
  budget: Size,
  readings: [u16],
  take strayed: Machine,
) -> Bool {
  claim if succeeds { result }

  hardened = harden(original, budget)
  code = hardened.code
  if not code.any(instruction => instruction.op == :onfault) { return true }
  if not has_wrong_signature(hardened, strayed) { return true }
  if find_gaps(hardened)[strayed.address] is not none { return true }

  memory_before = strayed.state.memory
  var steps_left = code.size
  while steps_left > 0 {
    invariant meets_check(code, strayed.address, steps_left, may_store: false)
    invariant has_wrong_signature(hardened, strayed)  // So that check will trip.

    event = step_astray(original, hardened, readings, edit strayed)
    if strayed.state.memory != memory_before { return false }
    if event is :stopped(_) | :handled(_) { return true }

    steps_left -= 1
  }

  false
}

// A wrong signature stays wrong until a fault is handled, and no check lets it by.
fn step_astray(
  original: [Instruction],
  hardened: Hardened,
  readings: [u16],
  edit strayed: Machine,
) -> machine.Event {
  proved require is_faithful(original, hardened), has_wrong_signature(hardened, strayed)
  proved require hardened.code[strayed.address].op != :ret
  claim if result is :handled(stop) {
    stop.is_fault
  } else {
    has_wrong_signature(hardened, strayed)
  }

  claim if hardened.code[old strayed.address].op == :check {
    result is :stopped(:check_tripped) | :handled(:check_tripped)
  }

  claim if result is not :stopped(_) | :handled(_) {
    instruction = hardened.code[old strayed.address]
    (instruction.op.flow.has_target and strayed.address == instruction.value)
      or (instruction.op is not :jmp | :call and strayed.address == old strayed.address + 1)
  }

  claim if result == :stopped(:halted) { hardened.code[old strayed.address].op == :halt }
  claim result != :stopped(:out_of_steps)
  claim if hardened.code[old strayed.address].op != :store {
    strayed.state.memory == old strayed.state.memory
  }

  proof xor_keeps_apart(
    hardened.notes[strayed.address].expected,
    strayed.state.registers[hardened.register],
    hardened.code[strayed.address].value,
  )
  strayed.step(hardened.code, readings)
}

proof fn xor_keeps_apart(left: u16, right: u16, change: u16) {
  claim ((left ^ change) == (right ^ change)) == (left == right) by bits
}

fn has_wrong_signature(hardened: Hardened, strayed: Machine) -> Bool {
  hardened.notes.get(strayed.address) is some(note)
    and note.expected != strayed.state.registers[hardened.register]
}
