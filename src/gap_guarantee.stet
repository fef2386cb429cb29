// What the "any block" lines in the list of wrong jumps mean for a run.
part of guarantee

// Runs hardened code on from a wrong jump, which may have left the machine in any state at all.
// Returns false if the signature is wrong for its address, and the jump does more than is listed:
//
// - Unless it's listed as an escape, it has to be caught.
// - If it isn't listed at all and the program has a handler, it has to leave data memory alone too,
//   since that's all that a handler keeps.
pub fn does_no_more_than_listed(
  original: [Instruction],
  budget: Size,
  readings: [u16],
  take strayed: Machine,
) -> Bool {
  claim if succeeds { result }

  hardened = harden(original, budget)
  code = hardened.code
  if strayed.address >= code.size {
    return strayed.step(code, readings) is :stopped(:outside_image) | :handled(:outside_image)
  }

  gap = find_gaps(hardened)[strayed.address]
  if gap is some(:escapes(_)) or not has_wrong_signature(hardened, strayed) { return true }

  has_handler = code.any(instruction => instruction.op == :onfault)
  may_store = gap is not none or not has_handler
  memory_before = strayed.state.memory
  var steps_left = code.size
  while steps_left > 0 {
    invariant meets_check(code, strayed.address, steps_left, may_store)
    invariant has_wrong_signature(hardened, strayed)  // So that check will trip.

    if code[strayed.address].op is :write | :halt | :ret { return false }
    event = step_astray(original, hardened, readings, edit strayed)
    if not may_store and strayed.state.memory != memory_before { return false }
    if event is :stopped(stop) | :handled(stop) {
      return stop.is_fault() or stop == :out_of_readings
    }

    steps_left -= 1
  }

  false
}

// A wrong signature stays wrong until a fault is handled, and no check lets it by.
fn step_astray(
  original: [Instruction],
  hardened: Hardened,
  readings: [u16],
  edit strayed: Machine,
) -> machine.Event {
  proved require is_faithful(original, hardened), has_wrong_signature(hardened, strayed)
  proved require hardened.code[strayed.address].op != :ret
  claim if result is :handled(stop) {
    stop.is_fault()
  } else {
    has_wrong_signature(hardened, strayed)
  }

  claim if hardened.code[old strayed.address].op == :check {
    result is :stopped(:check_tripped) | :handled(:check_tripped)
  }

  claim if result is not :stopped(_) | :handled(_) {
    instruction = hardened.code[old strayed.address]
    (instruction.op.flow.has_target and strayed.address == instruction.value)
      or (instruction.op is not :jmp | :call and strayed.address == old strayed.address + 1)
  }

  claim if result == :stopped(:halted) { hardened.code[old strayed.address].op == :halt }
  claim result != :stopped(:out_of_steps)
  claim if hardened.code[old strayed.address].op != :store {
    strayed.state.memory == old strayed.state.memory
  }

  proof xor_keeps_apart(
    hardened.notes[strayed.address].expected,
    strayed.state.registers[hardened.register],
    hardened.code[strayed.address].value,
  )
  strayed.step(hardened.code, readings)
}

proof fn xor_keeps_apart(left: u16, right: u16, change: u16) {
  claim ((left ^ change) == (right ^ change)) == (left == right) by bits
}

fn has_wrong_signature(hardened: Hardened, strayed: Machine) -> Bool {
  hardened.notes.get(strayed.address) is some(note)
    and note.expected != strayed.state.registers[hardened.register]
}
