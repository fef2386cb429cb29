// What a handler achieves, however far the hardened program had strayed before the fault.
part of guarantee

// Where the processor finds itself before a step, and what the signature register then holds.
pub data Upset { address: Size, signature: u16 }

// Runs hardened code from a reset, with an upset before each step. That covers every run with any
// number of wrong jumps, since an upset may also leave things as they were.
//
// At each fault, it starts the original afresh with the same memory and the fault's number, from
// the handler that the original's own `onfault` names, and runs both on for any number of steps.
// Returns false if they differ or a check trips, or if a fault isn't handled although a handler was
// armed.
pub fn recovers_from_any_fault(
  original: [Instruction],
  budget: Size,
  readings: [u16],
  upsets: [Upset],
  steps: Size,
) -> Bool {
  claim if succeeds { result }

  hardened = harden(original, budget)
  var twin = Machine {}, armed: u16? = none
  for upset in upsets {
    invariant handlers_match(hardened, armed, twin.handler)

    twin.address = upset.address
    twin.state.registers[hardened.register] = upset.signature
    if hardened.code.get(twin.address) is some(instruction) and instruction.op == :onfault {
      source = original[hardened.notes[twin.address].origin]
      if source.op != :onfault { return false }
      armed = source.value
    }

    kept = State { memory: twin.state.memory, readings_used: twin.state.readings_used }
    match twin.step(hardened.code, readings) {
      :handled(fault) => {
        handler = armed.take() else return false

        // The runs aren't compared in the signature's register, so the number mustn't be there.
        if hardened.register == 0 { return false }

        var plain = Machine { address: handler, state: kept }
        plain.state.registers[0] = fault.fault_number
        if not stay_in_step(original, hardened, readings, plain, copy twin, steps) { return false }
      }
      :stopped(stop) => if stop.is_fault() and armed is not none { return false }
      :quiet | :wrote(_) => {}
    }
  }

  true
}
