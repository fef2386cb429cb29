import ./assembler { assemble }
import ./machine { Machine }
import ./samples

fn with_every_check(code: [Instruction], register: Register) -> Hardened {
  weave(code, blocks.split(code), register, List.filled(code.size, true))
}

test "a loop, worked by hand" {
  code = assemble("set r0, 3\nloop: addi r0, 65535\njnz loop\nhalt")
  hardened = weave(code, blocks.split(code), 15, [false, false, false, true])
  [first, looping, last] = hardened.signatures else panic("there are three blocks")
  merge = hardened.notes[3].expected
  expect hardened.code == assemble("""
            xori r15, {first}
            set r0, 3
            xori r15, {first ^ merge}
    loop:   xori r15, {merge ^ looping}
            addi r0, 65535
            jnz detour
            xori r15, {looping ^ last}
            check r15, {last}
            halt
    detour: xori r15, {looping ^ merge}
            jmp loop
    """)
}

test "a handler that a branch also leads to, worked by hand" {
  code = assemble("onfault safe\njz safe\nhalt\nsafe: jmp 0")
  hardened = weave(code, blocks.split(code), 15, [false, false, false, false])
  [first, last, safe] = hardened.signatures else panic("there are three blocks")
  expect hardened.code == assemble("""
            xori r15, {first}
            onfault safe
            jz detour
            xori r15, {first ^ last}
            halt
    safe:   xori r15, {safe}
            xori r15, {safe}
            jmp 0
    detour: xori r15, {first}
            jmp safe
    """)
}

test "the size is as promised, and every block has a different signature" (seed: Int) {
  code = samples.program(seed)
  hardened = with_every_check(code, 2)
  expect hardened.code.size == size_without_checks(blocks.split(code)) + code.size
  expect Set.of(hardened.signatures).size == blocks.split(code).size
}

test "the hardened program does what the original does, step for step" (seed: Int) {
  code = samples.program(seed)
  register = if code.any(instruction => instruction.names(15)) { 13 } else { 15 }
  hardened = with_every_check(code, register)
  var original = Machine {}, twin = Machine {}
  for _ in 0..200 {
    // The most that can come in a row is a detour, an update, a check and an adjustment.
    for _ in 0..5 {
      if hardened.notes[twin.address].role == :original { break }
      expect twin.step(hardened.code, samples.readings) == :quiet
    }

    expect hardened.notes[twin.address].role == :original
    event = original.step(code, samples.readings)
    expect twin.step(hardened.code, samples.readings) == event

    var state = copy twin.state
    state.registers[register] = 0
    expect state == original.state
    if event is :stopped(_) { return }
    if event is :handled(_) {
      expect hardened.notes[twin.address].origin == original.address
    }
  }
}
