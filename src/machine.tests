import ./assembler { assemble }
import ./helpers { outcome }

test "each operation's answer and flags" {
  // Each case has an instruction, r1 and r2 before it, and then r1, zero and carry after it.
  cases: List<(Text, u16, u16, u16, Bool, Bool)> = [
    ("add r1, r2", 2, 3, 5, false, false),
    ("add r1, r2", 65_535, 1, 0, true, true),
    ("addi r1, 65535", 5, 0, 4, false, true),
    ("sub r1, r2", 2, 3, 65_535, false, true),
    ("cmp r1, r2", 3, 3, 3, true, false),
    ("cmpi r1, 4", 3, 0, 3, false, true),
    ("andr r1, r2", 12, 10, 8, false, false),
    ("orr r1, r2", 12, 10, 14, false, false),
    ("shr r1", 1, 0, 0, true, true),
  ]
  for (line, first, second, answer, zero, carry) in cases {
    var machine = Machine { state: State { zero: not zero, carry: not carry } }
    machine.state.registers[1] = first
    machine.state.registers[2] = second
    expect machine.step(assemble(line), []) == :quiet
    expect (machine.state.registers[1], machine.state.zero, machine.state.carry)
      == (answer, zero, carry)
  }
}

test "only arithmetic changes the flags" (zero: Bool, carry: Bool) {
  code = assemble(
    "set r1, 6\nmov r2, r1\nxori r2, 3\ncheck r2, 5\nstore r2, r1\nload r3, r1\nread r4, 0"
  )
  var machine = Machine { state: State { zero, carry } }
  for _ in code {
    expect machine.step(code, [9]) == :quiet
    expect machine.state.zero == zero and machine.state.carry == carry
  }

  expect machine.state.registers[..5] == [0, 6, 5, 5, 9]
}

test "each word of memory keeps what was stored in it" {
  code = assemble("store r0, r1\nload r0, r1")
  var state = State {}
  for address in 0..memory_words {
    state.registers[0] = u16(address + 7)
    state.registers[1] = u16(address)
    expect state.execute(code[0], []) == :quiet
  }

  for address in 0..memory_words {
    state.registers[1] = u16(address)
    expect state.execute(code[1], []) == :quiet
    expect state.registers[0] == address + 7
  }
}

test "each branch follows its flag" (zero: Bool, carry: Bool) {
  for (name, is_taken) in [("jz", zero), ("jnz", not zero), ("jc", carry), ("jnc", not carry)] {
    var machine = Machine { state: State { zero, carry } }
    _ = machine.step(assemble("{name} 7"), [])
    expect machine.address == if is_taken { 7 } else { 1 }
  }
}

test "calls nest, and each way to stop" {
  expect outcome(assemble("call f\nhalt\nf: call g\ng: read r0, 0\nwrite r0, 0\nret"), [4, 5])
    == ([4, 5], :halted)
  expect outcome(assemble("read r0, 0")).1 == :out_of_readings
  expect outcome(assemble("jmp 0")).1 == :out_of_steps
  expect outcome(assemble("check r0, 1")).1 == :check_tripped
  expect outcome(assemble("jmp 1")).1 == :outside_image
  expect outcome(assemble("set r0, 1024\nload r1, r0")).1 == :outside_memory
  expect outcome(assemble("set r0, 1024\nstore r1, r0")).1 == :outside_memory
  expect outcome(assemble("write r0, 0\ncall 0")) == (List.filled(65, u16(0)), :stack_full)
  expect outcome(assemble("ret")).1 == :stack_empty
}

test "a stray jump happens once" {
  code = assemble("addi r0, 1\nwrite r0, 0\nhalt")
  expect outcome(code, [], Stray { from: 1, to: 0 }) == ([1, 2], :halted)
}

test "onfault arms a handler in place of the last, and changes nothing else" (state: State) {
  var machine = Machine { stack: [4], handler: 3, state }
  expect machine.step(assemble("onfault 7"), []) == :quiet
  expect machine == Machine { address: 1, stack: [4], handler: 7, state }
}

test "each fault goes to the handler with its number, and only data memory is kept" (drawn: State) {
  var state = copy drawn
  state.registers[1] = 1024
  cases: List<(Text, Size, Stop, u16)> = [
    ("check r1, 0", 2, :check_tripped, 1),
    ("", 2, :outside_image, 2),
    ("load r0, r1", 2, :outside_memory, 3),
    ("store r0, r1", 2, :outside_memory, 3),
    ("call 0", 64, :stack_full, 4),
    ("ret", 0, :stack_empty, 5),
  ]
  for (line, depth, fault, number) in cases {
    var machine = Machine { stack: List.filled(depth, 5), handler: 7, state }
    expect machine.step(assemble(line), []) == :handled(fault)
    var kept = State { memory: state.memory, readings_used: state.readings_used }
    kept.registers[0] = number
    expect machine == Machine { address: 7, stack: [], handler: none, state: kept }

    unarmed = Machine { stack: List.filled(depth, 5), state }
    machine = copy unarmed
    expect machine.step(assemble(line), []) == :stopped(fault)
    expect machine == unarmed
  }
}

test "an ordinary route into a handler leaves r0 as it was" {
  route = each("jmp safe", "jnz safe", "call safe", "shr r1")
  expect outcome(assemble("set r0, 9\nonfault safe\n{route}\nsafe: write r0, 3\nhalt"))
    == ([9], :halted)
}

test "a stop that isn't a fault doesn't go to the handler" {
  expect outcome(assemble("onfault 2\nhalt\nwrite r0, 0")) == ([], :halted)
  expect outcome(assemble("onfault 2\nread r0, 0\nwrite r0, 0")) == ([], :out_of_readings)
}

test "a second fault stops the machine, unless onfault has run again" {
  expect outcome(assemble("onfault 1\nread r0, 0\nwrite r0, 0\nret"), [4, 5, 6])
    == ([4, 5], :stack_empty)
  expect outcome(assemble("onfault 0\nread r0, 0\nwrite r0, 0\nret"), [4, 5, 6])
    == ([4, 5, 6], :out_of_readings)
  expect outcome(assemble("onfault 9\nret")).1 == :outside_image
}

test "a stray jump waits until its instruction runs without a fault" {
  code = assemble("onfault 2\nset r1, 1024\nload r0, r1\nhalt\nwrite r1, 0\nhalt")
  expect outcome(code) == ([], :halted)
  expect outcome(code, [], Stray { from: 2, to: 4 }) == ([0], :halted)
  expect outcome(assemble("onfault 2\nret\nhalt\nwrite r0, 0"), [], Stray { from: 1, to: 3 })
    == ([], :halted)
}
