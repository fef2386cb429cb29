import ./samples

// The claims cover only the calls that return, so this shows that they do.
test "generated programs pass their audit and run the same" (seed: Int, spare_bytes: u8) {
  code = samples.program(seed, max_size: 60)
  budget = 4 * code.count(instruction => instruction.op == :write) + spare_bytes
  expect runs_the_same(code, budget, samples.readings, 200)
  expect keeps_moving(code, budget, samples.readings, 200)
  expect checks_before_writing(code, budget, samples.readings, 200)
  expect carries_signatures(code, budget, samples.readings, 200)
}

test "a jump to any address of a generated program is listed or caught" (seed: Int, to: u8) {
  code = samples.program(seed)
  expect does_no_more_than_listed(code, 1000, samples.readings, Machine { address: to })
}

test "a jump to any address of a generated program is listed or spares memory" (seed: Int) {
  code = samples.program(seed)

  // With these registers, a store changes memory and doesn't fault.
  state = State { registers: [1; isa.register_count] }
  for address in 0..harden(code, 1000).code.size {
    expect does_no_more_than_listed(code, 1000, samples.readings, Machine { address, state })
  }
}

test "a generated program recovers from a fault after any wrong jumps" (
  seed: Int,
  jumps: List<(u8, u16)>,
) {
  code = samples.program(seed)
  hardened = harden(code, 1000)

  // Each handler is armed in turn, and the last jump leaves the image, so there's always a fault.
  for address, instruction in hardened.code {
    if instruction.op != :onfault { continue }
    var upsets: List<Upset> = [Upset { address, signature: 0 }]
    for (to, signature) in jumps {
      upsets.push(Upset { address: to % hardened.code.size, signature })
    }

    upsets.push(Upset { address: hardened.code.size, signature: 1 })
    expect recovers_from_any_fault(code, 1000, samples.readings, upsets, 100)
  }
}

test "a program runs the same whichever one register it leaves free" (seed: Int) {
  sample = samples.program(seed)
  has_handler = sample.any(instruction => instruction.op == :onfault)
  for free in 0..isa.register_count {
    // The sample gives up that register, and code that's never reached names all the others.
    var code = copy sample
    for edit instruction in code {
      if instruction.op.operands.has_a and instruction.a == free { instruction.a ^= 1 }
      if instruction.op.operands.has_b and instruction.b == free { instruction.b ^= 1 }
    }

    for a in 0..isa.register_count {
      if a != free { code.push(Instruction { op: :shr, a }) }
    }

    code.push(Instruction { op: :halt })
    if free == 0 and has_handler {
      expect harden(code, 1000) fails :handler_needs_r0
    } else {
      expect harden(code, 1000).register == free
      expect runs_the_same(code, 1000, samples.readings, 200)
    }
  }
}
