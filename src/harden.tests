import ./assembler { assemble }
import ./helpers { naming_registers_from }
import ./samples

fn check_count(hardened: Hardened) -> Int {
  hardened.code.count(instruction => instruction.op == :check)
}

// Finds each block's first write from the definition of a block, without the blocks module.
fn first_writes(code: [Instruction]) -> List<Int> {
  var found = List<Int>(), has_written = false
  for address, instruction in code {
    if code.any(other => other.op.operands == :address and other.value == address) {
      has_written = false
    }

    if instruction.op == :write and not has_written { found.push(address) }
    if instruction.op == :write { has_written = true }
    if instruction.op.flow != :continues { has_written = false }
  }

  found
}

test "each block that writes is checked within the budget, or the build is refused" (seed: Int) {
  code = samples.program(seed)
  required = first_writes(code)
  for budget in 0..40 {
    if budget < 4 * required.size {
      expect harden(code, budget) fails Refusal.over_budget(_, _)
      continue
    }

    hardened = harden(code, budget)
    expect check_count(hardened) == min(budget / 4, check_count(harden(code, 1000)))
    for address, note in hardened.notes {
      if note.role == :original and required.has(note.origin) {
        expect hardened.code[address - 1].op == :check
      }
    }
  }
}

test "the signature goes in the highest register that the program never names" {
  expect harden(assemble("halt"), 0).register == 15
  expect harden(assemble("mov r15, r14\nshr r12\nhalt"), 0).register == 13

  all_but_r0 = naming_registers_from(1)
  expect harden(assemble(all_but_r0 + "halt"), 0).register == 0
  expect harden(assemble(all_but_r0 + "shr r0\nhalt"), 0) fails Refusal.no_free_register
}

test "a program with a handler never has its signature in r0" {
  r2_to_r15 = naming_registers_from(2)
  expect harden(assemble(r2_to_r15 + "onfault 0\nhalt"), 0).register == 1

  // A wrong jump can land on an `onfault` that no legal route reaches.
  for rest in ["onfault 0\nhalt", "halt\nonfault 0\nhalt"] {
    expect harden(assemble(r2_to_r15 + "shr r1\n{rest}"), 0) fails Refusal.handler_needs_r0
    expect harden(assemble(r2_to_r15 + "mov r0, r1\n{rest}"), 0) fails Refusal.no_free_register
  }
}

test "an image isn't hardened twice" {
  expect harden(harden(assemble("halt"), 4).code, 4) fails Refusal.already_has_checks
}

test "checks stop where code memory does" {
  var code = List.filled(65_533, Instruction { op: :write })
  code.push(Instruction { op: :halt })
  hardened = harden(code, 1000)
  expect hardened.code.size == 65_536 and check_count(hardened) == 1

  code.insert(0, Instruction { op: :write })
  expect harden(code, 1000) fails Refusal.over_memory(262_148)
}
