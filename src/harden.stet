// The whole pass, from a program and a budget to hardened code or a refusal.
import ./audit
import ./blocks
import ./checks
import ./isa { Instruction, Register, instruction_bytes }
import ./weave { Hardened }

// The sizes are in bytes.
pub type Refusal =
  | already_has_checks
  | no_free_register
  | handler_needs_r0
  | over_budget(needed: Int, budget: Int)
  | over_memory(needed: Int)

Refusal is Shown {
  fn text(self) -> Text {
    match self {
      :already_has_checks => "the image has checks in it already"
      :no_free_register => "the program uses every register, and the signature needs one"
      :handler_needs_r0 => "the program uses every register, and the signature needs one: with an onfault, r0 holds the fault's number"
      :over_budget(needed, budget) => "not enough space: checking the blocks that write to devices takes {needed} bytes, and the budget is {budget}"
      :over_memory(needed) => "not enough space: the hardened image needs at least {needed} bytes, and code memory holds {isa.max_image_bytes}"
    }
  }
}

// `budget` is the most bytes to spend on checks.
pub fn harden(code: [Instruction], budget: Size) -> Hardened {
  // `isa.decode` is proved never to return such an instruction.
  require not code.any(instruction => instruction.has_stray_bits())
  claim if succeeds { audit.passes(code, result, budget) }
  claim if succeeds { audit.fits(result.code, budget) }

  all_blocks = blocks.split(code)
  if code.any(instruction => instruction.op == :check) { fail Refusal.already_has_checks }
  register = free_register(code)

  wishlist = checks.wishlist(code, all_blocks)
  count = affordable_checks(wishlist.required, budget, weave.size_without_checks(all_blocks))
  var has_check = List.filled(code.size, false)
  for address in wishlist.addresses.first_items(count) { has_check[address] = true }

  hardened = weave.weave(code, all_blocks, register, has_check)
  if not audit.passes(code, hardened, budget) { panic("the hardened code failed its audit") }
  hardened
}

// Returns the highest register that the program never names.
fn free_register(code: [Instruction]) -> Register {
  for register in reverse 0..isa.register_count {
    if code.any(instruction => instruction.names(register)) { continue }

    // A fault would overwrite the signature with its number, and r0 is the last register to try.
    if register == isa.fault_register and code.any(instruction => instruction.op == :onfault) {
      fail Refusal.handler_needs_r0
    }

    return register
  }

  fail Refusal.no_free_register
}

// Returns how many checks fit in both the budget and the memory that other instructions leave.
fn affordable_checks(required: Size, budget: Size, other_instructions: Size) -> Size {
  claim fails == (required * 4 > budget or required + other_instructions > 65_536)
  claim if succeeds { result >= required }
  claim if succeeds {
    result * 4 <= budget and result + other_instructions <= 65_536
  }

  claim if succeeds {
    (result + 1) * 4 > budget or result + other_instructions == 65_536
  }

  room = isa.max_instructions - other_instructions
  if required > room {
    fail Refusal.over_memory((other_instructions + required) * instruction_bytes)
  }

  if required * instruction_bytes > budget {
    fail Refusal.over_budget(required * instruction_bytes, budget)
  }

  min(room, budget / instruction_bytes)
}
