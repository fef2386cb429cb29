// The jumps that find the signature right, and that the tests don't ask the list to name.
import ./isa { Instruction }
import ./weave { Hardened }

pub type Excuse =
  | within_block  // Only the report's last line warns of these.
  | harmless  // It changes nothing, so it isn't a wrong jump.
  | own_detour  // It lands on the `jmp` of its block's own detour. The list names where that leads.

// `block` has the addresses of the block that holds `from`, including those of its detour.
pub fn excuse_for(hardened: Hardened, block: [Int], from: Int, to: Int) -> Excuse? {
  if not leaves_block(hardened, block, to) { return :within_block }
  if not can_change_the_run(hardened, from, to) { return :harmless }
  if block.has(to) and hardened.notes[to].role == :detour_jump { return :own_detour }
  none
}

// A jump from a block with a branch leaves it if another block runs next, wherever it lands.
fn leaves_block(hardened: Hardened, block: [Int], to: Int) -> Bool {
  if not block.has(to) { return true }
  block.any(address => hardened.code[address].op.flow == :branches)
    and not block.has(next_original(hardened, to))
}

// Follows added instructions from this address, and returns that of the first of the program's own.
pub fn next_original(hardened: Hardened, start: Int) -> Int {
  var address = start
  while hardened.notes[address].role != :original {
    instruction = hardened.code[address]
    if instruction.op == :jmp { address = instruction.value } else { address += 1 }
  }

  address
}

// Whether a jump that follows `from` could change what the program does, with a branch going either
// way and any address on the stack.
fn can_change_the_run(hardened: Hardened, from: Int, to: Int) -> Bool {
  Instruction { op, value, .. } = hardened.code[from]
  op == :ret
    or (op.flow.has_target and not changes_nothing(hardened, value, to))
    or (op.flow is :continues | :branches and not changes_nothing(hardened, from + 1, to))
}

// Whether a jump to `to`, where the signature is right, skips only added instructions or a `jmp`
// and goes on just as the legal route from `next` would.
pub fn changes_nothing(hardened: Hardened, next: Int, to: Int) -> Bool {
  landing = hardened.code[to]
  var address = next
  for _ in hardened.code {
    if address == to or (landing.op == :jmp and landing.value == address) { return true }

    instruction = hardened.code[address]
    if instruction.op == :jmp {
      address = instruction.value
    } else if hardened.notes[address].role != :original {
      address += 1
    } else {
      return false
    }
  }

  false
}
