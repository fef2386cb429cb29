// The one kind of jump between blocks that the tests of the list excuse.
import ./weave { Hardened }

// Whether a jump to `to`, where the signature is right, skips only added instructions or a `jmp`
// and goes on just as the legal route from `next` would.
pub fn changes_nothing(hardened: Hardened, next: Int, to: Int) -> Bool {
  landing = hardened.code[to]
  var address = next
  for _ in hardened.code {
    if address == to or (landing.op == :jmp and landing.value == address) { return true }

    instruction = hardened.code[address]
    if instruction.op == :jmp {
      address = instruction.value
    } else if hardened.notes[address].role != :original {
      address += 1
    } else {
      return false
    }
  }

  false
}
