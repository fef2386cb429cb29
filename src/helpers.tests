// Steps that the tests of several modules share.
import ./blocks
import ./checks
import ./harden { harden }
import ./isa { Instruction, Register }
import ./machine { Stop, Stray }
import ./weave { Hardened }

// Returns the values that a run writes, and how it stops.
pub fn outcome(
  code: [Instruction],
  readings: [u16] = [],
  stray: Stray? = none,
) -> (List<u16>, Stop) {
  var values = List<u16>()
  ending = machine.run(code, readings, 1000, stray, write => values.push(write.value), _ => {})
  (values, ending.stop)
}

// The budget buys the required checks and fewer than 16 more, so it often leaves gaps.
pub fn harden_tightly(code: [Instruction], spare_checks: u8) -> Hardened {
  required = checks.wishlist(code, blocks.split(code)).required
  harden(code, 4 * (required + spare_checks % 16))
}

// Lines of assembly that name each register from this one to r15.
pub fn naming_registers_from(lowest: Register) -> Text {
  List.filled_by(isa.register_count - lowest, offset => "shr r{lowest + offset}\n").join("")
}
