import ./assembler { assemble }
import ./blocks
import ./harden { harden }

// The list of wrong jumps relies on this, and the programs that test the list are all small.
test "no block, merge or routine shares its value, in a program that nearly fills code memory" {
  count = 6500
  callers = List.filled_by(count, n => "jz call{n}\ncall{n}: call routine{n}\n")
  routines = List.filled_by(count, n => "routine{n}: ret\n")
  code = assemble("{callers.join("")}halt\n{routines.join("")}")
  expect harden(code, 0).code.size > 65_000

  all_blocks = blocks.split(code)
  var values: List<u16> = [0]
  assigned = assign(all_blocks)
  for index, block in all_blocks {
    values.push(assigned.signatures[index])
    if block.is_merge() { values.push(assigned.arriving[index]) }
    if block.exit == :returns { values.push(assigned.returning[index]) }
  }

  expect values.size == 5 * count + 2 and Set.of(values).size == values.size
}
