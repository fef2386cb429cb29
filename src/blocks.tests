import ./assembler { assemble }

test "a loop that calls a subroutine" {
  source = """
          set r0, 3
    loop: call tick
          addi r0, 65535
          jnz loop
          halt
    tick: write r0, 1
          ret
    """
  expect split(assemble(source)) == [
    Block { start: 0, end: 1, exit: :continues, target: none, next: 1, routes_in: 1 },
    Block { start: 1, end: 2, exit: :calls, target: 4, next: 2, routes_in: 2 },
    Block { start: 2, end: 4, exit: :branches, target: 1, next: 3, routes_in: 1 },
    Block { start: 4, end: 5, exit: :halts, target: none, next: none, routes_in: 1 },
    Block { start: 5, end: 7, exit: :returns, target: none, next: none, routes_in: 1, routine: 4 },
  ]
}

test "the reset is a route, and both ways out of a branch are" {
  expect split(assemble("jmp 0"))[0].is_merge()
  expect split(assemble("jz 1\nhalt"))[1].is_merge()
  expect split(assemble("halt\nhalt")).map(block => block.routes_in) == [1, 0]
}

test "subroutines that share a ret are one routine" {
  blocks = split(assemble("call f\ncall g\nhalt\nf: jmp end\ng: shr r0\nend: ret"))
  expect blocks.map(block => block.routine) == [0, 0, 0, 3, 3, 3]
}

test "a handler starts a block, with one more route however many instructions name it" {
  blocks = split(assemble("onfault 3\nonfault 3\nonfault 5\nshr r0\nhalt\nhalt"))
  expect blocks.map(block => (block.start, block.is_handler, block.routes_in))
    == [(0, false, 1), (3, true, 2), (5, true, 1)]

  // Only running on into a handler joins it to the routine that armed it.
  expect blocks.map(block => block.routine) == [0, 0, 2]
}

test "a route to nowhere is refused" {
  expect split([]) fails :no_code
  expect split(assemble("halt\njmp 2")) fails :jumps_outside(1)
  expect split(assemble("onfault 2\nhalt")) fails :jumps_outside(0)
  for line in ["shr r0", "jz 0", "call 0", "onfault 0"] {
    expect split(assemble(line)) fails :runs_off_end
  }
}
