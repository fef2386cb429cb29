// The examples and the warnings in README.md, run through the real main.
import server/scenarios { CommandResult, read_file_bytes, run_command, write_file }
import ./assembler
import ./harden
import ./isa { Instruction }
import ./main { harden_source, with_tool }

const readme: Str = embed "../README.md"
const fire: Str = embed "../examples/fire.s"
const zero: Str = embed "../examples/zero.s"
const heater: Str = embed "../examples/heater.s"
const heater_report: Str = embed "../examples/heater.report"
const antenna: Str = embed "../examples/antenna.s"
const beacon: Str = embed "../examples/beacon.s"

// Whether README.md has just this text as an indented block.
fn is_shown(text: Str) -> Bool {
  lines = text.lines().map(line => if line.is_empty() { "" } else { "    {line}" })
  readme.contains("\n\n{lines.join("\n")}\n\n")
}

fn expect_shown_run(arguments: Str, exit_code: u8) {
  ended = run_command("run {arguments}")
  expect ended.exit_code == exit_code and is_shown(ended.stdout)
}

test "the first example prints what README.md shows" with scenarios {
  expect is_shown(fire.cut('\n').1 else panic("the program follows a comment"))
  with_tool(() => {
    expect is_shown(harden_source(fire))
    expect_shown_run("hard -r 165", 0)
    expect_shown_run("image -r 0 --stray 0 3", 0)
    expect_shown_run("hard -r 0 --stray 1 6", 3)
    expect run_command("list hard").stdout.lines().all(line => readme.contains("    {line}"))
  })
}

test "the hardened example writes what the original does, and catches a stray jump" with scenarios {
  with_tool(() => {
    expect harden_source(heater, "--budget 8") == heater_report
    readings = "-r 260 -r 1 -r 0 -r 280 -r 0 -r 270 -r 0 -r 0"
    writes = """
      device 2 <- 1
      device 3 <- 260
      device 2 <- 0
      device 3 <- 280
      device 2 <- 0
      device 3 <- 270
      device 3 <- 0
      """
    expect run_command("run image {readings}")
      == CommandResult { stdout: "{writes}\nhalted at address 12\n" }
    expect run_command("run hard {readings}")
      == CommandResult { stdout: "{writes}\nhalted at address 24\n" }
    expect run_command("run hard {readings} --stray 1 11")
      == CommandResult { exit_code: 3, stdout: "a check tripped at address 12\n" }
  })
}

test "the example's handler turns the wire off, and starts again" with scenarios {
  expected = """
    device 6 <- 1
    a check tripped at address 18, handled at 22
    device 6 <- 0
    device 6 <- 1
    device 6 <- 0
    halted at address 21

    """
  with_tool(() => {
    expect harden_source(antenna).contains("handled by b4 at 22.\n")
    expect run_command("run hard -r 165 -r 165 -r 1 --stray 9 17")
      == CommandResult { stdout: expected }
  })
}

test "the example's handler sends its fault's number over the radio" with scenarios {
  expected = """
    device 3 <- 0
    reached outside data memory at address 8, handled at 0
    device 3 <- 3
    a check tripped at address 1, handled at 0
    device 3 <- 1
    ran out of readings at address 6

    """
  with_tool(() => {
    expect harden_source(beacon).contains("handled by b0 at 0.\n")
    expect run_command("run hard -r 2000 -r 7 -r 10 -r 7 --stray 9 1")
      == CommandResult { stdout: expected }
  })
}

test "a handler that counts on r0 being zero writes its fault's number to the wire" with scenarios {
  expected = """
    3 blocks, with the signature in r15.
    The image grew from 28 to 68 bytes.
    Updates take 12, adjustments 12 and checks 16.
    Faults are handled by b2 at 10.

    block  signature  was at  is at       writes  checks
    b0         40503  0-3     0-5              0       1
    b1         15470  4       6-9, 15-16       0       1
    b2         55973  5-6     10-14            1       2

    Wrong jumps between blocks that could go unnoticed:
      any block -> b2 at 12: can write to a device before a check
      any block -> b2 at 14: can halt before a check
      b0 -> b1 at 6: the signature fits this route even at the wrong time
      b1 -> b2 via 9, b0 via 15: the signature fits this route even at the wrong time
      b1 -> b0 at 0, b2 at 10: the signature fits each place that a reset or a fault leads to
    Signatures also miss a jump within a block, even one that skips a write or takes a branch's other way.

    """
  fired = """
    reached outside data memory at address 3, handled at 10
    device 6 <- 3
    the stray jump never happened
    halted at address 14

    """
  with_tool(() => {
    expect harden_source(zero) == expected
    expect run_command("run hard -r 2000 --stray 4 0") == CommandResult { stdout: fired }
    expect_shown_run("hard -r 2000", 0)
  })
}

test "a bit that stays flipped leaves the wire on, as README.md warns" with scenarios {
  with_tool(() => {
    _ = harden_source(antenna)

    var code = isa.decode(read_file_bytes("hard") else panic("it was just written"))
    expect code[31] == Instruction { op: :jmp, value: 11 }
    code[31].value = 15
    write_file("flipped", isa.encode(code))
    expect run_command("run flipped -r 165 -r 0 -r 1 --steps 1000")
      == CommandResult { stdout: "device 6 <- 1\nran out of steps at address 30\n" }

    once = run_command("run hard -r 165 -r 0 -r 1 --stray 31 15")
    expect once.stdout.contains("a check tripped at address 14, handled at 22\ndevice 6 <- 0\n")
  })
}

test "what's left of an older image passes its checks, as README.md warns" with scenarios {
  wired = "read r1, 5\ncmpi r1, 165\njz fire\nhalt\nfire: set r0, 1\nwrite r0, 6\nhalt"
  older = harden.harden(assembler.assemble(wired), 1000).code
  newer = harden.harden(assembler.assemble("read r1, 4\nwrite r1, 3\nhalt"), 1000).code
  with_tool(() => {
    write_file("copied", isa.encode(newer + older[newer.size..]))
    expect run_command("run copied -r 0 --stray 1 8")
      == CommandResult { stdout: "device 6 <- 1\nhalted at address 13\n" }

    write_file("erased", isa.encode(newer))
    expect run_command("run erased -r 0 --stray 1 8")
      == CommandResult { exit_code: 3, stdout: "left the image at address 8\n" }
  })
}
