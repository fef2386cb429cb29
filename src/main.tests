// These tests run the real main on a simulated machine.
import server/scenarios {
  CommandResult, check_all_or_nothing, read_file_bytes, run_command, write_file,
}
import ./helpers { naming_registers_from }

const heater: Str = embed "../examples/heater.s"

pub fn with_tool(scene: fn()) { scenarios.run(main, autostart: false, scene) }

pub fn refusal(exit_code: u8, message: Str) -> CommandResult {
  CommandResult { exit_code, stderr: "astray: {message}\n" }
}

// Leaves the files "source" and "image".
pub fn assemble_image(source: Str) {
  write_file("source", source)
  expect run_command("assemble source -o image") == CommandResult {}
}

// Leaves "hard" as well, and returns the report.
pub fn harden_source(source: Str, options: Str = "") -> Text {
  assemble_image(source)
  ended = run_command("harden image -o hard {options}")
  expect ended == CommandResult { stdout: ended.stdout }
  ended.stdout
}

test "list prints an image, or says what's wrong with it" with scenarios {
  with_tool(() => {
    write_file("good", [0x01, 0x20, 7, 1, 0x27, 0, 0, 0])
    expect run_command("list good")
      == CommandResult { stdout: "set r2, 263       ; 0\nhalt              ; 1\n" }

    write_file("short", [0x27])
    expect run_command("list short") == refusal(1, "the image ends in the middle of an instruction")
    write_file("long", List.filled(262_148, u8(0)))
    expect run_command("list long")
      == refusal(1, "the image is larger than code memory, which holds 262144 bytes")
    expect run_command("list missing") == refusal(2, "\"missing\": no such file or folder")
  })
}

test "assemble writes an image, but not after a mistake or over its source" with scenarios {
  with_tool(() => {
    write_file("bad.s", "halt\nlaunch")
    expect run_command("assemble bad.s -o out") == refusal(1, "line 2: there's no such operation")
    expect read_file_bytes("out") is none

    write_file("good.s", "halt")
    expect run_command("assemble good.s -o ./good.s")
      == refusal(2, "the output would replace the input")
    expect run_command("assemble good.s -o out") == CommandResult {}
    expect read_file_bytes("out") == [0x27, 0, 0, 0]
  })
}

test "a refused build leaves the output alone" with scenarios {
  with_tool(() => {
    assemble_image(heater)
    write_file("hard", "old")
    expect run_command("harden image -o hard --budget 7") == refusal(
      1,
      "not enough space: checking the blocks that write to devices takes 8 bytes, and the budget is 7",
    )
    expect run_command("harden image -o image") == refusal(2, "the output would replace the input")
    expect run_command("harden image -o hard --budget=-1").exit_code == 2
    write_file("empty", "")
    expect run_command("harden empty -o hard") == refusal(1, "the image is empty")
    expect read_file_bytes("hard") == "old".bytes
  })
}

test "whatever fails, the hardened image is whole or absent" with scenarios {
  with_tool(() => {
    assemble_image(heater)
    check_all_or_nothing("harden image -o hard", reads: ["list hard"])
  })
}

test "the report says so when nothing can go unnoticed" with scenarios {
  with_tool(() => {
    write_file("idle", [0x20, 0, 0, 0])
    expect run_command("harden idle -o hard").stdout.contains("unnoticed:\n  none\n")
  })
}

test "the report warns of a route that can skip a write" with scenarios {
  source = """
    set r0, 1
    write r0, 2
    set r0, 0
    write r0, 2
    jmp end
    end: halt
    """
  expected = """
    2 blocks, with the signature in r15.
    The image grew from 24 to 44 bytes.
    Updates take 8, adjustments 0 and checks 12.

    block  signature  was at  is at  writes  checks
    b0         40503  0-4     0-7         2       2
    b1         15470  5       8-10        0       1

    Wrong jumps between blocks that could go unnoticed:
      any block -> b0 at 3, 6: can write to a device before a check
      any block -> b1 at 10: can halt before a check
      b0 -> b1 at 8: the signature fits this route even at the wrong time, which can skip a device write
    Signatures also miss a jump within a block, even one that skips a write or takes a branch's other way.

    """
  with_tool(() => {
    expect harden_source(source) == expected
    expect run_command("run hard --stray 3 8")
      == CommandResult { stdout: "device 2 <- 1\nhalted at address 10\n" }
  })
}

test "the report names both ways out of a branch" with scenarios {
  source = """
    read r1, 5
    cmpi r1, 165
    jnz no
    set r0, 1
    write r0, 6
    halt
    no: halt
    """
  expected = """
    3 blocks, with the signature in r15.
    The image grew from 28 to 56 bytes.
    Updates take 12, adjustments 0 and checks 16.

    block  signature  was at  is at  writes  checks
    b0         40503  0-2     0-4         0       1
    b1         15470  3-5     5-10        1       2
    b2         55973  6       11-13       0       1

    Wrong jumps between blocks that could go unnoticed:
      any block -> b1 at 8: can write to a device before a check
      any block -> b1 at 10: can halt before a check
      any block -> b2 at 13: can halt before a check
      b0 -> b1 at 5, b2 at 11: the signature fits this route even at the wrong time
    Signatures also miss a jump within a block, even one that skips a write or takes a branch's other way.

    """
  with_tool(() => {
    expect harden_source(source) == expected
    expect run_command("run hard -r 0 --stray 1 5")
      == CommandResult { stdout: "device 6 <- 1\nhalted at address 10\n" }
  })
}

test "a lone jmp, running into a merge and a call get no line for the wrong time" with scenarios {
  source = """
    jmp boot
    boot: set r0, 3
    again: write r0, 7
    addi r0, 65535
    jnz again
    call send
    halt
    send: read r1, 3
    cmpi r1, 0
    jnz send
    write r0, 3
    ret
    """
  expected = """
    7 blocks, with the signature in r15.
    The image grew from 48 to 112 bytes.
    Updates take 28, adjustments 28 and checks 8.

    block  signature  was at  is at         writes  checks
    b0         40503  0       0-1                0       0
    b1         15470  1       2-4                0       0
    b2         55973  2-4     5-9, 24-25         1       1
    b3         30940  5       10-12              0       0
    b4          5907  6       13-14              0       0
    b5         46410  7-9     15-18, 26-27       0       0
    b6         21377  10-11   19-23              1       1

    Wrong jumps between blocks that could go unnoticed:
      any block -> b2 at 7: can write to a device before a check
      any block -> b2 at 8-9: can loop forever before a check
      any block -> b3 at 10-12: can loop forever before a check
      any block -> b4 at 13-14: can halt before a check
      any block -> b5 at 15-18, 26-27: can loop forever before a check
      any block -> b6 at 21: can write to a device before a check
      any block -> b6 at 22-23: can return before a check
      b3, b5 -> b3 at 12, b5 at 15, b5 at 27: the signature fits each way into this routine
      b6 -> b4 at 13: the signature fits each place that this routine returns to
      b2 -> b3 at 10: the signature fits this route even at the wrong time, which can skip a device write
      b5 -> b6 at 19: the signature fits this route even at the wrong time
    Signatures also miss a jump within a block, even one that skips a write or takes a branch's other way.

    """
  with_tool(() => { expect harden_source(source, "--budget 8") == expected })
}

test "a program with a handler is refused if only r0 is left for the signature" with scenarios {
  all_but_r0 = naming_registers_from(1)
  with_tool(() => {
    assemble_image("onfault safe\n{all_but_r0}ret\nsafe: write r1, 6\nhalt")
    expect run_command("harden image -o hard") == refusal(
      1,
      "the program uses every register, and the signature needs one: with an onfault, r0 holds the fault's number",
    )
    expect read_file_bytes("hard") is none
  })
}

test "the report warns of a store that outlasts the fault which catches the jump" with scenarios {
  source = """
    start: onfault start
    load r1, r2
    write r1, 6
    read r3, 5
    cmpi r3, 165
    jnz start
    set r1, 1
    store r1, r2
    jmp start
    """
  expected = """
    2 blocks, with the signature in r15.
    The image grew from 36 to 64 bytes.
    Updates take 8, adjustments 12 and checks 8.
    Faults are handled by b0 at 0.

    block  signature  was at  is at       writes  checks
    b0         40503  0-5     0-7, 14-15       1       1
    b1         15470  6-8     8-13             0       1

    Wrong jumps between blocks that could go unnoticed:
      any block -> b0 at 4: can write to a device before a check
      any block -> b0 at 5-7: can store to memory before a check
      any block -> b1 at 8-10: can store to memory before a check
      b0 -> b1 at 8: the signature fits this route even at the wrong time, which can skip a device write
    Signatures also miss a jump within a block, even one that skips a write or takes a branch's other way.

    """
  strayed = """
    device 6 <- 0
    a check tripped at address 11, handled at 0
    device 6 <- 1
    device 6 <- 1
    ran out of readings at address 5

    """
  with_tool(() => {
    expect harden_source(source) == expected
    expect run_command("run hard -r 0 -r 0 --stray 6 9") == CommandResult { stdout: strayed }
  })
}

test "the report names a branch's way that begins with a detour or an adjustment" with scenarios {
  source = """
    read r1, 5
    cmpi r1, 165
    jz fire
    cmpi r1, 166
    jnz no
    fire: set r0, 1
    store r0, r2
    write r0, 6
    no: halt
    """
  expected = """
    4 blocks, with the signature in r15.
    The image grew from 36 to 92 bytes.
    Updates take 16, adjustments 24 and checks 16.

    block  signature  was at  is at       writes  checks
    b0         40503  0-2     0-4, 19-20       0       1
    b1         15470  3-4     5-9, 21-22       0       1
    b2         55973  5-7     10-15            1       1
    b3         30940  8       16-18            0       1

    Wrong jumps between blocks that could go unnoticed:
      any block -> b2 at 14: can write to a device before a check
      any block -> b3 at 18: can halt before a check
      b0 -> b1 at 5, b2 via 19: the signature fits this route even at the wrong time
      b1 -> b2 via 9, b3 via 21: the signature fits this route even at the wrong time
    Signatures also miss a jump within a block, even one that skips a write or takes a branch's other way.

    """
  fired = CommandResult { stdout: "device 6 <- 1\nhalted at address 18\n" }
  with_tool(() => {
    expect harden_source(source) == expected
    expect run_command("run hard -r 0") == CommandResult { stdout: "halted at address 18\n" }
    expect run_command("run hard -r 0 --stray 4 19") == fired
    expect run_command("run hard -r 0 --stray 8 9") == fired
  })
}

test "the report names two ways to one block, but not a way back to the same block" with scenarios {
  source = """
    onfault safe
    read r1, 5
    jmp keep
    keep: store r1, r2
    again: write r1, 3
    shr r1
    jnz again
    write r1, 7
    jc end
    end: store r1, r2
    safe: halt
    """
  expected = """
    6 blocks, with the signature in r15.
    The image grew from 44 to 104 bytes.
    Updates take 24, adjustments 28 and checks 8.
    Faults are handled by b5 at 20.

    block  signature  was at  is at         writes  checks
    b0         40503  0-2     0-3                0       0
    b1         15470  3       4-6                0       0
    b2         55973  4-6     7-11, 22-23        1       1
    b3         30940  7-8     12-16, 24-25       1       1
    b4          5907  9       17-19              0       0
    b5         46410  10      20-21              0       0

    Wrong jumps between blocks that could go unnoticed:
      any block -> b0 at 0-3: can store to memory before a check
      any block -> b1 at 4-5: can store to memory before a check
      any block -> b2 at 9: can write to a device before a check
      any block -> b3 at 14: can write to a device before a check
      any block -> b3 at 15-16, 24-25: can halt before a check
      any block -> b4 at 17-19: can halt before a check
      any block -> b5 at 20-21: can halt before a check
      b0 -> b1 at 4: the signature fits this route even at the wrong time
      b2 -> b3 at 12: the signature fits this route even at the wrong time, which can skip a device write
      b3 -> b4 via 16, b4 via 24: the signature fits this route even at the wrong time, which can skip a device write
      b4 -> b0 at 0, b5 at 20: the signature fits each place that a reset or a fault leads to
    Signatures also miss a jump within a block, even one that skips a write or takes a branch's other way.

    """
  with_tool(() => { expect harden_source(source, "--budget 8") == expected })
}

test "an option that's given twice is refused, and nothing is written" with scenarios {
  repeats = [
    ("--stray", "run image -r 0 -r 0 --stray 6 9 --stray 1 3"),
    ("--stray", "run image --stray 6 9 -r 0 --stray 6 9"),
    ("--steps", "run image --steps 5 --steps=9"),
    ("--steps", "run image --steps 1000000 --steps 1000000"),
    ("--budget", "harden image -o one -b 4 --budget 16"),
    ("--budget", "harden image -b16 -o one -b 16"),
    ("--out", "harden image -o one --out two"),
    ("--out", "harden --out=one image --out one"),
    ("--out", "assemble source --out one -o two"),
    ("--out", "assemble source -o one -o one"),
  ]

  with_tool(() => {
    assemble_image(heater)
    for (option, command) in repeats {
      ended = run_command(command)
      expect ended.exit_code == 2 and ended.stdout == ""
      expect ended.stderr.contains("{option} was given twice")
      expect read_file_bytes("one") is none and read_file_bytes("two") is none
    }
  })
}

test "a program with no gaps is hardened and listed, but not hardened again" with scenarios {
  expected = """
    1 block, with the signature in r14.
    The image grew from 8 to 20 bytes.
    Updates take 4, adjustments 4 and checks 4.

    block  signature  was at  is at  writes  checks
    b0         40503  0-1     0-4         0       1

    Wrong jumps between blocks that could go unnoticed:
      none
    Signatures also miss a jump within a block, even one that skips a write or takes a branch's other way.

    """
  listing = """
    xori r14, 40503   ; 0
    read r15, 1       ; 1
    check r14, 40503  ; 2
    xori r14, 40503   ; 3
    jmp 0             ; 4

    """
  with_tool(() => {
    expect harden_source("wait: read r15, 1\njmp wait\n") == expected
    expect run_command("list hard") == CommandResult { stdout: listing }
    expect run_command("harden hard -o again") == refusal(1, "the image has checks in it already")
  })
}

test "assemble names the line of a misspelled label, and counts comments" with scenarios {
  with_tool(() => {
    write_file("typo.s", "; waits for a command\nwait: read r1, 5\njmp wiat\n")
    expect run_command("assemble typo.s -o typo") == refusal(1, "line 3: there's no such label")
  })
}
