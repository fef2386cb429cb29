// Whole reports as the real main prints them, with runs that show what their lines warn of.
import server/scenarios { CommandResult, run_command, write_file }
import ./main { harden_source, refusal, with_tool }

test "the report says so when nothing can go unnoticed" with scenarios {
  with_tool(() => {
    write_file("idle", [0x20, 0, 0, 0])
    expect run_command("harden idle -o hard").stdout.contains("unnoticed:\n  none\n")
  })
}

test "a program with no gaps is hardened and listed, but not hardened again" with scenarios {
  expected = """
    1 block, with the signature in r14.
    The image grew from 8 to 20 bytes.
    Updates take 4, adjustments 4 and checks 4.

    block  signature  was at  is at  writes  checks
    b0         40503  0-1     0-4         0       1

    Wrong jumps between blocks that could go unnoticed:
      none
    Signatures also miss a jump within a block, even one that skips a write or takes a branch's other way.

    """
  listing = """
    xori r14, 40503   ; 0
    read r15, 1       ; 1
    check r14, 40503  ; 2
    xori r14, 40503   ; 3
    jmp 0             ; 4

    """
  with_tool(() => {
    expect harden_source("wait: read r15, 1\njmp wait\n") == expected
    expect run_command("list hard") == CommandResult { stdout: listing }
    expect run_command("harden hard -o again") == refusal(1, "the image has checks in it already")
  })
}

test "the report warns of a store that outlasts the fault which catches the jump" with scenarios {
  source = """
    start: onfault start
    load r1, r2
    write r1, 6
    read r3, 5
    cmpi r3, 165
    jnz start
    set r1, 1
    store r1, r2
    jmp start
    """
  expected = """
    2 blocks, with the signature in r15.
    The image grew from 36 to 64 bytes.
    Updates take 8, adjustments 12 and checks 8.
    Faults are handled by b0 at 0.

    block  signature  was at  is at       writes  checks
    b0         40503  0-5     0-7, 14-15       1       1
    b1         15470  6-8     8-13             0       1

    Wrong jumps between blocks that could go unnoticed:
      any block -> b0 at 4: can write to a device before a check
      any block -> b0 at 5-7: can store to memory before a check
      any block -> b1 at 8-10: can store to memory before a check
      b0 -> b1 at 8: the signature fits this route even at the wrong time, which can skip a device write
    Signatures also miss a jump within a block, even one that skips a write or takes a branch's other way.

    """
  strayed = """
    device 6 <- 0
    a check tripped at address 11, handled at 0
    device 6 <- 1
    device 6 <- 1
    ran out of readings at address 5

    """
  with_tool(() => {
    expect harden_source(source) == expected
    expect run_command("run hard -r 0 -r 0 --stray 6 9") == CommandResult { stdout: strayed }
  })
}

test "the report warns of a route that can skip a write" with scenarios {
  source = """
    set r0, 1
    write r0, 2
    set r0, 0
    write r0, 2
    jmp end
    end: halt
    """
  expected = """
    2 blocks, with the signature in r15.
    The image grew from 24 to 44 bytes.
    Updates take 8, adjustments 0 and checks 12.

    block  signature  was at  is at  writes  checks
    b0         40503  0-4     0-7         2       2
    b1         15470  5       8-10        0       1

    Wrong jumps between blocks that could go unnoticed:
      any block -> b0 at 3, 6: can write to a device before a check
      any block -> b1 at 10: can halt before a check
      b0 -> b1 at 8: the signature fits this route even at the wrong time, which can skip a device write
    Signatures also miss a jump within a block, even one that skips a write or takes a branch's other way.

    """
  with_tool(() => {
    expect harden_source(source) == expected
    expect run_command("run hard --stray 3 8")
      == CommandResult { stdout: "device 2 <- 1\nhalted at address 10\n" }
  })
}

test "the report names both ways out of a branch" with scenarios {
  source = """
    read r1, 5
    cmpi r1, 165
    jnz no
    set r0, 1
    write r0, 6
    halt
    no: halt
    """
  expected = """
    3 blocks, with the signature in r15.
    The image grew from 28 to 56 bytes.
    Updates take 12, adjustments 0 and checks 16.

    block  signature  was at  is at  writes  checks
    b0         40503  0-2     0-4         0       1
    b1         15470  3-5     5-10        1       2
    b2         55973  6       11-13       0       1

    Wrong jumps between blocks that could go unnoticed:
      any block -> b1 at 8: can write to a device before a check
      any block -> b1 at 10: can halt before a check
      any block -> b2 at 13: can halt before a check
      b0 -> b1 at 5, b2 at 11: the signature fits this route even at the wrong time
    Signatures also miss a jump within a block, even one that skips a write or takes a branch's other way.

    """
  with_tool(() => {
    expect harden_source(source) == expected
    expect run_command("run hard -r 0 --stray 1 5")
      == CommandResult { stdout: "device 6 <- 1\nhalted at address 10\n" }
  })
}

test "the report names a branch's way that begins with a detour or an adjustment" with scenarios {
  source = """
    read r1, 5
    cmpi r1, 165
    jz fire
    cmpi r1, 166
    jnz no
    fire: set r0, 1
    store r0, r2
    write r0, 6
    no: halt
    """
  expected = """
    4 blocks, with the signature in r15.
    The image grew from 36 to 92 bytes.
    Updates take 16, adjustments 24 and checks 16.

    block  signature  was at  is at       writes  checks
    b0         40503  0-2     0-4, 19-20       0       1
    b1         15470  3-4     5-9, 21-22       0       1
    b2         55973  5-7     10-15            1       1
    b3         30940  8       16-18            0       1

    Wrong jumps between blocks that could go unnoticed:
      any block -> b2 at 14: can write to a device before a check
      any block -> b3 at 18: can halt before a check
      b0 -> b1 at 5, b2 via 19: the signature fits this route even at the wrong time
      b1 -> b2 via 9, b3 via 21: the signature fits this route even at the wrong time
    Signatures also miss a jump within a block, even one that skips a write or takes a branch's other way.

    """
  fired = CommandResult { stdout: "device 6 <- 1\nhalted at address 18\n" }
  with_tool(() => {
    expect harden_source(source) == expected
    expect run_command("run hard -r 0") == CommandResult { stdout: "halted at address 18\n" }
    expect run_command("run hard -r 0 --stray 4 19") == fired
    expect run_command("run hard -r 0 --stray 8 9") == fired
  })
}

test "the report names two ways to one block, but not a way back to the same block" with scenarios {
  source = """
    onfault safe
    read r1, 5
    jmp keep
    keep: store r1, r2
    again: write r1, 3
    shr r1
    jnz again
    write r1, 7
    jc end
    end: store r1, r2
    safe: halt
    """
  expected = """
    6 blocks, with the signature in r15.
    The image grew from 44 to 104 bytes.
    Updates take 24, adjustments 28 and checks 8.
    Faults are handled by b5 at 20.

    block  signature  was at  is at         writes  checks
    b0         40503  0-2     0-3                0       0
    b1         15470  3       4-6                0       0
    b2         55973  4-6     7-11, 22-23        1       1
    b3         30940  7-8     12-16, 24-25       1       1
    b4          5907  9       17-19              0       0
    b5         46410  10      20-21              0       0

    Wrong jumps between blocks that could go unnoticed:
      any block -> b0 at 0-3: can store to memory before a check
      any block -> b1 at 4-5: can store to memory before a check
      any block -> b2 at 9: can write to a device before a check
      any block -> b3 at 14: can write to a device before a check
      any block -> b3 at 15-16, 24-25: can halt before a check
      any block -> b4 at 17-19: can halt before a check
      any block -> b5 at 20-21: can halt before a check
      b0 -> b1 at 4: the signature fits this route even at the wrong time
      b2 -> b3 at 12: the signature fits this route even at the wrong time, which can skip a device write
      b3 -> b4 via 16, b4 via 24: the signature fits this route even at the wrong time, which can skip a device write
      b4 -> b0 at 0, b5 at 20: the signature fits each place that a reset or a fault leads to
    Signatures also miss a jump within a block, even one that skips a write or takes a branch's other way.

    """
  with_tool(() => { expect harden_source(source, "--budget 8") == expected })
}

test "a lone jmp, running into a merge and a call get no line for the wrong time" with scenarios {
  source = """
    jmp boot
    boot: set r0, 3
    again: write r0, 7
    addi r0, 65535
    jnz again
    call send
    halt
    send: read r1, 3
    cmpi r1, 0
    jnz send
    write r0, 3
    ret
    """
  expected = """
    7 blocks, with the signature in r15.
    The image grew from 48 to 112 bytes.
    Updates take 28, adjustments 28 and checks 8.

    block  signature  was at  is at         writes  checks
    b0         40503  0       0-1                0       0
    b1         15470  1       2-4                0       0
    b2         55973  2-4     5-9, 24-25         1       1
    b3         30940  5       10-12              0       0
    b4          5907  6       13-14              0       0
    b5         46410  7-9     15-18, 26-27       0       0
    b6         21377  10-11   19-23              1       1

    Wrong jumps between blocks that could go unnoticed:
      any block -> b2 at 7: can write to a device before a check
      any block -> b2 at 8-9: can loop forever before a check
      any block -> b3 at 10-12: can loop forever before a check
      any block -> b4 at 13-14: can halt before a check
      any block -> b5 at 15-18, 26-27: can loop forever before a check
      any block -> b6 at 21: can write to a device before a check
      any block -> b6 at 22-23: can return before a check
      b3, b5 -> b3 at 12, b5 at 15, b5 at 27: the signature fits each way into this routine
      b6 -> b4 at 13: the signature fits each place that this routine returns to
      b2 -> b3 at 10: the signature fits this route even at the wrong time, which can skip a device write
      b5 -> b6 at 19: the signature fits this route even at the wrong time
    Signatures also miss a jump within a block, even one that skips a write or takes a branch's other way.

    """
  with_tool(() => { expect harden_source(source, "--budget 8") == expected })
}
