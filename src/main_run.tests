// What `run` prints, for plain and hardened images, through the real main.
import server/scenarios { CommandResult, run_command }
import ./main { assemble_image, harden_source, refusal, with_tool }

test "run prints the writes and the ending, and exits with 3 after a fault" with scenarios {
  with_tool(() => {
    assemble_image("read r0, 1\nwrite r0, 2\njmp 0")
    expect run_command("run image -r 7 -r 8") == CommandResult {
      stdout: "device 2 <- 7\ndevice 2 <- 8\nran out of readings at address 0\n",
    }

    expect run_command("run image -r 7 --stray 0 9")
      == CommandResult { exit_code: 3, stdout: "left the image at address 9\n" }
    expect run_command("run image -r 7 --steps 1 --stray 2 9")
      == CommandResult { stdout: "the stray jump never happened\nran out of steps at address 1\n" }
  })
}

test "run prints a handled fault among the writes, and exits by how the run ends" with scenarios {
  source = """
    onfault again
    set r0, 7
    store r0, r1
    call bad
    halt
    bad: set r1, 1024
    load r0, r1
    ret
    again: write r0, 3
    load r0, r1
    write r0, 3
    ret
    """
  listing = """
    onfault 8         ; 0
    set r0, 7         ; 1
    store r0, r1      ; 2
    call 5            ; 3
    halt              ; 4
    set r1, 1024      ; 5
    load r0, r1       ; 6
    ret               ; 7
    write r0, 3       ; 8
    load r0, r1       ; 9
    write r0, 3       ; 10
    ret               ; 11

    """
  handled = "reached outside data memory at address 6, handled at 8\n"
  with_tool(() => {
    assemble_image(source)
    expect run_command("list image") == CommandResult { stdout: listing }
    expect run_command("run image") == CommandResult {
      exit_code: 3,
      stdout: "{handled}device 3 <- 3\ndevice 3 <- 7\nreturned with no caller at address 11\n",
    }

    // The load is the sixth instruction, and its fault takes just that step.
    expect run_command("run image --steps 6 --stray 6 4") == CommandResult {
      stdout: "{handled}the stray jump never happened\nran out of steps at address 8\n",
    }
  })
}

test "a handler gets a number and cleared flags from a fault, but not from running on"
    with scenarios {
  source = """
    onfault safe
    set r0, 9
    set r2, 8
    read r1, 5
    cmpi r1, 65535
    store r2, r1
    safe: write r0, 3
    write r2, 3
    jc kept
    jz kept
    halt
    kept: halt
    """
  handled = "reached outside data memory at address 5, handled at 6\n"
  with_tool(() => {
    assemble_image(source)
    expect run_command("run image -r 1")
      == CommandResult { stdout: "device 3 <- 9\ndevice 3 <- 8\nhalted at address 11\n" }
    expect run_command("run image -r 1024")
      == CommandResult { stdout: "{handled}device 3 <- 3\ndevice 3 <- 0\nhalted at address 10\n" }
  })
}

test "a handler turns the wire off after a wrong jump, and after a legal fault" with scenarios {
  source = """
    onfault safe
    read r1, 5
    cmpi r1, 0
    jz done
    set r0, 1
    write r0, 6
    load r2, r1
    cmpi r1, 9
    jz safe
    set r0, 0
    write r0, 6
    done: halt
    safe: set r0, 0
    write r0, 6
    halt
    """
  expected = """
    5 blocks, with the signature in r15.
    The image grew from 60 to 124 bytes.
    Updates take 20, adjustments 20 and checks 24.
    Faults are handled by b4 at 21.

    block  signature  was at  is at        writes  checks
    b0         40503  0-3     0-5, 27-28        0       1
    b1         15470  4-8     6-12, 29-30       1       1
    b2         55973  9-10    13-17             1       1
    b3         30940  11      18-20             0       1
    b4          5907  12-14   21-26             1       2

    Wrong jumps between blocks that could go unnoticed:
      any block -> b1 at 9: can write to a device before a check
      any block -> b2 at 16: can write to a device before a check
      any block -> b3 at 20: can halt before a check
      any block -> b4 at 24: can write to a device before a check
      any block -> b4 at 26: can halt before a check
      b0 -> b1 at 6, b3 via 27: the signature fits this route even at the wrong time
      b1 -> b2 at 13, b4 via 29: the signature fits this route even at the wrong time, which can skip a device write
      b1 -> b0 at 0, b4 at 21: the signature fits each place that a reset or a fault leads to
    Signatures also miss a jump within a block, even one that skips a write or takes a branch's other way.

    """
  made_safe = "handled at 21\ndevice 6 <- 0\nhalted at address 26\n"
  with_tool(() => {
    expect harden_source(source) == expected
    expect run_command("run hard -r 1 --stray 9 18")
      == CommandResult { stdout: "device 6 <- 1\na check tripped at address 19, {made_safe}" }
    expect run_command("run hard -r 2000") == CommandResult {
      stdout: "device 6 <- 1\nreached outside data memory at address 10, {made_safe}",
    }

    expect run_command("harden image -o small --budget 8") == refusal(
      1,
      "not enough space: checking the blocks that write to devices takes 12 bytes, and the budget is 8",
    )
  })
}

test "a handler in the first block tells each fault from the others, and from a reset"
    with scenarios {
  source = """
    start: onfault start
    write r0, 3
    read r1, 5
    cmpi r1, 4
    jz deep
    cmpi r1, 5
    jz back
    load r2, r1
    halt
    deep: call deep
    back: ret
    """
  expected = """
    5 blocks, with the signature in r15.
    The image grew from 44 to 112 bytes.
    Updates take 20, adjustments 28 and checks 20.
    Faults are handled by b0 at 0.

    block  signature  was at  is at        writes  checks
    b0         40503  0-4     0-6, 24-25        1       1
    b1         15470  5-6     7-10, 26-27       0       1
    b2         55973  7-8     11-14             0       1
    b3         30940  9       15-19             0       1
    b4          5907  10      20-23             0       1

    Wrong jumps between blocks that could go unnoticed:
      any block -> b0 at 3: can write to a device before a check
      any block -> b2 at 14: can halt before a check
      any block -> b4 at 22-23: can return before a check
      b0, b3 -> b3 at 15, b3 at 18, b0 at 25: the signature fits each way into this routine
      b4 -> b3 at 19: the signature fits each place that this routine returns to
      b0 -> b1 at 7, b3 via 24: the signature fits this route even at the wrong time, which can skip a device write
      b1 -> b2 at 11, b4 via 26: the signature fits this route even at the wrong time
    Signatures also miss a jump within a block, even one that skips a write or takes a branch's other way.

    """
  unhardened = """
    device 3 <- 0
    returned with no caller at address 10, handled at 0
    device 3 <- 5
    reached outside data memory at address 7, handled at 0
    device 3 <- 3
    called too deep at address 9, handled at 0
    device 3 <- 4
    halted at address 8

    """
  strayed_inside = """
    device 3 <- 0
    a check tripped at address 13, handled at 0
    device 3 <- 1
    returned with no caller at address 23, handled at 0
    device 3 <- 5
    halted at address 14

    """
  strayed_outside = """
    device 3 <- 0
    left the image at address 500, handled at 0
    device 3 <- 2
    reached outside data memory at address 12, handled at 0
    device 3 <- 3
    called too deep at address 18, handled at 0
    device 3 <- 4
    halted at address 14

    """
  with_tool(() => {
    expect harden_source(source) == expected
    expect run_command("run image -r 5 -r 2000 -r 4 -r 0") == CommandResult { stdout: unhardened }
    expect run_command("run hard -r 5 -r 0 --stray 3 13")
      == CommandResult { stdout: strayed_inside }
    expect run_command("run hard -r 2000 -r 4 -r 0 --stray 3 500")
      == CommandResult { stdout: strayed_outside }
  })
}
