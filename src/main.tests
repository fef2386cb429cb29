// These tests run the real main on a simulated machine.
import server/scenarios {
  CommandResult, check_all_or_nothing, read_file_bytes, run_command, write_file,
}

fn with_tool(scene: fn()) { scenarios.run(main, autostart: false, scene) }

fn refusal(exit_code: u8, message: Str) -> CommandResult {
  CommandResult { exit_code, stderr: "astray: {message}\n" }
}

test "list prints an image, or says what's wrong with it" with scenarios {
  with_tool(() => {
    write_file("good", [0x01, 0x20, 7, 1, 0x27, 0, 0, 0])
    expect run_command("list good")
      == CommandResult { stdout: "set r2, 263       ; 0\nhalt              ; 1\n" }

    write_file("short", [0x27])
    expect run_command("list short") == refusal(1, "the image ends in the middle of an instruction")
    write_file("long", List.filled(262_148, u8(0)))
    expect run_command("list long")
      == refusal(1, "the image is larger than code memory, which holds 262144 bytes")
    expect run_command("list missing") == refusal(2, "\"missing\": no such file or folder")
  })
}

test "assemble writes an image, but not after a mistake or over its source" with scenarios {
  with_tool(() => {
    write_file("bad.s", "halt\nlaunch")
    expect run_command("assemble bad.s -o out") == refusal(1, "line 2: there's no such operation")
    expect read_file_bytes("out") is none

    write_file("good.s", "halt")
    expect run_command("assemble good.s -o ./good.s")
      == refusal(2, "the output would replace the input")
    expect run_command("assemble good.s -o out") == CommandResult {}
    expect read_file_bytes("out") == [0x27, 0, 0, 0]
  })
}

test "run prints the writes and the ending, and exits with 3 after a fault" with scenarios {
  with_tool(() => {
    write_file("echo.s", "read r0, 1\nwrite r0, 2\njmp 0")
    expect run_command("assemble echo.s -o echo") == CommandResult {}
    expect run_command("run echo -r 7 -r 8") == CommandResult {
      stdout: "device 2 <- 7\ndevice 2 <- 8\nran out of readings at address 0\n",
    }

    expect run_command("run echo -r 7 --stray 0 9")
      == CommandResult { exit_code: 3, stdout: "left the image at address 9\n" }
    expect run_command("run echo -r 7 --steps 1 --stray 2 9")
      == CommandResult { stdout: "the stray jump never happened\nran out of steps at address 1\n" }
  })
}

const heater: [u8] = embed "../examples/heater.s"
const heater_report: Str = embed "../examples/heater.report"

fn assemble_heater() {
  write_file("heater.s", heater)
  expect run_command("assemble heater.s -o heater") == CommandResult {}
}

test "the hardened example writes what the original does, and catches a stray jump" with scenarios {
  with_tool(() => {
    assemble_heater()
    expect run_command("harden heater -o hard --budget 8")
      == CommandResult { stdout: heater_report }
    readings = "-r 260 -r 1 -r 0 -r 280 -r 0 -r 270 -r 0 -r 0"
    writes = """
      device 2 <- 1
      device 3 <- 260
      device 2 <- 0
      device 3 <- 280
      device 2 <- 0
      device 3 <- 270
      device 3 <- 0
      """
    expect run_command("run heater {readings}")
      == CommandResult { stdout: "{writes}\nhalted at address 12\n" }
    expect run_command("run hard {readings}")
      == CommandResult { stdout: "{writes}\nhalted at address 24\n" }
    expect run_command("run hard {readings} --stray 1 11")
      == CommandResult { exit_code: 3, stdout: "a check tripped at address 12\n" }
  })
}

test "a refused build leaves the output alone" with scenarios {
  with_tool(() => {
    assemble_heater()
    write_file("hard", "old")
    expect run_command("harden heater -o hard --budget 7") == refusal(
      1,
      "not enough space: checking the blocks that write to devices takes 8 bytes, and the budget is 7",
    )
    expect run_command("harden heater -o heater")
      == refusal(2, "the output would replace the input")
    expect run_command("harden heater -o hard --budget=-1").exit_code == 2
    write_file("empty", "")
    expect run_command("harden empty -o hard") == refusal(1, "the image is empty")
    expect read_file_bytes("hard") == "old".bytes
  })
}

test "whatever fails, the hardened image is whole or absent" with scenarios {
  with_tool(() => {
    assemble_heater()
    check_all_or_nothing("harden heater -o hard", reads: ["list hard"])
  })
}

test "the report says so when nothing can go unnoticed" with scenarios {
  with_tool(() => {
    write_file("idle", [0x20, 0, 0, 0])
    expect run_command("harden idle -o hard").stdout.contains("unnoticed:\n  none\n")
  })
}
