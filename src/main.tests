// These tests run the real main on a simulated machine.
import server/scenarios { CommandResult, read_file_bytes, run_command, write_file }

fn with_tool(scene: fn()) { scenarios.run(main, autostart: false, scene) }

fn refusal(exit_code: u8, message: Str) -> CommandResult {
  CommandResult { exit_code, stderr: "astray: {message}\n" }
}

test "list prints an image, or says what's wrong with it" with scenarios {
  with_tool(() => {
    write_file("good", [0x01, 0x20, 7, 1, 0x27, 0, 0, 0])
    expect run_command("list good")
      == CommandResult { stdout: "set r2, 263       ; 0\nhalt              ; 1\n" }

    write_file("short", [0x27])
    expect run_command("list short") == refusal(1, "the image ends in the middle of an instruction")
    write_file("long", List.filled(262_148, u8(0)))
    expect run_command("list long")
      == refusal(1, "the image is larger than code memory, which holds 262144 bytes")
    expect run_command("list missing") == refusal(2, "\"missing\": no such file or folder")
  })
}

test "assemble writes an image, but not after a mistake or over its source" with scenarios {
  with_tool(() => {
    write_file("bad.s", "halt\nlaunch")
    expect run_command("assemble bad.s -o out") == refusal(1, "line 2: there's no such operation")
    expect read_file_bytes("out") is none

    write_file("good.s", "halt")
    expect run_command("assemble good.s -o ./good.s")
      == refusal(2, "the output would replace the input")
    expect run_command("assemble good.s -o out") == CommandResult {}
    expect read_file_bytes("out") == [0x27, 0, 0, 0]
  })
}

test "run prints the writes and the ending, and exits with 3 after a fault" with scenarios {
  with_tool(() => {
    write_file("echo.s", "read r0, 1\nwrite r0, 2\njmp 0")
    expect run_command("assemble echo.s -o echo") == CommandResult {}
    expect run_command("run echo -r 7 -r 8") == CommandResult {
      stdout: "device 2 <- 7\ndevice 2 <- 8\nran out of readings at address 0\n",
    }

    expect run_command("run echo -r 7 --stray 0 9")
      == CommandResult { exit_code: 3, stdout: "left the image at address 9\n" }
    expect run_command("run echo -r 7 --steps 1 --stray 2 9")
      == CommandResult { stdout: "the stray jump never happened\nran out of steps at address 1\n" }
  })
}
