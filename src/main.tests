// These tests run the real main on a simulated machine, and cover its options, files and refusals.
// main_run.tests, main_report.tests and readme.tests cover the rest, with the helpers here.
import server/scenarios {
  CommandResult, check_all_or_nothing, read_file_bytes, run_command, write_file,
}
import ./helpers { naming_registers_from }

const heater: Str = embed "../examples/heater.s"

pub fn with_tool(scene: fn()) { scenarios.run(main, autostart: false, scene) }

pub fn refusal(exit_code: u8, message: Str) -> CommandResult {
  CommandResult { exit_code, stderr: "astray: {message}\n" }
}

// Leaves the files "source" and "image".
pub fn assemble_image(source: Str) {
  write_file("source", source)
  expect run_command("assemble source -o image") == CommandResult {}
}

// Leaves "hard" as well, and returns the report.
pub fn harden_source(source: Str, options: Str = "") -> Text {
  assemble_image(source)
  ended = run_command("harden image -o hard {options}")
  expect ended == CommandResult { stdout: ended.stdout }
  ended.stdout
}

test "list prints an image, or says what's wrong with it" with scenarios {
  with_tool(() => {
    write_file("good", [0x01, 0x20, 7, 1, 0x27, 0, 0, 0])
    expect run_command("list good")
      == CommandResult { stdout: "set r2, 263       ; 0\nhalt              ; 1\n" }

    write_file("short", [0x27])
    expect run_command("list short") == refusal(1, "the image ends in the middle of an instruction")
    write_file("long", List.filled(262_148, u8(0)))
    expect run_command("list long")
      == refusal(1, "the image is larger than code memory, which holds 262144 bytes")
    expect run_command("list missing") == refusal(2, "\"missing\": no such file or folder")
  })
}

test "assemble writes an image, but not after a mistake or over its source" with scenarios {
  with_tool(() => {
    write_file("bad.s", "halt\nlaunch")
    expect run_command("assemble bad.s -o out") == refusal(1, "line 2: there's no such operation")
    expect read_file_bytes("out") is none

    write_file("good.s", "halt")
    expect run_command("assemble good.s -o ./good.s")
      == refusal(2, "the output would replace the input")
    expect run_command("assemble good.s -o out") == CommandResult {}
    expect read_file_bytes("out") == [0x27, 0, 0, 0]
  })
}

test "assemble names the line of a misspelled label, and counts comments" with scenarios {
  with_tool(() => {
    write_file("typo.s", "; waits for a command\nwait: read r1, 5\njmp wiat\n")
    expect run_command("assemble typo.s -o typo") == refusal(1, "line 3: there's no such label")
  })
}

test "a refused build leaves the output alone" with scenarios {
  with_tool(() => {
    assemble_image(heater)
    write_file("hard", "old")
    expect run_command("harden image -o hard --budget 7") == refusal(
      1,
      "not enough space: checking the blocks that write to devices takes 8 bytes, and the budget is 7",
    )
    expect run_command("harden image -o image") == refusal(2, "the output would replace the input")
    expect run_command("harden image -o hard --budget=-1").exit_code == 2
    write_file("empty", "")
    expect run_command("harden empty -o hard") == refusal(1, "the image is empty")
    expect read_file_bytes("hard") == "old".bytes
  })
}

test "a program with a handler is refused if only r0 is left for the signature" with scenarios {
  all_but_r0 = naming_registers_from(1)
  with_tool(() => {
    assemble_image("onfault safe\n{all_but_r0}ret\nsafe: write r1, 6\nhalt")
    expect run_command("harden image -o hard") == refusal(
      1,
      "the program uses every register, and the signature needs one: with an onfault, r0 holds the fault's number",
    )
    expect read_file_bytes("hard") is none
  })
}

test "whatever fails, the hardened image is whole or absent" with scenarios {
  with_tool(() => {
    assemble_image(heater)
    check_all_or_nothing("harden image -o hard", reads: ["list hard"])
  })
}

test "an option that's given twice is refused, and nothing is written" with scenarios {
  repeats = [
    ("--stray", "run image -r 0 -r 0 --stray 6 9 --stray 1 3"),
    ("--stray", "run image --stray 6 9 -r 0 --stray 6 9"),
    ("--steps", "run image --steps 5 --steps=9"),
    ("--steps", "run image --steps 1000000 --steps 1000000"),
    ("--budget", "harden image -o one -b 4 --budget 16"),
    ("--budget", "harden image -b16 -o one -b 16"),
    ("--out", "harden image -o one --out two"),
    ("--out", "harden --out=one image --out one"),
    ("--out", "assemble source --out one -o two"),
    ("--out", "assemble source -o one -o one"),
  ]

  with_tool(() => {
    assemble_image(heater)
    for (option, command) in repeats {
      ended = run_command(command)
      expect ended.exit_code == 2 and ended.stdout == ""
      expect ended.stderr.contains("{option} was given twice")
      expect read_file_bytes("one") is none and read_file_bytes("two") is none
    }
  })
}
