// The command line. Only this module reads or writes files.
import cli
import io
import system
import ./assembler
import ./blocks
import ./harden
import ./isa { Instruction }
import ./machine { HandledFault, Stray }
import ./report

// Hardens a program against jumps that go astray.
type Command =
  | harden(image: cli.File, Harden)       // add signatures and checks to an image
  | assemble(source: cli.File, Assemble)  // turn assembly into an image
  | list(image: cli.File)                 // print an image as assembly
  | run(image: cli.File, Run)             // simulate an image, and print its writes and faults

data Harden {
  out: cli.File,  // where to write the hardened image
  budget: Size?,  // the most bytes to spend on checks. Without it, code memory is the only limit
}

data Assemble {
  out: cli.File,  // where to write the image
}

data Run {
  readings: List<u16>,      // what the next read gives. Repeat this for each read
  steps: Size = 1_000_000,  // stop after this many instructions
  stray: (u16, u16)?,       // jump to TO the first time that the instruction at FROM has run
}

Command is cli.Cli
Harden is cli.Cli { out as "-o --out IMAGE", budget as "-b --budget BYTES" }
Assemble is cli.Cli { out as "-o --out IMAGE" }
Run is cli.Cli { readings as "-r --reading N", stray as "--stray FROM TO" }

type Misuse = output_is_input

fn read_image(path: Path) -> List<Instruction> {
  image = io.read(path, max_bytes: isa.max_image_bytes) catch io.Error { reason: :too_large, .. } {
    fail isa.BadImage.too_large
  }

  isa.decode(image)
}

fn harden_image(image: Path, out: Path, budget: Size) {
  // The one file that's saved decodes to the hardened form of the one that was read, so all that's
  // proved of `harden` is true of it.
  claim before io.save(path, saved, _) {
    path == out and any io.read(from, _) returned contents {
      from == image and any harden.harden(original, allowed) returned hardened {
        isa.spells(contents, original) and allowed == budget and isa.decode(saved) == hardened.code
      }
    }
  }

  // What's printed is the report on that same code.
  claim before io.write_stdout(text) {
    last harden.harden returned hardened and text == report.report(hardened).bytes
  }

  claim harden.harden.calls.size <= 1
  claim if succeeds { io.save returned _ and io.write_stdout returned _ }
  claim never uses files except [files.read, io.is_same_file, io.save]

  if io.is_same_file(image, out) { fail Misuse.output_is_input }
  hardened = harden.harden(read_image(image), budget)
  io.save(out, isa.encode(hardened.code))
  io.write_stdout(report.report(hardened))
}

fn assemble(source: Path, out: Path) {
  if io.is_same_file(source, out) { fail Misuse.output_is_input }
  io.save(out, isa.encode(assembler.assemble(io.read_text(source))))
}

fn simulate_image(image: Path, options: Run) -> u8 {
  code = read_image(image)
  stray = options.stray.map(((from, to)) => Stray { from, to })
  var exit_code: u8 = 0
  io.with_stdout(print => {
    ending = machine.run(
      code,
      options.readings,
      options.steps,
      stray,
      write => print("device {write.device} <- {write.value}\n"),
      handled => {
        HandledFault { fault, address, handler } = handled
        print("{fault.message} at address {address}, handled at {handler}\n")
      },
    )

    if stray is not none and not ending.has_strayed { print("the stray jump never happened\n") }
    print("{ending.stop.message} at address {ending.address}\n")
    if ending.stop.is_fault() { exit_code = 3 }
  })

  exit_code
}

fn perform(command: Command) -> u8 {
  match command {
    :harden(image, options) =>
      harden_image(image.path(), options.out.path(), options.budget else isa.max_image_bytes)
    :assemble(source, options) => assemble(source.path(), options.out.path())
    :list(image) => io.write_stdout(isa.listing(read_image(image.path())))
    :run(image, options) => return simulate_image(image.path(), options)
  }

  0
}

fn complain(exit_code: u8, message: Str) -> u8 {
  io.report(exit_code, "astray: {system.unquoted_line(message)}")
}

fn main() -> u8 {
  command = cli.read<Command>("astray", reject_repeats: true) catch e { return cli.report(e) }
  perform(command) catch e {
    match e {
      io.Error(problem) => complain(2, "{problem}")
      Misuse(:output_is_input) => complain(2, "the output would replace the input")
      assembler.Mistake(mistake) => complain(1, "{mistake}")
      blocks.BadRoute(problem) => complain(1, "{problem}")
      harden.Refusal(refusal) => complain(1, "{refusal}")
      isa.BadImage(problem) => complain(1, "{problem}")
    }
  }
}
