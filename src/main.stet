// The command line. Only this module reads or writes files.
import cli
import io
import system
import ./assembler
import ./isa { Instruction }

// Hardens a program against jumps that go astray.
type Command =
  | assemble(source: cli.File, Assemble)  // turn assembly into an image
  | list(image: cli.File)                 // print an image as assembly

data Assemble {
  out: cli.File,  // where to write the image
}

Command is cli.Cli
Assemble is cli.Cli { out as "-o --out IMAGE" }

type Misuse = output_is_input

fn read_image(path: Path) -> List<Instruction> {
  image = io.read(path, max_bytes: isa.max_image_bytes) catch io.Error { reason: :too_large, .. } {
    fail isa.BadImage.too_large
  }

  isa.decode(image)
}

fn assemble(source: Path, out: Path) {
  if io.is_same_file(source, out) { fail Misuse.output_is_input }
  io.save(out, isa.encode(assembler.assemble(io.read_text(source))))
}

fn perform(command: Command) -> u8 {
  match command {
    :assemble(source, options) => assemble(source.path(), options.out.path())
    :list(image) => io.write_stdout(isa.listing(read_image(image.path())))
  }

  0
}

fn complain(exit_code: u8, message: Str) -> u8 {
  io.report(exit_code, "astray: {system.unquoted_line(message)}")
}

fn main() -> u8 {
  command = cli.read<Command>("astray") catch e { return cli.report(e) }
  perform(command) catch e {
    match e {
      io.Error(problem) => complain(2, "{problem}")
      Misuse(:output_is_input) => complain(2, "the output would replace the input")
      assembler.Mistake(mistake) => complain(1, "{mistake}")
      isa.BadImage(problem) => complain(1, "{problem}")
    }
  }
}
