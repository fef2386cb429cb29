// The command line. Only this module reads or writes files.
import cli
import io
import system
import ./isa { Instruction }

// Hardens a program against jumps that go astray.
type Command =
  | list(image: cli.File)  // print an image as assembly

Command is cli.Cli

fn read_image(path: Path) -> List<Instruction> {
  image = io.read(path, max_bytes: isa.max_image_bytes) catch io.Error { reason: :too_large, .. } {
    fail isa.BadImage.too_large
  }

  isa.decode(image)
}

fn perform(command: Command) -> u8 {
  match command {
    :list(image) => io.write_stdout(isa.listing(read_image(image.path())))
  }

  0
}

fn complain(exit_code: u8, message: Str) -> u8 {
  io.report(exit_code, "astray: {system.unquoted_line(message)}")
}

fn main() -> u8 {
  command = cli.read<Command>("astray") catch e { return cli.report(e) }
  perform(command) catch e {
    match e {
      io.Error(problem) => complain(2, "{problem}")
      isa.BadImage(problem) => complain(1, "{problem}")
    }
  }
}
