// joint-tree ASSEMBLY
import cli
import io
import system
import ./assembly_file

// Turns a mechanical assembly into a tree of links and joints.
data Options { assembly: cli.File }

Options is cli.Cli { assembly as "ASSEMBLY" }

// Prints the message on standard error, with any control characters escaped, and returns the code.
fn report_error(exit_code: u8, message: Str) -> u8 {
  io.report(exit_code, "joint-tree: {system.unquoted_line(message)}")
}

fn main() -> u8 {
  options = cli.read<Options>("joint-tree") catch e { return cli.report(e) }
  source = io.read(options.assembly.path()) catch e { return report_error(2, "{e}") }
  design = assembly_file.read(source) catch e { return report_error(2, e.message) }
  Console.print("{design.name}: {design.parts.size.with_noun("part", "parts")}")
  0
}
