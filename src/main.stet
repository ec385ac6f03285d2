// joint-tree ASSEMBLY --out URDF
//
// Saves the robot description, and prints the report. Only this module touches the outside world.
import cli
import io
import system
import ./assembly { Assembly }
import ./assembly_file
import ./conversion
import ./report
import ./urdf
import ./urdf_rules

// Whatever is saved is the URDF of an assembly that was read, and keeps the rules.
claim before io.save(_, saved, _) {
  any assembly_file.read(_) returned design {
    urdf_rules.keeps_the_spec(urdf_rules.read(saved), design)
  }
}

claim never uses files except [files.read, io.save]

// Turns a mechanical assembly into a tree of links and joints, and prints a report on it.
data Options {
  assembly: cli.File,  // the parts and connections, in JSON
  out: cli.File,       // where to save the robot description, in URDF
}

Options is cli.Cli { assembly as "ASSEMBLY", out as "-o --out URDF" }

// The ways that a run can fail. Those with text hold the message for the user.
type Failure = not_a_tree | bad_input(Text) | write_failed(Text)

fn read_source(options: Options) -> List<u8> {
  {
    if io.is_same_file(options.assembly.path(), options.out.path()) {
      fail Failure.bad_input("--out would overwrite the assembly")
    }

    io.read(options.assembly.path())
  } catch io.Error(e) {
    fail Failure.bad_input("{e}")
  }
}

fn print_report(text: Str) {
  io.write_stdout(text) catch e { fail Failure.write_failed("the report is incomplete: {e}") }
}

// Whether this is the assembly in the file that the command line names.
spec fn was_read(options: Options, design: Assembly) -> Bool {
  any io.read(path, _) returned contents {
    path == options.assembly.path() and any assembly_file.read(source) returned found {
      source == contents and identical(found, design)
    }
  }
}

fn run(options: Options) {
  // The URDF that's saved and the report that's printed are of one conversion of the file.
  claim if succeeds {
    any conversion.convert(design) returned converted {
      was_read(options, design)
        and (any io.save(path, saved, _) returned _ {
          path == options.out.path()
            and urdf_rules.describes(urdf_rules.read(saved), design, converted.built)
        })
        and any report.of_conversion(reported, outcome) returned text {
          identical(reported, design)
            and identical(outcome, converted)
            and io.printed() == text.bytes
        }
    }
  }

  claim if fails Failure.not_a_tree {
    any report.of_refusal(design, _) returned text {
      was_read(options, design) and io.printed() == text.bytes
    }
  }

  claim conversion.convert never failed or fails Failure.not_a_tree or io.write_stdout failed _

  source = read_source(options)
  design = assembly_file.read(source) catch e { fail Failure.bad_input(e.message) }
  converted = conversion.convert(design) catch refusal {
    print_report(report.of_refusal(design, refusal))
    fail Failure.not_a_tree
  }

  io.save(options.out.path(), urdf.write(design, converted.built)) catch e {
    fail Failure.write_failed("{e}")
  }

  print_report(report.of_conversion(design, converted))
}

// Prints the message on standard error, with any control characters escaped, and returns the code.
fn report_error(exit_code: u8, message: Str) -> u8 {
  io.report(exit_code, "joint-tree: {system.unquoted_line(message)}")
}

fn main() -> u8 {
  claim if result is 1 | 2 { io.save never called }
  claim (result == 1) == run failed :not_a_tree
  claim if run called { (result == 0) == run returned _ }

  options = cli.read<Options>("joint-tree") catch e { return cli.report(e) }
  run(options) catch failure {
    return match failure {
      :not_a_tree => report_error(1, "no robot description was saved, and the report says why")
      :bad_input(message) => report_error(2, message)
      :write_failed(message) => report_error(3, message)
    }
  }

  0
}
