// joint-tree ASSEMBLY --out URDF [--mjcf FILE] [--cut JOINT]...
//
// Saves the robot descriptions, and prints the report. Only this module touches the outside world.
import cli
import file_details
import io
import system
import ./assembly { Assembly }
import ./assembly_file
import ./conversion
import ./mjcf
import ./report
import ./rules
import ./urdf
import ./urdf_rules

// Whatever is saved is the URDF of an assembly that was read, and keeps the rules. Or else it's
// that assembly's MJCF, and goes where --mjcf says.
claim before io.save(path, saved, _) {
  any assembly_file.read(_) returned design {
    urdf_rules.keeps_the_spec(urdf_rules.read(saved), design)
      or (any cli.read<Options>(_, _, _, _, _) returned options { options.mjcf?.path() == path }
        and any mjcf.write(written, _) returned text {
          identical(written, design) and saved == text.bytes
        })
  }
}

claim never uses files except [files.read, io.save]

// Turns a mechanical assembly into a tree of links and joints, and prints a report on it.
data Options {
  assembly: cli.File,      // the parts and connections, in JSON
  out: cli.File,           // where to save the robot description, in URDF
  mjcf: cli.File?,         // where to save it for MuJoCo too, with its loops closed
  cut: List<cli.AnyText>,  // a hinge or slider to cut ahead of any other
}

Options is cli.Cli {
  assembly as "ASSEMBLY", out as "-o --out URDF", mjcf as "--mjcf FILE", cut as "--cut JOINT"
}

// The ways that a run can fail. Those with text hold the message for the user.
type Failure = not_a_tree | bad_input(Text) | write_failed(Text)

// Whether saving to one would replace the other. Neither has to exist yet, and a save follows even
// a link that leads to nothing.
fn is_same_output(first: Path, second: Path) -> Bool {
  {
    if io.is_same_file(first, second) { return true }
    (a, b) = (file_details.resolve_link(first), file_details.resolve_link(second))
    io.is_within(a, b) and io.is_within(b, a)
  } catch e {
    fail Failure.write_failed("{e}")
  }
}

// Whether saving to the output would replace the input, which has to exist to be read.
fn replaces_input(input: Path, output: Path) -> Bool {
  io.is_same_file(input, output) catch e { fail Failure.bad_input("{e}") }
}

fn refuse_overwrites(options: Options) {
  (source, out) = (options.assembly.path(), options.out.path())
  if options.mjcf is some(file) and is_same_output(file.path(), out) {
    fail Failure.bad_input("--mjcf would overwrite the URDF")
  }

  if replaces_input(source, out) { fail Failure.bad_input("--out would overwrite the assembly") }
  if options.mjcf is some(file) and replaces_input(source, file.path()) {
    fail Failure.bad_input("--mjcf would overwrite the assembly")
  }
}

spec fn is_joint_named(design: Assembly, index: Int, name: cli.AnyText) -> Bool {
  design.connections.get(index) is some(each)
    and each.joint is not none
    and each.name == name.text()
}

// Whether the set has just the hinges and sliders with these names.
spec fn are_named(design: Assembly, names: [cli.AnyText], joints: Set<Size>) -> Bool {
  every index: Size {
    joints.has(index) == any name in names { is_joint_named(design, index, name) }
  }
}

// Returns the positions of the named joints among the connections.
fn find_joints(design: Assembly, names: [cli.AnyText]) -> Set<Size> {
  proved require rules.has_good_names(design)
  claim succeeds == every name in names {
    any index in 0..design.connections.size { is_joint_named(design, index, name) }
  }

  claim if succeeds { are_named(design, names, result) } else { fails Failure.bad_input(_) }

  var found = Set<Size>()
  for each in names {
    name = each.text()
    index = design.connections.find_where(joint => joint.name == name and not joint.is_fixed())
      else fail Failure.bad_input("--cut: no hinge or slider is named {name}")
    found.add(index)
  }

  found
}

fn print_report(text: Str) {
  io.write_stdout(text) catch e { fail Failure.write_failed("the report is incomplete: {e}") }
}

// Whether this is the assembly in the file that the command line names.
spec fn was_read(options: Options, design: Assembly) -> Bool {
  any io.read(path, _) returned contents {
    path == options.assembly.path() and any assembly_file.read(source) returned found {
      source == contents and identical(found, design)
    }
  }
}

fn run(options: Options) {
  // The files that are saved and the report that's printed are of one conversion of the file.
  claim if succeeds {
    any conversion.convert(design, named) returned converted {
      was_read(options, design)
        and find_joints returned _
        and are_named(design, options.cut, named)
        and (any io.save(path, saved, _) returned _ {
          path == options.out.path()
            and urdf_rules.describes(urdf_rules.read(saved), design, converted.built)
        })
        and (options.mjcf is none or any mjcf.write(written, built) returned text {
          identical(written, design)
            and identical(built, converted.built)
            and any io.save(path, saved, _) returned _ {
              options.mjcf?.path() == path and saved == text.bytes
            }
        })
        and any report.of_conversion(reported, outcome, has_mjcf) returned text {
          identical(reported, design)
            and identical(outcome, converted)
            and has_mjcf == (options.mjcf is not none)
            and io.printed() == text.bytes
        }
    }
  }

  claim if fails Failure.not_a_tree {
    any report.of_refusal(design, _) returned text {
      was_read(options, design) and io.printed() == text.bytes
    }
  }

  claim if fails Failure.not_a_tree or fails Failure.bad_input(_) { io.save never called }
  claim conversion.convert never failed or fails Failure.not_a_tree or io.write_stdout failed _

  refuse_overwrites(options)
  source = io.read(options.assembly.path()) catch e { fail Failure.bad_input("{e}") }
  design = assembly_file.read(source) catch e { fail Failure.bad_input(e.message) }
  named = find_joints(design, options.cut)
  converted = conversion.convert(design, named) catch refusal {
    print_report(report.of_refusal(design, refusal))
    fail Failure.not_a_tree
  }

  io.save(options.out.path(), urdf.write(design, converted.built)) catch e {
    fail Failure.write_failed("{e}")
  }

  if options.mjcf is some(file) {
    io.save(file.path(), mjcf.write(design, converted.built)) catch e {
      fail Failure.write_failed("{e}")
    }
  }

  print_report(report.of_conversion(design, converted, has_mjcf: options.mjcf is not none))
}

// Prints the message on standard error, with any control characters escaped, and returns the code.
fn report_error(exit_code: u8, message: Str) -> u8 {
  io.report(exit_code, "joint-tree: {system.unquoted_line(message)}")
}

fn main() -> u8 {
  claim if result is 1 | 2 { io.save never called }
  claim (result == 1) == run failed :not_a_tree
  claim if run called { (result == 0) == run returned _ }

  options = cli.read<Options>("joint-tree") catch e { return cli.report(e) }
  run(options) catch failure {
    return match failure {
      :not_a_tree => report_error(1, "no robot description was saved, and the report says why")
      :bad_input(message) => report_error(2, message)
      :write_failed(message) => report_error(3, message)
    }
  }

  0
}
