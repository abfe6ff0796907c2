// The command line. This is the only module that reads or writes anything.
import cli
import io
import system
import ./district
import ./passes
import ./plan { RackSize }
import ./residents
import ./rounds
import ./trial

// Turns carriers' walks into a plan for sorting their mail in a small rack.
data Options {
  walks: cli.File,   // the lanes, and each carrier's directions
  slots: RackSize?,  // plan for a rack with N slots, whatever the walks file says
  bag: cli.File?,    // try the plan on these letters, each a line of ADDRESS or NAME | ADDRESS
  only: Part?,       // print just this part
  short: Bool,       // shorten the lookup sheets, with one line for a lane that goes to one slot
}

type Part = rounds | passes | residents | trial

Options is cli.Cli { walks as "WALKS", only as "--only" }

type Failure = bad_walks(Text) | read_failed(Text) | write_failed(Text)

fn read_file(file: cli.File) -> Text {
  io.read_text(file.path()) catch e { fail Failure.read_failed("{e}") }
}

fn run(options: Options) {
  source = read_file(options.walks)
  compiled = district.compile(source) catch mistake {
    fail Failure.bad_walks("{options.walks.text()}:{mistake.line}: {mistake.message}")
  }

  rack = options.slots
    else compiled.rack
    else fail Failure.bad_walks(
      "{options.walks.text()}: add a line such as \"rack 6\", or use --slots"
    )

  plan = compiled.plan_for(rack)
  bag = if options.bag is some(file) {
    trial.read_bag(read_file(file))
  } else {
    trial.sample_bag(compiled)
  }

  wanted = Part.all.filter(part => if options.only is some(only) {
    part == only
  } else {
    part is not :residents or not compiled.census.residents.is_empty()
  })

  parts = wanted.map(part => match part {
    :rounds => rounds.printout(compiled)
    :passes => passes.printout(compiled, plan, options.short)
    :residents => residents.printout(compiled)
    :trial => trial.printout(compiled, plan, bag)
  })

  io.with_stdout(print => print(parts.join("\n"))) catch e {
    fail Failure.write_failed("the output is incomplete: {e.text()}")
  }
}

fn main() -> u8 {
  options = cli.read<Options>("pigeonhole") catch e { return cli.report(e) }
  run(options) catch failure {
    return match failure {
      :bad_walks(message) => report_error(1, message)
      :read_failed(message) => report_error(2, message)
      :write_failed(message) => report_error(3, message)
    }
  }

  0
}

fn report_error(exit_code: u8, message: Str) -> u8 {
  io.report(exit_code, "pigeonhole: {system.unquoted_line(message)}")
}
