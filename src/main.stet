// The command itself. This is the only module that reads or writes anything.
import cli
import io
import system
import ./building { Building }
import ./records

// Checks the records of a building's water pipes.
data Options {
  records: cli.File,  // the building's floors, parts and pipes
}

Options is cli.Cli { records as "RECORDS" }

type Failure = bad_input(Text) | lost_output(Text)

fn read_building(path: Path) -> Building {
  text = io.read_text(path) catch e { fail Failure.bad_input("{e}") }
  records.parse(text) catch mistake { fail Failure.bad_input(mistake.message()) }
}

fn run(options: Options) -> u8 {
  building = read_building(options.records.path())
  apartments = building.ids_of(:apartment).size.with_noun("apartment", "apartments")
  io.write_stdout("{building.name}: {apartments}\n") catch e { fail Failure.lost_output("{e}") }
  0
}

fn report_error(exit_code: u8, message: Str) -> u8 {
  io.report(exit_code, "risers: {system.unquoted_line(message)}")
}

fn main() -> u8 {
  options = cli.read<Options>("risers") catch e { return cli.report(e) }
  run(options) catch failure {
    match failure {
      :bad_input(message) => report_error(2, message)
      :lost_output(message) => report_error(3, message)
    }
  }
}
