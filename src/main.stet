// The command itself. This is the only module that reads or writes anything.
import cli
import io
import system
import ./building { Building }
import ./layout
import ./notice
import ./ordering
import ./records
import ./risers
import ./shutoff
import ./svg

// Draws a building's water pipes, and says which valves shut off each apartment.
data Options {
  records: cli.File,  // the building's floors, parts and pipes
  folder: cli.File,   // where the pictures are saved
}

Options is cli.Cli { records as "RECORDS", folder as "FOLDER" }

type Failure = bad_input(Text) | lost_output(Text)

fn read_building(path: Path) -> Building {
  text = io.read_text(path) catch e { fail Failure.bad_input("{e}") }
  records.parse(text) catch mistake { fail Failure.bad_input(mistake.message()) }
}

fn print(text: Str) {
  io.write_stdout(text) catch e { fail Failure.lost_output("{e}") }
}

fn save(folder: Path, name: Str, picture: Str) {
  // A picture can be made again, so it isn't worth waiting for the disk.
  io.save("{folder}/{name}", picture, durable: false) catch e { fail Failure.lost_output("{e}") }
}

fn run(options: Options) -> u8 {
  building = read_building(options.records.path())
  pipework = ordering.arrange(risers.identify(building))
  plan = layout.draw_up(building, pipework)

  folder = options.folder.path()
  io.make_folders(folder) catch e { fail Failure.lost_output("{e}") }
  save(folder, "building.svg", svg.building_picture(building, plan))
  print("{building.name}\n{pipework.summary(building)}")

  var without_shutoff = List<Str>()
  for apartment in building.ids_of(:apartment) {
    outcome = shutoff.plan(building, apartment)
    print("\n{notice.write(building, apartment, outcome).text()}")
    if outcome is not :shutoff(_) { without_shutoff.push(building.parts[apartment].name) }
  }

  if without_shutoff.is_empty() { return 0 }
  report_error(1, "there's no shutoff for {without_shutoff.join(", ")}")
}

fn report_error(exit_code: u8, message: Str) -> u8 {
  io.report(exit_code, "risers: {system.unquoted_line(message)}")
}

fn main() -> u8 {
  options = cli.read<Options>("risers") catch e { return cli.report(e) }
  run(options) catch failure {
    match failure {
      :bad_input(message) => report_error(2, message)
      :lost_output(message) => report_error(3, message)
    }
  }
}
