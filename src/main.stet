// The command itself. This is the only module that reads or writes anything.
import cli
import io
import system
import unicode
import ./building { Building }
import ./highlight
import ./layout
import ./notice
import ./ordering
import ./records
import ./risers
import ./shutoff
import ./svg

// Draws a building's water pipes, and says which valves shut off each apartment.
data Options {
  records: cli.File,  // the building's floors, parts and pipes
  folder: cli.File,   // where the pictures are saved
}

Options is cli.Cli { records as "RECORDS", folder as "FOLDER" }

type Failure = bad_input(Text) | lost_output(Text)

fn read_building(path: Path) -> Building {
  text = io.read_text(path) catch e { fail Failure.bad_input("{e}") }
  records.parse(text) catch mistake { fail Failure.bad_input(mistake.message()) }
}

fn print(text: Str) {
  io.write_stdout(text) catch e { fail Failure.lost_output("{e}") }
}

fn save(folder: Path, name: Str, picture: Str) {
  // A picture can be made again, so it isn't worth waiting for the disk.
  io.save("{folder}/{name}", picture, durable: false) catch e { fail Failure.lost_output("{e}") }
}

// Whatever a file system might not take is written as in a URL, so 2/1 is shutoff-2%2F1.svg.
fn shutoff_file(apartment: Str) -> Text {
  var name = "shutoff-"
  for c in apartment.chars {
    if unicode.is_letter(c) { name.push_char(c) } else { name.add("{c}".percent_encode()) }
  }

  name + ".svg"
}

fn run(options: Options) -> u8 {
  building = read_building(options.records.path())
  pipework = ordering.arrange(risers.identify(building))
  plan = layout.draw_up(building, pipework)

  folder = options.folder.path()
  io.make_folders(folder) catch e { fail Failure.lost_output("{e}") }
  save(folder, "building.svg", svg.picture(building, plan, highlight.everyday(building), none))
  print("{building.name}\n{pipework.summary(building)}")

  var without_shutoff = List<Str>()
  for apartment in building.ids_of(:apartment) {
    name = building.parts[apartment].name
    outcome = shutoff.plan(building, apartment)
    words = notice.write(building, apartment, outcome)
    marks = highlight.for_outcome(building, apartment, outcome)
    save(folder, shutoff_file(name), svg.picture(building, plan, marks, words))
    print("\n{words.text()}")
    if outcome is not :shutoff(_) { without_shutoff.push(name) }
  }

  if without_shutoff.is_empty() { return 0 }
  report_error(1, "there's no shutoff for {without_shutoff.join(", ")}")
}

fn report_error(exit_code: u8, message: Str) -> u8 {
  io.report(exit_code, "risers: {system.unquoted_line(message)}")
}

fn main() -> u8 {
  options = cli.read<Options>("risers") catch e { return cli.report(e) }
  run(options) catch failure {
    match failure {
      :bad_input(message) => report_error(2, message)
      :lost_output(message) => report_error(3, message)
    }
  }
}
