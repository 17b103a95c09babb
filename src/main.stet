// The command itself. This is the only module that reads or writes anything.
import cli
import io
import system
import unicode
import ./building { Building }
import ./filenames
import ./highlight
import ./layout
import ./notice
import ./ordering
import ./records
import ./risers
import ./shutoff
import ./svg

// Draws a building's water pipes, and says which valves shut off each apartment.
data Options {
  records: cli.File,  // the building's floors, parts and pipes
  folder: cli.File,   // where the pictures are saved
}

Options is cli.Cli { records as "RECORDS", folder as "FOLDER" }

type Failure = bad_input(Text) | lost_output(Text)

fn read_building(path: Path) -> Building {
  text = io.read_text(path) catch e { fail Failure.bad_input("{e}") }
  records.parse(text) catch mistake { fail Failure.bad_input(mistake.message()) }
}

fn save(source: Path, folder: Path, name: Str, picture: Str) {
  claim before io.save(target, _, _) { io.is_same_file(source, target) returned false }

  path: Path = "{folder}/{name}"
  if io.is_same_file(source, path) {
    fail Failure.lost_output("{name} wasn't saved: it would replace the records")
  }

  // A picture can be made again, so it isn't worth waiting for the disk.
  io.save(path, picture, durable: false)
}

// A picture that this run didn't replace may show the wrong valves. It's only pointed out, since
// the folder is the user's.
fn warn_of_leftovers(building: Building, folder: Path) {
  saved = building.ids_of(:apartment).map(id => filenames.for_shutoff(building.parts[id].name))
  for name in io.list_names(folder) {
    if not name.starts_with("shutoff-") or not name.ends_with(".svg") or saved.has(name) {
      continue
    }

    // Where names ignore case, a replaced file may have kept its old spelling.
    twin = saved.first_where(other => unicode.name_key(other) == unicode.name_key(name))
    if twin is some(other) and io.is_same_file("{folder}/{name}", "{folder}/{other}") { continue }
    Log.line("risers: warning: {name} isn't from these records, and may be out of date")
  }
}

data Report { text: Text, without_shutoff: List<Text> = [] }

fn save_pictures(building: Building, source: Path, folder: Path) -> Report {
  claim before io.save(target, _, _) { io.is_same_file(source, target) returned false }

  // An old picture may show the wrong valves, so it only gives up if there's no folder to save in.
  claim if fails { io.make_folders failed _ }

  // No picture replaces another of the same run, and each apartment gets one.
  claim before save(_, _, file, _) { not save(name: file) called }
  claim if succeeds {
    every id in building.ids_of(:apartment) {
      save(name: filenames.for_shutoff(building.parts[id].name)) returned _
    }
  }

  pipework = ordering.arrange(risers.identify(building))
  plan = layout.draw_up(building, pipework)
  io.make_folders(folder)
  save(
    source,
    folder,
    filenames.overview,
    svg.picture(building, plan, highlight.everyday(building), none),
  )

  var report = Report { text: "{building.name}\n{pipework.summary(building)}" }
  apartments = building.ids_of(:apartment)
  for at, apartment in apartments {
    invariant every id in apartments[..at] {
      save(name: filenames.for_shutoff(building.parts[id].name)) returned _
    }

    invariant every id in apartments[at..] {
      not save(name: filenames.for_shutoff(building.parts[id].name)) called
    }

    name = building.parts[apartment].name
    outcome = shutoff.plan(building, apartment)
    words = notice.write(building, apartment, outcome)
    marks = highlight.for_outcome(building, apartment, outcome)
    save(source, folder, filenames.for_shutoff(name), svg.picture(building, plan, marks, words))
    report.text.add("\n{words.text()}")
    if outcome is not :shutoff(_) { report.without_shutoff.push(name) }
  }

  warn_of_leftovers(building, folder)
  report
}

fn run(options: Options) -> u8 {
  // The records may be the only copy. So nothing is saved over a file that was read, under any of
  // its names, and nothing is changed in any other way.
  claim before io.save(target, _, _) {
    every io.read_text(source, _) returned _ { io.is_same_file(source, target) returned false }
  }

  claim never uses files except [files.read, io.make_folders, io.save]

  // Whatever became of the pictures, the notices go to standard output.
  claim after save_pictures returned report { io.write_stdout(report.text) called }

  source = options.records.path()
  building = read_building(source)

  // Printing comes last, so that a closed pipe can't leave old pictures among the new.
  report = save_pictures(building, source, options.folder.path()) catch io.Error(e) {
    fail Failure.lost_output("{e}")
  }

  io.write_stdout(report.text) catch e { fail Failure.lost_output("{e}") }

  if report.without_shutoff.is_empty() { return 0 }
  report_error(1, "there's no shutoff for {report.without_shutoff.join(", ")}")
}

fn report_error(exit_code: u8, message: Str) -> u8 {
  io.report(exit_code, "risers: {system.unquoted_line(message)}")
}

fn main() -> u8 {
  options = cli.read<Options>("risers") catch e { return cli.report(e) }
  run(options) catch failure {
    match failure {
      :bad_input(message) => report_error(2, message)
      :lost_output(message) => report_error(3, message)
    }
  }
}
