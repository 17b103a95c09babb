// The command itself. This is the only module that reads or writes anything.
import cli
import io
import unicode
import ./building { Building }
import ./drawing/layout { Layout }
import ./filenames { FileNames }
import ./jobs { Job }
import ./messages
import ./records
import ./sheets { Sheet }
import ./warnings

// Draws a building's water pipes, and says which valves shut off each apartment.
data Options {
  records: cli.File,  // the building's floors, parts and pipes
  folder: cli.File,   // where the pictures are saved
  only: Text?,        // just the notice and picture for this apartment or feed
}

Options is cli.Cli {
  records as "RECORDS", folder as "FOLDER", only as "--only NAME"
}

// What ends a run before any picture is saved.
data Failure { exit_code: u8, message: Text }

fn read_building(path: Path) -> Building {
  text = io.read_text(path) catch e { fail Failure { exit_code: 2, message: "{e}" } }
  records.parse(text) catch mistake { fail Failure { exit_code: 2, message: mistake.message() } }
}

fn find_job(building: Building, name: Str) -> Job {
  jobs.named(building, name)
    else fail Failure { exit_code: 2, message: "there's no apartment or feed called {name}" }
}

fn path_in(folder: Path, name: Str) -> Path { "{folder}/{name}" }

data NotSaved { name: Text, why: Text }

fn NotSaved.message(self) -> Text { "{@name} wasn't saved: {@why}" }

fn save(source: Path, folder: Path, name: Str, picture: Str) {
  claim before io.save(target, _, _) { io.is_same_file(source, target) returned false }
  claim before io.save(target, _, _) { identical(target, path_in(folder, name)) }
  claim if succeeds { io.save(path_in(folder, name), picture.bytes) returned _ }

  path = path_in(folder, name)
  {
    if io.is_same_file(source, path) { fail NotSaved { name, why: "it would replace the records" } }

    // A picture can be made again, so it isn't worth waiting for the disk.
    io.save(path, picture, durable: false)
  } catch io.Error(e) {
    fail NotSaved { name, why: "{e.reason}" }
  }
}

// A picture that this run didn't replace may show the wrong valves. It's only pointed out, since
// the folder is the user's.
fn find_leftovers(building: Building, files: FileNames, folder: Path) -> List<Text> {
  saved = building.apartments.map(apartment => files[apartment.name])
  var leftovers = List<Text>()
  for name in io.list_names(folder) {
    if not name.starts_with("shutoff-") or not name.ends_with(".svg") or saved.has(name) {
      continue
    }

    // Where names ignore case, a replaced file may have kept its old spelling. If there's no
    // telling, as with a link that leaves the folder, it gets the warning.
    twin = saved.first_where(other => unicode.name_key(other) == unicode.name_key(name))
    if twin is some(other) {
      is_replaced = io.is_same_file(path_in(folder, name), path_in(folder, other)) catch _ { false }
      if is_replaced { continue }
    }

    leftovers.push(name)
  }

  leftovers
}

// What's left to say once the pictures are saved.
data Report { text: Text = "", without_shutoff: List<Text> = [], errors: List<Text> = [] }

// Saves the sheet's picture. Its text is kept even if that fails.
fn Report.add(edit self, sheet: Sheet, source: Path, folder: Path, file: Str) {
  save(source, folder, file, sheet.picture) catch e { @errors.push(e.message()) }
  if not @text.is_empty() { @text.add("\n") }
  @text.add(sheet.text)
  if sheet.without_shutoff is some(title) { @without_shutoff.push(title) }
}

fn Report.exit_code(self) -> u8 {
  if not @errors.is_empty() { return 3 }
  if @without_shutoff.is_empty() { 0 } else { 1 }
}

fn save_pictures(
  building: Building,
  only: Job?,
  files: FileNames,
  source: Path,
  folder: Path,
) -> Report {
  proved require are_files_of(files, building)

  claim before io.save(target, _, _) { io.is_same_file(source, target) returned false }

  // Whatever a job is called, its picture goes straight in the folder.
  claim before save(_, place, file, _) { identical(place, folder) and filenames.is_safe(file) }

  // An old picture may show the wrong valves, so it only gives up if there's no folder to save in.
  claim if fails { io.make_folders failed _ }

  // No picture replaces another of the same run. Each that's asked for is tried, and is saved
  // unless an error is reported.
  claim before save(_, _, file, _) { not save(name: file) called }
  claim if succeeds and only is none {
    every apartment in building.apartments { is_saved_or_reported(files[apartment.name], result) }
  }

  claim if succeeds and only is some(job) { is_saved_or_reported(files[job.name], result) }

  // For one job, no other picture is touched.
  claim before save(_, _, file, _) {
    if only is some(job) { file == files[job.name] }
  }

  plan = Layout(building)
  io.make_folders(folder)

  job = only else return save_all(building, plan, files, source, folder)
  var report = Report {}
  report.add(sheets.for_job(building, plan, job), source, folder, files[job.name])
  report
}

fn save_all(
  building: Building,
  plan: Layout,
  files: FileNames,
  source: Path,
  folder: Path,
) -> Report {
  proved require are_files_of(files, building)

  var report = Report {}
  report.add(sheets.overview(building, plan), source, folder, filenames.overview)

  wanted = jobs.for_apartments(building)
  for at, job in wanted {
    invariant every done in wanted[..at] { is_saved_or_reported(files[done.name], report) }
    invariant every later in wanted[at..] { not save(name: files[later.name]) called }

    report.add(sheets.for_job(building, plan, job), source, folder, files[job.name])
  }

  leftovers = find_leftovers(building, files, folder) catch e {
    report.errors.push("{e}")
    return report
  }

  tell(warnings.about_leftovers(building, files, leftovers))
  report
}

// Every job is named, whichever are asked for, so that one run's picture can't replace another
// job's.
spec fn are_files_of(files: FileNames, building: Building) -> Bool {
  jobs.all(building) returns _
    and filenames.for_shutoffs(jobs.all(building)) returns _
    and identical(files, filenames.for_shutoffs(jobs.all(building)))
}

spec fn is_saved_or_reported(file: Str, report: Report) -> Bool {
  save(name: file) called and (save(name: file) returned _ or not report.errors.is_empty())
}

fn run(options: Options) -> u8 {
  // The records may be the only copy. So nothing is saved over a file that was read, under any of
  // its names, and nothing is changed in any other way.
  claim before io.save(target, _, _) {
    every io.read_text(source, _) returned _ { io.is_same_file(source, target) returned false }
  }

  claim never uses files except [files.read, io.make_folders, io.save]

  // Every run that gets as far as the pictures has given the whole building's warnings.
  claim before save_pictures(accepted, _, names, _, _) {
    Stderr.write(messages.as_lines(warnings.about_records(accepted, names)).bytes) called
  }

  // Whatever became of the pictures, the notices go to standard output.
  claim after save_pictures returned report { io.write_stdout(report.text) called }

  // The exit code never hides a picture that wasn't saved.
  claim if succeeds {
    every save_pictures returned report { report.errors.is_empty() or result == 3 }
  }

  source = options.records.path()
  building = read_building(source)
  only = options.only.map(name => find_job(building, name))
  files = filenames.for_shutoffs(jobs.all(building))
  tell(warnings.about_records(building, files))

  // Printing comes last, so that a closed pipe can't leave old pictures among the new.
  var report = save_pictures(building, only, files, source, options.folder.path()) catch e {
    fail Failure { exit_code: 3, message: "{e}" }
  }

  io.write_stdout(report.text) catch e { report.errors.push("{e}") }

  tell(report.errors.map(message => messages.error(message)))
  if not report.without_shutoff.is_empty() {
    tell(["there's no shutoff for {report.without_shutoff.join(", ")}"])
  }

  report.exit_code()
}

// Every warning and error leaves by this one way.
fn tell(lines: [Text]) { _ = Stderr.write(messages.as_lines(lines)) }

fn main() -> u8 {
  options = cli.read<Options>("risers", reject_repeats: true) catch e { return cli.report(e) }
  run(options) catch failure {
    tell([messages.error(failure.message)])
    failure.exit_code
  }
}
