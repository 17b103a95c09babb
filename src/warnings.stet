// Words the warnings, which point out what could mislead someone although the run goes on.
import ./building { Building, joins }
import ./filenames { FileNames }
import ./jobs { Job }
import ./notice

// None of these depends on which jobs are run.
pub fn about_records(building: Building, files: FileNames) -> List<Text> {
  messages = missing_pipe_messages(building) + clash_messages(jobs.all(building), files)
  messages.map(message => "warning: {message}")
}

// `leftovers` are the pictures in the folder that a full run didn't replace.
pub fn about_leftovers(building: Building, files: FileNames, leftovers: [Text]) -> List<Text> {
  for_feeds = jobs.for_feeds(building).map(job => files[job.name])
  leftovers.map(name => {
    // Anyone may have named the file, and a LogLine quotes a name that isn't one plain word.
    origin: LogLine = if for_feeds.has(name) { "this run" } else { "these records" }
    line: LogLine = "warning: {name} isn't from {origin}, and may be out of date"
    "{line}"
  })
}

fn missing_pipe_messages(building: Building) -> List<Text> {
  places = loose_ends(building).map(id => notice.located(building, id))
  places.map(place => "a pipe may be missing at {place}, which has only one")
}

fn clash_messages(all_jobs: [Job], files: FileNames) -> List<Text> {
  filenames.clashes(all_jobs).map(clash => {
    owners = clash.map(job => "{job.title()} has {files[job.name]}")
    "file names clash, so check old links: {owners.join(", ")}"
  })
}

// The valves and junctions that have one pipe, in the order of the records.
fn loose_ends(building: Building) -> List<Size> {
  claim never panics
  claim every id in result { id < building.parts.size }
  claim every id in 0..building.parts.size { result.has(id) == is_loose_end(building, id) }
  claim every late in 0..result.size {
    every early in 0..late { result[early] < result[late] }
  }

  var ids = List<Size>()
  for id, part in building.parts {
    if part.kind is not :supply | :apartment and has_one_pipe(building, id) { ids.push(id) }
  }

  ids
}

fn has_one_pipe(building: Building, id: Size) -> Bool {
  require id < building.parts.size
  claim result == any other in 0..building.parts.size { is_piped_only_to(building, id, other) }

  first = building.neighbors[id].first() else return false
  is_only = building.neighbors[id].all(other => other == first)
  prove is_only == is_piped_only_to(building, id, first)
  is_only
}

spec fn is_loose_end(building: Building, id: Int) -> Bool {
  building.parts[id].kind is :valve | :stuck_valve | :junction
    and any other in 0..building.parts.size { is_piped_only_to(building, id, other) }
}

// A pipe that's listed twice is one pipe, so this goes by the parts that the pipes lead to.
spec fn is_piped_only_to(building: Building, id: Int, only: Int) -> Bool {
  every other in 0..building.parts.size { joins(building.pipes, id, other) == (other == only) }
}
