// Names the saved pictures. If two had the same name, one apartment's valves would replace
// another's.
import codec
import unicode
import ./jobs { Job }

pub const overview = "building.svg"

// The name of each job's file, by the job's own name.
pub type FileNames = Map<Text, Text>

// Where plain names clash, as for 2/1 and 2-1, one job at most keeps its own, and the others get an
// ending.
pub fn for_shutoffs(jobs: [Job]) -> FileNames {
  claim every job in jobs { result.has(job.name) and result[job.name] != overview }
  claim every _, file in result { is_safe(file) }

  // No two share a file, even on a disk that ignores case.
  claim are_distinct(result)

  // Only a clash costs a job its plain name.
  claim every job in jobs {
    result[job.name] == file_name(plain(job.name)) or any other in jobs { clash(job, other) }
  }

  rivals = by_plain_name(jobs)
  var files = Map<Text, Text>(), taken = Set<Text>()
  for at, job in jobs {
    invariant are_distinct(files)
    invariant every _, file in files { is_safe(file) and file != overview }
    invariant every name, file in files {
      if rivals.has(unicode.name_key(file)) {
        file == file_name(plain(name))
          and any owner in jobs { owner.name == name and not is_outranked(owner, jobs) }
      } else {
        taken.has(unicode.name_key(file))
      }
    }

    invariant every done in jobs[..at] {
      files.has(done.name)
        and (files[done.name] == file_name(plain(done.name))
          or any other in jobs { clash(done, other) })
    }

    var stem = plain(job.name)
    needs_ending = rivals[disk_key(stem)].any(rival => gives_way(job, rival))
    prove needs_ending == is_outranked(job, jobs)
    if needs_ending {
      stem += ending(job.name)
      while rivals.has(disk_key(stem)) or taken.has(disk_key(stem)) {
        invariant is_safe(stem)

        stem += "~"
      }

      taken.add(disk_key(stem))
    }

    files[job.name] = file_name(stem)
  }

  files
}

// The jobs in each clash. They keep their order, and the clashes go by their first jobs.
pub fn clashes(jobs: [Job]) -> List<List<Job>> {
  claim every one in jobs {
    every other in jobs {
      if clash(one, other) {
        any group in result { group.has(one) and group.has(other) }
      }
    }
  }

  claim every group in result {
    group.size > 1
      and group == jobs.filter(job => disk_key(plain(job.name)) == disk_key(plain(group[0].name)))
  }

  // Nobody's picture leaves its plain name without a word.
  claim every job in jobs {
    if for_shutoffs(jobs) returns files and file_name(plain(job.name)) returns usual {
      files[job.name] == usual or any group in result { group.has(job) }
    }
  }

  by_plain_name(jobs).values().filter(group => group.size > 1)
}

fn by_plain_name(jobs: [Job]) -> Map<Text, List<Job>> {
  jobs.group_by(job => disk_key(plain(job.name)))
}

spec fn clash(one: Job, other: Job) -> Bool {
  one.name != other.name and disk_key(plain(one.name)) == disk_key(plain(other.name))
}

spec fn is_outranked(job: Job, jobs: [Job]) -> Bool {
  any rival in jobs { clash(job, rival) and gives_way(job, rival) }
}

pub spec fn are_distinct(files: Map<Text, Text>) -> Bool {
  every name, file in files {
    every other, other_file in files {
      if name != other { unicode.name_key(file) != unicode.name_key(other_file) }
    }
  }
}

// Whether it has nothing that could lead a path or a link elsewhere, such as / \ : % # or ?.
pub spec fn is_safe(name: [u8]) -> Bool {
  every byte in name {
    byte >= 128 or byte is 'a'..='z' | 'A'..='Z' | '0'..='9' | '-' | '.' | '_' | '~'
  }
}

fn file_name(stem: Str) -> Text { "shutoff-{stem}.svg" }

// Many disks ignore case, and how an accent was typed.
fn disk_key(stem: Str) -> Text { unicode.name_key(file_name(stem)) }

// The name with a hyphen for each character that a file's name doesn't keep.
fn plain(name: Str) -> Text {
  claim is_safe(result)

  var stem = "", is_on_letter = false
  for c in name.chars {
    if not is_mark(c) and not is_joiner(c) { is_on_letter = unicode.is_letter(c) }
    is_kept = unicode.is_letter(c)
      or (is_mark(c) and is_on_letter)
      or is_number(c)
      or c is '-' | '.' | '_' | '~'
    stem.push_char(if is_kept { c } else { '-' })
  }

  stem
}

fn is_mark(c: Char) -> Bool {
  unicode.category(c) is :nonspacing_mark | :spacing_mark | :enclosing_mark
}

// Some scripts put one of these between a letter and its mark.
fn is_joiner(c: Char) -> Bool { c is '\u{200c}' | '\u{200d}' }

fn is_number(c: Char) -> Bool {
  unicode.category(c) is :decimal_number | :letter_number | :other_number
}

// Work orders link to the pictures. So neither this nor the ending goes by the order of the
// records, or moving a line would swap two apartments' files.
fn gives_way(job: Job, rival: Job) -> Bool {
  rival.name != job.name and precedence(rival) >= precedence(job)
}

fn precedence(job: Job) -> Int {
  if plain(job.name) == job.name { 2 } else if job.scope == :apartment { 1 } else { 0 }
}

// Says in hex what the hyphens of the plain name stand for, as in ~2f for 2/1.
fn ending(name: Str) -> Text {
  claim is_safe(result)

  chars = name.char_list()
  var codes = "~"
  for at, c in plain(name).char_list() {
    if c == '-' { codes += codec.hex("{chars[at]}") }
  }

  codes
}
