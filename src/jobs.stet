// What a notice is for: a whole apartment, or one of its separate feeds.
import unicode
import ./building { Building }
import ./right_to_left

pub type Scope = apartment | feed

// `apartment` is a position in the building's `apartments`, and `feeds` has the parts to shut off.
pub data Job { scope: Scope, name: Text, apartment: Size, feeds: List<Size> }

pub fn Job.title(self) -> Text { right_to_left.isolated(@name) }

pub fn Job.is_in(self, building: Building) -> Bool {
  building.apartments.get(@apartment) is some(whole) and @feeds.all(id => whole.feeds.has(id))
}

// Whether the job has all the feeds of the apartment that it names, or just the feed that it names.
pub spec fn is_as_named(building: Building, job: Job) -> Bool {
  building.apartments.get(job.apartment) is some(whole) and match job.scope {
    :apartment => job.name == whole.name and job.feeds == whole.feeds
    :feed => job.feeds is [id] and whole.feeds.has(id) and job.name == building.parts[id].name
  }
}

pub fn for_apartments(building: Building) -> List<Job> {
  claim result.size == building.apartments.size
  claim every at, job in result {
    job.scope == :apartment and job.apartment == at and is_as_named(building, job)
  }

  var jobs = List<Job>()
  for at, whole in building.apartments {
    jobs.push(Job { scope: :apartment, name: whole.name, apartment: at, feeds: whole.feeds })
  }

  jobs
}

pub fn for_feeds(building: Building) -> List<Job> {
  claim every job in result { is_as_named(building, job) }

  var jobs = List<Job>()
  for at, whole in building.apartments {
    for id in whole.feeds {
      part = building.parts[id]
      if part.feed is none { continue }
      jobs.push(Job { scope: :feed, name: part.name, apartment: at, feeds: [id] })
    }
  }

  jobs
}

pub fn all(building: Building) -> List<Job> { for_apartments(building) + for_feeds(building) }

pub fn named(building: Building, name: Str) -> Job? {
  claim if result is some(job) {
    unicode.name_key(job.name) == unicode.name_key(name) and is_as_named(building, job)
  }

  key = unicode.name_key(name)
  all(building).first_where(job => unicode.name_key(job.name) == key)
}
