// What a notice is for: a whole apartment, or one of its separate feeds.
import unicode
import ./building { Building }
import ./direction

pub type Scope = apartment | feed

// `apartment` is a position in the building's `apartments`, and `feeds` has the parts to shut off.
pub data Job { scope: Scope, name: Text, apartment: Size, feeds: List<Size> }

pub fn Job.title(self) -> Text { direction.isolated(@name) }

pub fn Job.is_in(self, building: Building) -> Bool {
  building.apartments.get(@apartment) is some(whole) and @feeds.all(id => whole.feeds.has(id))
}

pub fn for_apartments(building: Building) -> List<Job> {
  var jobs = List<Job>()
  for at, whole in building.apartments {
    jobs.push(Job { scope: :apartment, name: whole.name, apartment: at, feeds: whole.feeds })
  }

  jobs
}

pub fn for_feeds(building: Building) -> List<Job> {
  var jobs = List<Job>()
  for at, whole in building.apartments {
    for id in whole.feeds {
      part = building.parts[id]
      if part.feed is none { continue }
      jobs.push(Job { scope: :feed, name: part.name, apartment: at, feeds: [id] })
    }
  }

  jobs
}

pub fn named(building: Building, name: Str) -> Job? {
  key = unicode.name_key(name)
  jobs = for_apartments(building) + for_feeds(building)
  jobs.first_where(job => unicode.name_key(job.name) == key)
}
