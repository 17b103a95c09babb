// What a notice is for.
import ./building { Building }
import ./direction

// `apartment` is a position in the building's `apartments`, and `feeds` has the parts to shut off.
pub data Job { name: Text, apartment: Size, feeds: List<Size> }

pub fn Job.title(self) -> Text { direction.isolated(@name) }

pub fn Job.is_in(self, building: Building) -> Bool {
  building.apartments.get(@apartment) is some(whole) and @feeds.all(id => whole.feeds.has(id))
}

pub fn for_apartment(building: Building, apartment: Size) -> Job {
  whole = building.apartments[apartment]
  Job { name: whole.name, apartment, feeds: whole.feeds }
}
