// Puts a shutoff into words.
import ./building { Building }
import ./jobs { Job }
import ./shutoff { OpenWay, Outcome, Remedy, Shutoff }

pub data Notice { title: Text, lines: List<Text> }

pub fn Notice.text(self) -> Text { "{@title}\n" + @lines.map(line => "  {line}\n").join("") }

pub fn write(building: Building, job: Job, outcome: Outcome) -> Notice {
  subject = "{job.scope.name} {job.title()} ({building.floor_of(job.feeds[0]).title()})"
  match outcome {
    :shutoff(found) => Notice {
      title: "Shutoff for {subject}",
      lines: shutoff_lines(building, job, found),
    }
    :unstoppable(way) => Notice {
      title: "NO SHUTOFF for {subject}",
      lines: unstoppable_lines(building, way),
    }
    :no_supply(feed) => Notice {
      title: "NO SHUTOFF for {subject}",
      lines: [no_supply_line(building, job, feed)],
    }
  }
}

pub fn located(building: Building, id: Size) -> Text {
  "{building.parts[id].title()} ({building.floor_of(id).title()})"
}

fn all_located(building: Building, ids: [Size]) -> Text {
  ids.map(id => located(building, id)).join(", ")
}

fn counted_valves(building: Building, valves: [Size]) -> Text {
  "{valves.size.with_noun("valve", "valves")}: {all_located(building, valves)}"
}

fn shutoff_lines(building: Building, job: Job, found: Shutoff) -> List<Text> {
  total = found.losses.total.map(at => building.apartments[at].title())
  partial = found.losses.partial.map(
    loss => "{building.apartments[loss.apartment].title()} ({feed_names(building, loss.feeds)})"
  )

  var lines: List<Text> = ["Close {counted_valves(building, found.valves)}"]
  if not found.losses.own_feeds.is_empty() {
    apartment = building.apartments[job.apartment].title()
    lines.push("Also off in apartment {apartment}: {feed_names(building, found.losses.own_feeds)}")
  }

  if not total.is_empty() { lines.push(others_line(total, "water")) }
  if not partial.is_empty() { lines.push(others_line(partial, "some water")) }
  if total.is_empty() and partial.is_empty() { lines.push("No other apartment loses water.") }
  lines
}

fn others_line(apartments: [Text], what_is_lost: Str) -> Text {
  count = apartments.size.with_noun("other apartment loses", "other apartments lose")
  "{count} {what_is_lost}: {apartments.join(", ")}"
}

fn feed_names(building: Building, ids: [Size]) -> Text {
  ids.map(id => building.parts[id].feed?.title() else panic("it's one of several feeds")).join(", ")
}

fn no_supply_line(building: Building, job: Job, feed: Size) -> Text {
  name = if job.feeds.size > 1 { building.parts[feed].title() } else { "it" }
  "The records show no pipe from a supply to {name}. Don't assume that it's dry."
}

fn unstoppable_lines(building: Building, way: OpenWay) -> List<Text> {
  supply = located(building, way.supply)
  var lines: List<Text> = ["Water gets in from {supply} without passing a working valve."]
  if not way.stuck.is_empty() {
    lines.push("Stuck on the way: {all_located(building, way.stuck)}")
  }

  lines.push(remedy_line(building, way.remedy))
  lines
}

fn remedy_line(building: Building, remedy: Remedy) -> Text {
  match remedy {
    :free_valves(valves) => "To get a shutoff, free {counted_valves(building, valves)}"
    :valveless(supplies) => {
      sources = all_located(building, supplies)
      "Freeing valves won't do. Water gets in past no valve at all from: {sources}"
    }
  }
}
