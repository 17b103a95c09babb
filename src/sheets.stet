// Makes what a run has to show: a sheet for the whole building, and one for each job.
import ./building { Building }
import ./drawing/layout { Layout }
import ./drawing/risers
import ./highlight
import ./jobs { Job }
import ./notice
import ./shutoff
import ./svg

// A picture to save, and the text to print with it.
pub data Sheet {
  picture: Text,
  text: Text,
  without_shutoff: Text? = none,  // The job's title, if it has no shutoff.
}

pub fn overview(building: Building, plan: Layout) -> Sheet {
  outlines = plan.risers.map(riser => riser.outline)
  Sheet {
    picture: svg.picture(building, plan, highlight.everyday(building), none),
    text: "{building.title()}\n{risers.summary(building, outlines)}",
  }
}

pub fn for_job(building: Building, plan: Layout, job: Job) -> Sheet {
  outcome = shutoff.plan(building, job)
  words = notice.write(building, job, outcome)
  marks = highlight.for_outcome(building, job.feeds, outcome)
  Sheet {
    picture: svg.picture(building, plan, marks, words),
    text: words.text(),
    without_shutoff: if outcome is :shutoff(_) { none } else { job.title() },
  }
}
