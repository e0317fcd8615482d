// Finds the areas that are so far from the field that their positions may have been mistyped.
import ./geometry { Segment }
import ./job { Area, Job }

// An area within this many centimetres of the field or any stop is near.
const near_distance = 10_000

// They're in the job's order.
pub fn areas(job: Job) -> List<Area> {
  claim every area in result { job.areas.has(area) and is_over_100_m_away(area, job) }

  job.areas.filter(area => is_far(area, job))
}

// If an area keeps apart from every fence, one corner tells whether either is inside the other.
spec fn is_over_100_m_away(area: Area, job: Job) -> Bool {
  not geometry.is_inside(job.boundary, area.outline[0])
    and not area.has_inside(job.boundary[0])
    and every stop in job.stops {
      not area.has_inside(stop) and area.is_apart_from(Segment { from: stop, to: stop }, 100 * 100)
    }
    and every i in 0..job.boundary.size {
      area.is_apart_from(geometry.side_at(job.boundary, i), 100 * 100)
    }
}

fn is_far(area: Area, job: Job) -> Bool {
  claim if result { is_over_100_m_away(area, job) }

  if geometry.encloses(job.boundary, area.outline[0]) or area.encloses(job.boundary[0]) {
    return false
  }

  for i, from in job.boundary {
    fence = Segment { from, to: job.boundary[(i + 1) % job.boundary.size] }
    if not area.keeps_apart(fence, near_distance) { return false }
  }

  job.stops.all(stop => not area.is_near(stop, near_distance))
}
