// Finds the areas that are so far from the field that their positions may have been mistyped.
import ./geometry
import ./job { Area, Job }

// An area within this many centimetres of the field or the refill point is near.
const near_distance = 10_000

// They're in the job's order.
pub fn areas(job: Job) -> List<Area> { job.areas.filter(area => is_far(area, job)) }

// If an area keeps apart from every fence, one corner tells whether either is inside the other.
fn is_far(area: Area, job: Job) -> Bool {
  not geometry.encloses(job.boundary, area.outline[0])
    and not area.encloses(job.boundary[0])
    and not area.is_near(job.refill, near_distance)
    and geometry.sides_of(job.boundary).all(fence => area.keeps_apart(fence, near_distance))
}
