// Checks where a plan's seed lands.
import ./geometry { Point, Segment }
import ./job { Job }
import ./swath { Swath, is_under }

// Seed may fall this many centimetres out of place. A swath may overhang by 2, and the rest is for
// rounding the ends of its pass, which also turns a short one a little.
const tolerance = 5

// Whether the pass's seed all lands in the field, and off every pond, tree and other area.
pub fn is_on_target(pass: Segment, job: Job) -> Bool {
  claim if result {
    every point: Point {
      if is_under(pass, job.drone.width, 2 * tolerance, point) { job.may_be_sown(point) }
    }
  }

  sown = Swath(pass, job.drone.width, 2 * tolerance)
  if not (sown.keeps_apart(job.boundary, 0) and geometry.encloses(job.boundary, sown.middle)) {
    return false
  }

  for area in job.areas {
    if not sown.keeps_apart(area.outline, area.radius) { return false }
    if geometry.encloses(area.outline, sown.middle) { return false }
  }

  true
}
