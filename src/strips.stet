// Divides the field into parallel strips, which stop at the boundary and at obstacles. A strip is
// sown by one pass, or by several if the drone has to refill on the way.
import ./geometry { Segment }
import ./ground { Ground, Heading, Spot }
import ./job { Job }
import ./spans { Span, subtract }

// `path` runs down the middle of the strip, in the heading's direction.
pub data Strip { swath: Int, span: Span, path: Segment }

// A swath may overhang by this many centimetres, so that one that's flush with a fence isn't lost
// to rounding.
pub const overhang = 2.0

// The strips from left to right, and in order along each swath. One that would be shorter than it's
// wide isn't worth flying, and is left unsown.
pub fn lay(job: Job, heading: Heading) -> List<Strip> {
  land = Ground(job, heading)
  width = F64(job.drone.width)
  (first, end) = land.swaths(width)
  var strips = List<Strip>()
  for swath in first..end {
    band = Span { from: F64(swath) * width + overhang, to: F64(swath + 1) * width - overhang }
    across = band.middle()
    for span in subtract(land.sowable(band), land.unflyable(across)) {
      if span.length() < width - overhang { continue }
      path = Segment {
        from: land.frame.point(Spot { along: span.from, across }),
        to: land.frame.point(Spot { along: span.to, across }),
      }

      strips.push(Strip { swath, span, path })
    }
  }

  strips
}
