// Measures the ground that could be sown but that no pass covers.
import ./borders { Border }
import ./geometry { Point, Segment }
import ./ground { Frame, Ground, Heading, Spot }
import ./job { Job }
import ./regions { Region, sliver_width }
import ./spans { Span, subtract }

// A connected piece of unsown ground. `middle` is a point in it.
pub data Patch { square_metres: F64, middle: Point }

// The patches, largest first. The passes have to have been laid along this heading.
pub fn unsown(job: Job, heading: Heading, passes: [Segment]) -> List<Patch> {
  land = Ground(job, heading)
  width = F64(job.drone.width)
  covers = passes.flat_map(pass => swath_of(pass, land.frame, width)) + seams(land, passes, width)
  left_by(covers, job, land.frame)
    .map(region => Patch {
      // Rounding keeps a float's error from deciding which patches get letters, and in what order.
      square_metres: region.area.round() / 10_000.0,
      middle: land.frame.point(region.middle),
    })
    .sorted_by(patch => -patch.square_metres)
}

// The field, less its ponds, trees and areas that are off limits.
pub fn sowable_square_metres(job: Job, heading: Heading) -> F64 {
  left_by([], job, Frame(heading)).sum(region => region.area) / 10_000.0
}

// The regions of the field that are clear of its obstacles, and of the shapes with these borders.
fn left_by(covers: [Border], job: Job, frame: Frame) -> List<Region> {
  obstacles = job.obstacles().flat_map(
    area => borders.around(area.outline.map(corner => frame.spot(corner)), F64(area.radius))
  )
  regions.left_in(job.boundary.map(corner => frame.spot(corner)), obstacles + copy covers)
}

// This follows the pass as it's flown, whose ends were rounded to centimetres. Beside a long, thin
// patch, half a centimetre is more than 1%.
fn swath_of(pass: Segment, frame: Frame, width: F64) -> List<Border> {
  (a, b) = (frame.spot(pass.from), frame.spot(pass.to))
  scale = width / 2.0 / (b.along - a.along).hypot(b.across - a.across)
  (along, across) = ((a.across - b.across) * scale, (b.along - a.along) * scale)
  borders.around(
    [
      a.moved(along, across),
      b.moved(along, across),
      b.moved(-along, -across),
      a.moved(-along, -across),
    ],
    0.0,
  )
}

// That rounding also leaves slivers between a swath and the next one, a fence or an obstacle.
// They'd add up, and join patches that are far apart, so each is covered by a seam as wide as a
// sliver.
fn seams(land: Ground, passes: [Segment], width: F64) -> List<Border> {
  sown = sown_by_swath(passes, land.frame, width)
  var covers = List<Border>()
  for swath, spans in sown {
    for side in [-1, 1] {
      edge = (F64(swath) + 0.5 + F64(side) / 2.0) * width
      beyond = edge + F64(side) * sliver_width / 2.0
      bare =
        subtract(land.sowable(Span { from: beyond, to: beyond }), sown.get(swath + side) else [])
      for span in subtract(spans.sorted_by(span => span.from), bare) {
        corners = [(span.from, -0.5), (span.to, -0.5), (span.to, 0.5), (span.from, 0.5)].map(
          ((along, part)) => Spot { along, across: edge + part * sliver_width }
        )
        covers.append(borders.around(corners, 0.0))
      }
    }
  }

  covers
}

fn sown_by_swath(passes: [Segment], frame: Frame, width: F64) -> Map<Int, List<Span>> {
  var sown = Map<Int, List<Span>>()
  for pass in passes {
    (swath, span) = frame.locate(pass, width)
    sown.get_or_insert(swath, []).push(span)
  }

  sown
}
