// Measures the ground that could be sown but that no pass covers, by slicing the field into thin
// rows.
import graph { Graph }
import ./geometry { Point, Segment }
import ./ground { Frame, Ground, Heading, Span, Spot, nearest, rounding_slack }
import ./job { Job }

// A connected piece of unsown ground. `middle` is a point in it.
pub data Patch { square_metres: F64, middle: Point }

const rows_per_swath = 16

// An unsown stretch of the row whose middle is at `across`.
data Sliver { span: Span, across: F64 }

// The patches, largest first. The passes have to have been laid along this heading.
pub fn unsown(job: Job, heading: Heading, passes: [Segment]) -> List<Patch> {
  land = Ground(job, heading)
  width = F64(job.drone.width)
  row_width = width / F64(rows_per_swath)
  var sown = sown_by_swath(passes, land.frame, width)
  var slivers = List<Sliver>(), touching = List<(Int, Int)>(), row_before = 0
  (first, end) = land.swaths(width)
  for swath in first..end {
    covered = sown.swap_remove(swath) else []
    for row in swath * rows_per_swath..(swath + 1) * rows_per_swath {
      across = (F64(row) + 0.5) * row_width
      this_row = slivers.size
      for span in ground.subtract(land.sowable(Span { from: across, to: across }), copy covered) {
        if span.length() <= rounding_slack { continue }
        for other in row_before..this_row {
          if slivers[other].span.overlaps(span) { touching.push((other, slivers.size)) }
        }

        slivers.push(Sliver { span, across })
      }

      row_before = this_row
    }
  }

  links = Graph.from_edges(slivers.size, touching) else panic("every link joins two slivers")
  links.connected_components()
    .to_lists()
    .map(members => Patch(members.sorted().map(i => slivers[i]), row_width, land.frame))
    .sorted_by(patch => -patch.square_metres)
}

fn sown_by_swath(passes: [Segment], frame: Frame, width: F64) -> Map<Int, List<Span>> {
  var sown = Map<Int, List<Span>>()
  for pass in passes {
    (swath, span) = frame.locate(pass, width)
    sown.get_or_insert(swath, []).push(span)
  }

  sown
}

// The middle is on the sliver that has half of the patch before it, since a centroid could be in a
// pond.
fn Patch.new(slivers: [Sliver], row_width: F64, frame: Frame) -> Patch {
  total = slivers.sum(sliver => sliver.span.length())
  var passed = 0.0, median = slivers[0]
  for sliver in slivers {
    if passed <= total / 2.0 { median = sliver }
    passed += sliver.span.length()
  }

  Patch {
    square_metres: total * row_width / 10_000.0,
    middle: frame.point(Spot { along: median.span.middle(), across: median.across }),
  }
}
